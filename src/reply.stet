// A reply is any number of indented lines, and then one that begins with OK or ERR.
import unicode
import ./rejection { Rejection }

pub type Reply { body: Text = "" }

pub fn Reply.new() -> Reply { Reply {} }

pub fn Reply.add_line(edit self, line: Str) { @body.add("  {line}\n") }

pub fn Reply.add_table(edit self, rows: [List<Text>], alignments: [unicode.Align] = []) {
  for line in unicode.format_table(rows, alignments).lines() { @add_line(line) }
}

// Returns the whole reply.
pub fn Reply.ok(self, summary: Str = "") -> Text { @body + "OK {summary}".trim_end() }

pub fn refusal(rejection: Rejection) -> Text { "ERR {rejection.code.name} {rejection.message}" }

// Like every number in a reply, it has no commas, so that a script can read it.
pub fn count_text(count: Size, noun: Str) -> Text {
  if count == 1 { "1 {noun}" } else { "{count} {noun}s" }
}
