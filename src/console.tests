// Helpers for tests that type at the console, without a network or a disk.
import server/saved_state
import ./calendar { FirstDay, Minute }
import ./commands
import ./protocol
import ./queries
import ./reply
import ./state { State }

// Handles a request as talk.stet does, and expects it to obey the store's rules.
pub fn send(edit state: State, line: Str) -> Text {
  var after = copy state
  answer = respond(edit after, line) catch rejection { return reply.refusal(rejection) }

  var tx = saved_state.fake_tx("", Moment.epoch())
  saved_state.run_rules(state, after, edit tx)
  expect tx.broken_rule == none
  state = after
  answer
}

fn respond(edit state: State, line: Str) -> Text {
  match protocol.parse(line) {
    :query(query) => queries.run(state, query)
    :command(command) => commands.run(edit state, command)
    :quit => "OK bye"
  }
}

// Sends each line of a script, and expects it to be accepted.
pub fn enter(edit state: State, script: Str) {
  for line in script.lines() {
    answer = send(edit state, line)
    expect (answer.lines().last() else "").starts_with("OK")
  }
}

pub fn state_after(script: Str) -> State {
  var state = State.new()
  enter(edit state, script)
  state
}

// The turns that PLAN prints. The day is left out if it's Monday the 11th.
pub fn turns_in(edit state: State) -> List<Text> {
  rows = send(edit state, "PLAN").lines().map(line => line.words().list())
  turns = rows.filter(words => words.get(3) is some(hours) and hours.ends_with(","))
  turns.map(words => words.join(" ").replace("Mon 2027-01-11 ", ""))
}

// Writes a time as the operator types it, which is without the "Mon " that replies begin it with.
pub fn typed_time(first_day: FirstDay, minute: Minute) -> Text {
  calendar.text(first_day, minute)["Mon ".size..]
}
