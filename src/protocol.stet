// Parses a line into a request.
import unicode
import ./network { Sector }
import ./rejection { Rejection }
import ./units { FillMinutes, Flow, Households, Name }

// HELP prints this table.
pub table Verb | arguments: Str              | purpose: Str {
  sector       | "name households flow fill" | "add or change a sector"
  sectors      | ""                          | "show the sectors"
  help         | ""                          | "show this list"
  quit         | ""                          | "hang up"
}

pub fn Verb.usage(self) -> Text { "{@name.upper_ascii()} {@arguments}".trim_end() }

pub type Request = query(Query) | command(Command) | quit

pub type Query = help | sectors

pub type Command = | sector(Sector)

pub fn parse(line: [u8]) -> Request {
  text = unicode.nfc(line.utf8() else fail Rejection(:unknown, "the console reads UTF-8"))
  words = text.words().list()
  verb = Verb.from_name((words.first() else "").lower_ascii())
    else fail Rejection(:unknown, "HELP lists the commands")

  match (verb, words[1..]) {
    (:sector, [name, households, flow, fill]) => :command(:sector(Sector {
      name: parse_name(name),
      households: Households.of(parse_number(households)) else fail bad("households: 1 to 100000"),
      flow: Flow.of(parse_number(flow)) else fail bad("flow: 1 to 100000 liters a minute"),
      fill: FillMinutes.of(parse_number(fill)) else fail bad("fill: 0 to 240 minutes"),
    }))
    (:sectors, []) => :query(:sectors)
    (:help, []) => :query(:help)
    (:quit, []) => :quit
    else => fail Rejection(:usage, verb.usage())
  }
}

fn bad(message: Str) -> Rejection { Rejection(:bad, message) }

fn parse_number(word: Str) -> Int {
  word.parse_digits(10) else fail bad("a number is written in digits alone, such as 1500")
}

fn parse_name(word: Str) -> Name {
  Name.of(word) else fail bad("a name has 1 to 32 letters, digits, hyphens or apostrophes")
}
