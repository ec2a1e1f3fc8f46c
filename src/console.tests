// Helpers for tests that type at the console, without a network or a disk.
import server/saved_state
import ./commands
import ./protocol
import ./queries
import ./reply
import ./state { State }

// Handles a request as talk.stet does, and expects it to obey the store's rules.
pub fn send(edit state: State, line: Str) -> Text {
  var after = copy state
  answer = respond(edit after, line) catch rejection { return reply.refusal(rejection) }

  var tx = saved_state.fake_tx("", Moment.epoch())
  saved_state.run_rules(state, after, edit tx)
  expect tx.broken_rule == none
  state = after
  answer
}

fn respond(edit state: State, line: Str) -> Text {
  match protocol.parse(line) {
    :query(query) => queries.run(state, query)
    :command(command) => commands.run(edit state, command)
    :quit => "OK bye"
  }
}

// Sends each line of a script, and expects it to be accepted.
pub fn enter(edit state: State, script: Str) {
  for line in script.lines() {
    answer = send(edit state, line)
    expect (answer.lines().last() else "").starts_with("OK")
  }
}

pub fn state_after(script: Str) -> State {
  var state = State.new()
  enter(edit state, script)
  state
}

// The turns that PLAN prints. The day is left out if it's Monday the 11th.
pub fn turns_in(edit state: State) -> List<Text> {
  rows = send(edit state, "PLAN").lines().map(line => line.words().list())
  turns = rows.filter(words => words.get(3) is some(hours) and hours.ends_with(","))
  turns.map(words => words.join(" ").replace("Mon 2027-01-11 ", ""))
}

// Three sectors, of which two can run at once, unless they're alto and bajo.
pub fn hillside() -> State {
  state_after("""
    TANK 60000 5000
    VALVES 2
    SECTOR alto 40 50 20
    SECTOR bajo 20 60 5
    SECTOR loma 10 25 10
    CLASH alto bajo
    """)
}

// The plan is alto 06:00-09:00, loma 06:00-07:30 and bajo 09:00-10:12, all on Monday the 11th.
pub fn approved_week() -> State {
  var state = hillside()
  enter(edit state, "DRAFT 2027-01-11 40000 0 200\nAPPROVE 1")
  state
}

// A week with one sector. `terms` are the draft's level, its inflow and any share.
pub fn alto_week(terms: Str) -> State {
  state_after("TANK 60000 5000\nSECTOR Alto 40 50 20\nDRAFT 2027-01-11 {terms}\nAPPROVE 1")
}

// Three sectors on one valve. The draft has Alto 06:00-09:00, Bajo 09:00-10:12 and Cerro
// 10:15-12:55, all on Monday the 11th.
pub fn drafted_notice() -> State {
  state_after("""
    TANK 60000 5000
    SECTOR Alto 40 50 20
    SECTOR Bajo 20 60 5
    SECTOR Cerro 30 40 10
    DRAFT 2027-01-11 60000 0 200
    """)
}

// Approves that draft, and then enters a script.
pub fn after_notice(script: Str) -> State {
  var state = drafted_notice()
  enter(edit state, "APPROVE 1\n{script}")
  state
}
