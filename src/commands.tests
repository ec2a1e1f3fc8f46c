// Generated sessions. operator.tests types them, logbook.tests keeps their own account of the
// hillside, and checks.tests compares the console's replies with that.
import ./checks
import ./console { send, state_after }
import ./hillsides { two_valve_week }
import ./logbook { Logbook, Pipes, Place, Span }
import ./operator { begin, Few, Minutes, News, Operator, Step, Target }

test "whatever is reported, the printed plan is safe and fair, and not a liter is lost" (
  level: Few,
  inflow: Few,
  steps: [Step; 24],
) {
  set_time_limit(120s)
  var operator = begin(level, inflow)
  operator.check()
  for step in steps {
    operator.take_step(step)
    operator.check()
  }

  for day in -1..60 {
    checks.check_turns_listed(edit operator.state, operator.book, day * 1440)
  }
}

test "a move is made exactly when the hillside can take it, whatever is reported in between" (
  level: Few,
  inflow: Few,
  rounds: [([(Few, Target); 4], Step); 5],
) {
  set_time_limit(120s)
  var operator = begin(level, inflow)
  for (moves, step) in rounds {
    for (turn, target) in moves {
      operator.take_step(:move(turn, target))
      operator.check()
    }

    operator.take_step(step)
    operator.check()
  }
}

// This doesn't ask the planner what's right. The last reading has the turns revised.
test "whatever is reported, the neediest aren't left short, and those who had nights are spared" (
  level: Few,
  inflow: Few,
  first_night: Place,
  steps: [Step; 8],
) {
  set_time_limit(120s)
  var operator = begin(level, inflow)
  operator.open(first_night, 16 * 60)
  operator.close(first_night, 16 * 60 + 10)
  for step in steps { operator.take_step(step) }

  operator.take_step(:reading(level, inflow, :soon(1), false))
  revised = operator.planned()
  checks.check_priority(operator.book, revised)
  checks.check_nights(operator.book, revised, operator.book.standing())

  operator.replan()
  planned = operator.planned()
  checks.check_priority(operator.book, planned)
  checks.check_nights(operator.book, planned, [])
}

// This doesn't ask the planner what's right, or use the account's rule for a valve's length.
test "a valve that opens as posted and planned keeps its hours, whatever is entered first" (
  level: Few,
  inflow: Few,
  steps: [Step; 3],
  rounds: [[(News, Minutes); 3]; 4],
) {
  set_time_limit(120s)
  var operator = begin(level, inflow)
  for step in steps { operator.take_step(step) }

  for later in rounds {
    operator.take_step(:post)
    turn = operator.ready().first() else break
    for (news, minutes) in later {
      operator.hear(news, turn.start + minutes.ceil_div(2), turn.place)
    }

    operator.open_on_time(turn)
    operator.close(turn.place, turn.end)
  }
}

// Nor does this. Short turns and dry taps leave a sector with turns of different lengths.
test "a valve that opens as planned keeps its hours, whichever turns were missed before it" (
  level: Few,
  inflow: Few,
  rounds: [(Step, Few, Minutes); 5],
) {
  set_time_limit(120s)
  var operator = begin(level, inflow)
  for (step, number, length) in rounds {
    operator.take_step(step)
    ready = operator.ready()
    if ready.is_empty() { continue }

    turn = ready[number % ready.size]
    operator.open_on_time(turn)
    operator.close(turn.place, turn.start + length)
  }
}

// Neighbors stay home for their posted hours, so a valve that's a little late mustn't move the
// turns that come after it. This doesn't ask the planner what's right.
test "if valves are up to ten minutes late, and water is no limit, every posted turn is kept" (
  delays: [Few; 16],
) {
  book = Logbook { capacity: 900_000, valves: 1 }
  var operator = Operator { state: state_after("TANK 900000 4000"), book }
  for at, place in Place.all {
    operator.describe(place, Pipes { households: 7 + at, flow: 70 + 3 * at, fill: 5 * at })
  }

  operator.begin_week(0, 3, 0)
  notice = operator.planned()
  expect notice.size >= 12
  for at, posted in notice {
    next = operator.planned().first_where(turn => turn.is_inside(posted)) else panic("it was moved")
    operator.open(next.place, next.start + delays[at % 16] % 11)
    _ = operator.follow_plan()
    operator.check()
  }
}

test "a week that goes as planned keeps to its notice, and pays nearly all of the share" {
  var operator = begin(each(0, 9), each(1, 12))
  notice = operator.planned()
  while operator.follow_plan() {}

  expect operator.book.spans.map(span => Span { ..span, length: 0 }) == notice
  for place in operator.book.places() {
    expect operator.book.owed(place) * 20 < operator.book.promised[Int(place)]
  }
}

test "no line that begins with a command can crash the console" (
  verb: protocol.Verb,
  words: List<Few>,
  junk: Text,
) {
  samples = ["alto", "1", "0", "2027-01-11", "06:00", "OF", "9223372036854775807", "1000000000"]
  var state = two_valve_week(), line = verb.name + " "
  for word in words.first_items(5) { line.add("{samples.get(word) else junk[..]} ") }

  last = send(edit state, line).lines().last() else ""
  expect last.starts_with("OK") or last.starts_with("ERR")
}
