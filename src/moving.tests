import time
import ./console { enter, send, state_after, turns_in, typed_time }
import ./hillsides {
  alto_as_posted, alto_only_week, alto_turn, cerro_as_posted, one_valve_draft, one_valve_hillside,
  one_valve_week,
}

const bajo_to_wednesday = "MOVE Bajo 2027-01-11 09:00 TO 2027-01-13 15:00"

const bajo_on_wednesday = "Bajo Wed 2027-01-13 15:00-16:12, 4020 L"

test "a moved turn keeps its length and is posted, and nothing else changes" {
  var state = one_valve_week()
  ledger = send(edit state, "LEDGER Bajo")
  expect ledger.lines().size == 3 and ledger.ends_with("OK owed 4000 L")

  expect send(edit state, bajo_to_wednesday) == "OK Bajo Wed 2027-01-13 15:00-16:12"
  expect send(edit state, bajo_to_wednesday).starts_with("ERR missing")
  expect turns_in(edit state) == [alto_as_posted, cerro_as_posted, bajo_on_wednesday]
  expect send(edit state, "CHANGES") == "OK 0 sectors"
  expect send(edit state, "LEDGER Bajo") == ledger
}

test "a revision keeps a moved turn, and REPLAN doesn't" {
  var state = one_valve_week(bajo_to_wednesday)
  expect not send(edit state, "OPEN Alto 2027-01-11 06:10").contains("Changed")
  expect turns_in(edit state)[1..] == [cerro_as_posted, bajo_on_wednesday]

  enter(edit state, "VOID 1")
  expect send(edit state, "REPLAN") == """
      Bajo:
        was Wed 2027-01-13 15:00-16:12
        now Mon 2027-01-11 09:00-10:12
    OK posted 3 turns
    """
}

test "a turn can move to any minute, even within its own hours" {
  var state = one_valve_week()
  for (from, to, end) in [
    ("10:15", "10:47", "13:27"),
    ("10:47", "10:15", "12:55"),
    ("10:15", "10:15", "12:55"),
  ] {
    expect send(edit state, "move cerro 2027-01-11 {from} to 2027-01-11 {to}")
      == "OK Cerro Mon 2027-01-11 {to}-{end}"
    expect send(edit state, "CHANGES") == "OK 0 sectors"
  }
}

test "a turn that was cut moves as it's planned, and its posted hours don't come back" {
  var state = one_valve_week("OPEN Alto 2027-01-11 06:10")
  for turn in ["Alto 2027-01-11 06:10", "Bajo 2027-01-11 09:00", "Bajo 2026-01-11 09:10"] {
    expect send(edit state, "MOVE {turn} TO 2027-01-11 14:05").starts_with("ERR missing")
  }

  enter(edit state, "MOVE Bajo 2027-01-11 09:10 TO 2027-01-11 14:05")
  expect turns_in(edit state)[1..] == [cerro_as_posted, "Bajo 14:05-15:07, 3420 L"]
  expect send(edit state, "CHANGES") == "OK 0 sectors"
  enter(edit state, "VOID 1")
  expect turns_in(edit state) == [alto_as_posted, cerro_as_posted, "Bajo 14:05-15:07, 3420 L"]
}

test "a turn that was never posted is posted when it's moved" {
  var state = one_valve_week("{alto_turn}\nDRY 1 40")
  expect send(edit state, "MOVE Alto 2027-01-11 13:00 TO 2027-01-12 07:00")
    == "OK Alto Tue 2027-01-12 07:00-10:00"
  expect send(edit state, "CHANGES") == "OK 0 sectors"
}

test "a move keeps an hour from its sector's other turn, which it doesn't post" {
  var state = one_valve_week("OPEN Alto 2027-01-11 06:30")
  expect send(edit state, "MOVE Bajo 2027-01-11 09:30 TO 2027-01-11 14:34").starts_with("ERR bad")
  enter(edit state, "MOVE Bajo 2027-01-11 09:30 TO 2027-01-11 14:35")
  expect turns_in(edit state)[2..] == ["Bajo 13:00-13:35, 1800 L", "Bajo 14:35-15:17, 2220 L"]
  expect send(edit state, "CHANGES") == "  Bajo:\n    now Mon 2027-01-11 13:00-13:35\nOK 1 sector"
}

test "a turn moves only within what's left of the week, and posts nobody else's changes" {
  var state = one_valve_week("{bajo_to_wednesday}\nNOW 2027-01-12 12:00")
  for to in ["2027-01-12 08:00", "2027-01-18 09:00", "2027-01-11 05:59", "2027-01-19 06:00"] {
    expect send(edit state, "MOVE Bajo 2027-01-13 15:00 TO {to}").starts_with("ERR bad")
  }

  enter(edit state, "MOVE Bajo 2027-01-13 15:00 TO 2027-01-13 07:00")
  expect turns_in(edit state) == [
    "Alto Tue 2027-01-12 12:00-15:00, 8000 L",
    "Cerro Tue 2027-01-12 15:00-17:40, 6000 L",
    "Bajo Wed 2027-01-13 07:00-08:12, 4020 L",
  ]
  expect send(edit state, "CHANGES") == """
      Alto:
        now Tue 2027-01-12 12:00-15:00
      Cerro:
        now Tue 2027-01-12 15:00-17:40
    OK 2 sectors
    """
}

test "a move needs a running week, a known sector and its TO, and HELP lists it" {
  var state = one_valve_hillside(one_valve_draft)
  to_nobody = bajo_to_wednesday.replace("Bajo", "Nadie")
  expect send(edit state, bajo_to_wednesday).starts_with("ERR state")
  expect send(edit state, to_nobody).starts_with("ERR state")

  enter(edit state, "APPROVE 1")
  expect send(edit state, to_nobody).starts_with("ERR missing")
  for word in ["", "AT "] {
    expect send(edit state, bajo_to_wednesday.replace("TO ", word))
      == "ERR usage MOVE sector date time TO date time"
  }

  enter(edit state, "FINISH 2027-01-11")
  expect send(edit state, bajo_to_wednesday).starts_with("ERR state")
  expect send(edit state, "HELP").contains("\n  MOVE sector date time TO date time ")
}

// ## The hour between a sector's turns

const too_close = "ERR bad it would come less than an hour from another of that sector's turns"

test "a move keeps an hour from a turn that's open or closed" {
  report = each("", "CLOSE Alto 2027-01-11 07:40")
  var state = alto_only_week("60000 0 200")
  enter(edit state, "LONGEST 80\nMOVE Alto 2027-01-11 08:45 TO 2027-01-11 13:00")
  enter(edit state, "OPEN Alto 2027-01-11 06:00\n{report}")
  expect send(edit state, "MOVE Alto 2027-01-11 13:00 TO 2027-01-11 08:39") == too_close
  enter(edit state, "MOVE Alto 2027-01-11 13:00 TO 2027-01-11 08:40")
}

test "a move keeps an hour before a later turn" {
  var state = alto_only_week("60000 0 200")
  enter(edit state, "LONGEST 80")
  expect send(edit state, "MOVE Alto 2027-01-11 06:00 TO 2027-01-11 06:06") == too_close
  enter(edit state, "MOVE Alto 2027-01-11 06:00 TO 2027-01-11 06:05")
}

test "a move keeps an hour from a turn of the week before" {
  var state = alto_only_week("60000 0 0")
  enter(edit state, """
    OPEN Alto 2027-01-18 05:00
    CLOSE Alto 2027-01-18 05:20
    FINISH 2027-01-11
    DRAFT 2027-01-18 60000 0 200
    APPROVE 2
    """)

  expect send(edit state, "MOVE Alto 2027-01-18 06:30 TO 2027-01-18 06:19") == too_close
  enter(edit state, "MOVE Alto 2027-01-18 06:30 TO 2027-01-18 06:20")
}

test "a move keeps an hour from a turn of the last week, even after a day's gap" {
  var state = alto_only_week("60000 0 0")
  enter(edit state, """
    OPEN Alto 2027-01-18 05:00
    CLOSE Alto 2027-01-19 05:20
    FINISH 2027-01-11
    DRAFT 2027-01-19 60000 0 2000
    APPROVE 2
    """)

  expect send(edit state, "MOVE Alto 2027-01-19 06:30 TO 2027-01-19 06:19") == too_close
  enter(edit state, "MOVE Alto 2027-01-19 06:30 TO 2027-01-19 06:20")
}

test "in a reopened week, a move keeps an hour from a turn of the week after" {
  var state = alto_only_week("60000 115 200")
  enter(edit state, """
    FINISH 2027-01-11
    DRAFT 2027-01-18 60000 0 0
    APPROVE 2
    OPEN Alto 2027-01-18 06:10
    CLOSE Alto 2027-01-18 06:30
    FINISH 2027-01-18
    REOPEN 2027-01-11
    """)

  expect send(edit state, "MOVE Alto 2027-01-11 06:00 TO 2027-01-18 02:11") == too_close
  enter(edit state, "MOVE Alto 2027-01-11 06:00 TO 2027-01-18 02:10")
}

// ## Posted turns that were lost

test "moving the turn that replaced a lost one withdraws that, so a report can't bring it back" {
  var state = one_valve_week("OPEN Alto 2027-01-11 06:31")
  owed = state.owed()
  expect send(edit state, "MOVE Bajo 2027-01-11 13:00 TO 2027-01-13 15:00")
    == "  No longer posted: Mon 2027-01-11 09:00-10:12.\nOK Bajo Wed 2027-01-13 15:00-16:12"

  expect send(edit state, "CHANGES") == "OK 0 sectors"
  expect state.owed() == owed

  enter(edit state, "CLOSE Alto 2027-01-11 09:00")
  expect turns_in(edit state) == [cerro_as_posted, "Alto 13:00-13:51, 1550 L", bajo_on_wednesday]
  expect send(edit state, "CHANGES") == "  Alto:\n    now Mon 2027-01-11 13:00-13:51\nOK 1 sector"
}

// The tank is at its reserve, so every posted turn is lost but Alto's last, which is cut to
// 13:50-14:20.
fn after_low_reading() -> State {
  one_valve_hillside("""
    LONGEST 40
    DRAFT 2027-01-11 60000 0 200
    APPROVE 1
    READING 5000 3 2027-01-11 06:00
    NOW 2027-01-11 07:00
    """)
}

test "a move withdraws just its own sector's lost turns that still stand, and changes no other turn" {
  var state = after_low_reading()
  before = turns_in(edit state)
  expect send(edit state, "MOVE Alto 2027-01-17 06:00 TO 2027-01-17 08:00") == """
      No longer posted: Mon 2027-01-11 08:45-09:45.
      No longer posted: Mon 2027-01-11 10:45-11:45.
    OK Alto Sun 2027-01-17 08:00-08:57
    """

  expect turns_in(edit state)
    == before[..before.size - 1] + ["Alto Sun 2027-01-17 08:00-08:57, 1850 L"]

  changes = send(edit state, "CHANGES")
  expect changes.starts_with("  Alto:\n    was Mon 2027-01-11 13:30-14:30\n    now")
  expect changes.count("was ") == 7
}

test "moving a turn that overlaps a posted one withdraws nothing" {
  var state = after_low_reading()
  expect send(edit state, "MOVE Alto 2027-01-11 13:50 TO 2027-01-11 16:00")
    == "OK Alto Mon 2027-01-11 16:00-16:30"

  expect send(edit state, "CHANGES").starts_with("  Alto:\n    was Mon 2027-01-11 08:45-09:45\n")
}

test "a posted turn that's over isn't withdrawn, so it comes back if the time is put back" {
  var state = one_valve_week("NOW 2027-01-11 09:00")
  expect send(edit state, "MOVE Alto 2027-01-11 13:00 TO 2027-01-13 15:00")
    == "OK Alto Wed 2027-01-13 15:00-18:00"

  enter(edit state, "NOW 2027-01-11 06:00")
  expect send(edit state, "CHANGES") == "  Alto:\n    was Wed 2027-01-13 15:00-18:00\nOK 1 sector"
}

test "a posted turn that was only cut isn't withdrawn" {
  var state = one_valve_week("OPEN Alto 2027-01-11 06:30")
  expect send(edit state, "MOVE Bajo 2027-01-11 13:00 TO 2027-01-13 15:00")
    == "OK Bajo Wed 2027-01-13 15:00-15:35"

  expect send(edit state, "CHANGES").contains("was Mon 2027-01-11 09:00-10:12")
}

test "a turn that's moved onto just the hours that its sector lost leaves those posted, once" {
  (hours, withdrawn) =
    each(("06:00-07:12", ""), ("06:30-07:42", "  No longer posted: Mon 2027-01-11 06:00-07:12.\n"))

  var state = one_valve_week("""
    SUSPEND Alto
    MOVE Bajo 2027-01-11 09:00 TO 2027-01-11 06:00
    RESUME Alto
    MOVE Alto 2027-01-11 06:00 TO 2027-01-12 06:00
    """)

  expect send(edit state, "MOVE Bajo 2027-01-11 09:00 TO 2027-01-11 {hours[..5]}")
    == "{withdrawn}OK Bajo Mon 2027-01-11 {hours}"

  enter(edit state, "SUSPEND Bajo")
  expect send(edit state, "CHANGES") == "  Bajo:\n    was Mon 2027-01-11 {hours}\nOK 1 sector"
}

type Dozens = Int where 0 <= it <= 40

const monday = time.Date { year: 2027, month: 1, day: 11 }

// The first sector's valve opens late, which costs some of the others their posted turns. A turn
// that was only cut may grow back, so its sector agrees nothing.
test "agreed hours are kept, though the hours that they replaced fall free again" (
  pipes: [(Dozens, Dozens); 4],
  longest: Dozens,
  late: Dozens,
  ran: Dozens?,
) {
  var state = state_after("TANK 60000 5000\nLONGEST {130 - 2 * longest}")
  for at, (flow, fill) in pipes { enter(edit state, "SECTOR s{at} 20 {40 + flow} {fill}") }

  enter(edit state, "DRAFT 2027-01-11 60000 0 200\nAPPROVE 1")
  opened = 45 + late
  enter(edit state, "OPEN s0 {typed_time(monday, opened)}")
  enter(edit state, "NOW {typed_time(monday, opened)}")  // So voiding it doesn't put the time back.

  week = state.running_week()
  unposted = week.turns.filter(turn => turn.sector != 0 and not week.posted.has(turn))
  trimmed = unposted.filter(turn => week.posted.any(posted => {
    posted.sector == turn.sector and posted.overlaps(turn.start, turn.end)
  }))

  var agreed = List<Turn>()
  for at, turn in unposted.filter(turn => trimmed.all(other => other.sector != turn.sector)) {
    start = 2 * 1440 + at * 300
    from = typed_time(monday, turn.start)
    enter(edit state, "MOVE s{turn.sector} {from} TO {typed_time(monday, start)}")
    agreed.push(Turn { ..turn, start, end: start + turn.end - turn.start })
  }

  enter(edit state, match ran {
    some(minutes) => "CLOSE s0 {typed_time(monday, opened + 1 + minutes)}"
    none => "VOID 1"
  })

  for turn in agreed { expect state.running_week().turns.has(turn) }
}

// ## Moves that would break the rules

test "a turn isn't moved to a time when the valve is taken" {
  var state = one_valve_week()
  expect send(edit state, "MOVE Bajo 2027-01-11 09:00 TO 2027-01-11 09:04")
    == "ERR bad no valve is free beside Cerro Mon 2027-01-11 10:15-12:55"
  enter(edit state, "MOVE Bajo 2027-01-11 09:00 TO 2027-01-11 09:03")
}

test "a turn may run beside others while there are valves, unless they're incompatible" {
  var state = one_valve_week("VALVES 2\nMOVE Cerro 2027-01-11 10:15 TO 2027-01-11 08:00")
  expect send(edit state, "MOVE Bajo 2027-01-11 09:00 TO 2027-01-11 07:00")
    == "ERR bad no valve is free beside Alto Mon 2027-01-11 06:00-09:00, "
      + "Cerro Mon 2027-01-11 08:00-10:40"

  enter(edit state, "CLASH Alto Bajo\nOPEN Alto 2027-01-11 06:00")
  expect send(edit state, "MOVE Bajo 2027-01-11 09:00 TO 2027-01-11 06:00")
    == "ERR bad it can't run together with Alto Mon 2027-01-11 06:00-09:00"
}

const below_reserve = "ERR bad the tank would fall below its reserve, in that turn or a later one"

test "a turn isn't moved ahead of its water" {
  var state = alto_only_week("5000 10 200")
  expect turns_in(edit state) == ["Alto 18:00-21:00, 8000 L"]
  expect send(edit state, "MOVE Alto 2027-01-11 18:00 TO 2027-01-11 17:59") == below_reserve
}

test "a turn isn't put off until water that a later turn needs has overflowed" {
  var state = state_after("""
    TANK 12200 5000
    SECTOR Alto 40 50 20
    SECTOR Bajo 40 50 20
    DRAFT 2027-01-11 12200 10 200
    APPROVE 1
    MOVE Bajo 2027-01-12 06:00 TO 2027-01-11 21:00
    """)

  expect turns_in(edit state) == [alto_as_posted, "Bajo 21:00-00:00, 8000 L, night"]
  expect send(edit state, "MOVE Alto 2027-01-11 06:00 TO 2027-01-11 06:01") == below_reserve
}

test "a turn may end with the week, unless the tank can hold the last night's inflow" {
  (inflow, latest, too_late, why) = each(
    (
      114,
      "2027-01-17 19:00",
      "2027-01-17 19:01",
      "run into the last night, whose water can wait in the tank",
    ),
    (
      115,
      "2027-01-18 03:00",
      "2027-01-18 03:01",
      "end after the week does, on Mon 2027-01-18 06:00",
    ),
  )

  var state = alto_only_week("60000 {inflow} 200")
  expect send(edit state, "MOVE Alto 2027-01-11 06:00 TO {too_late}") == "ERR bad it would {why}"
  enter(edit state, "MOVE Alto 2027-01-11 06:00 TO {latest}")
}
