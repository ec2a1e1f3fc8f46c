import time
import ./console { enter, send, state_after }
import ./hillsides { alto_only_week, alto_turn, one_valve_week, two_valve_week }
import ./plan

test "turns that go as planned leave the others alone, and clear the debt" {
  var state = two_valve_week()
  expect send(edit state, "OPEN alto 2027-01-11 06:00")
    == "  Close alto on Mon 2027-01-11 09:00.\nOK turn 1"

  for line in [
    "OPEN loma 2027-01-11 06:00",
    "CLOSE loma 2027-01-11 07:30",
    "CLOSE alto 2027-01-11 09:00",
    "OPEN bajo 2027-01-11 09:00",
    "CLOSE bajo 2027-01-11 10:12",
  ] {
    expect not send(edit state, line).contains("revised")
  }

  expect state.owed() == [0, -20, 0]
  expect send(edit state, "PLAN")
    == "  As of Mon 2027-01-11 10:12: about 24430 L in the tank, gaining 0 L/min.\nOK 0 turns"
}

test "a late valve keeps its whole turn, and an incompatible sector waits for it" {
  var state = two_valve_week()
  enter(edit state, "OPEN alto 2027-01-11 06:40")
  expect send(edit state, "PLAN") == """
      As of Mon 2027-01-11 06:40: about 40000 L in the tank, gaining 0 L/min.
      alto  Mon 2027-01-11 06:40-09:40, 8000 L, open now
      loma  Mon 2027-01-11 06:45-08:15, 2000 L
      bajo  Mon 2027-01-11 09:45-10:57, 4020 L
      Close alto on Mon 2027-01-11 09:40.
    OK 3 turns
    """
}

test "a turn that's cut short is made up, and filling the pipes counts for nothing" {
  var state = two_valve_week()
  enter(edit state, "OPEN alto 2027-01-11 06:00")
  expect send(edit state, "CLOSE alto 2027-01-11 06:21").ends_with("delivered 50 L, owed 7950 L")
  expect send(edit state, "PLAN").contains("alto  Mon 2027-01-11 10:15-13:14, 7950 L")
  enter(edit state, "REPLAN")
  expect send(edit state, "PLAN").contains("alto  Mon 2027-01-11 07:45-10:44, 7950 L")
}

test "a valve that's opened out of turn is recorded, and has to be closed" {
  var state = two_valve_week()
  enter(edit state, "OPEN alto 2027-01-11 06:00\nOPEN loma 2027-01-11 06:00")
  expect send(edit state, "OPEN bajo 2027-01-11 06:30") == """
      WARNING: it can't run together with alto, which was open.
      WARNING: it isn't this sector's turn.
      The remaining turns have been revised.
      Close alto on Mon 2027-01-11 09:00.
      Close loma on Mon 2027-01-11 07:30.
      Close bajo now.
    OK turn 3
    """
}

test "a valve that's left open puts its sector ahead, and may leave nothing for the others" {
  var state = two_valve_week()
  enter(edit state, "OPEN alto 2027-01-11 06:00")
  reply = send(edit state, "CLOSE alto 2027-01-11 18:00")
  expect reply.contains("WARNING: the tank is below its reserve, at about 4000 L.")
  expect state.owed() == [-27_000, 4000, 2000]
  expect send(edit state, "PLAN").ends_with("OK 0 turns")
}

test "reports may come in any order, but no minute is counted twice" {
  var state = two_valve_week()
  enter(edit state, "OPEN loma 2027-01-12 10:00\nCLOSE loma 2027-01-12 10:30")
  expect send(edit state, "CLOSE loma 2027-01-12 10:30") == "ERR state its valve isn't open"
  expect send(edit state, "OPEN loma 2027-01-12 10:00") == "ERR state that's during its turn 1"

  enter(edit state, "OPEN loma 2027-01-12 09:30")
  expect send(edit state, "OPEN loma 2027-01-12 09:30")
    .starts_with("ERR state its valve is already")
  expect send(edit state, "CLOSE loma 2027-01-12 09:30").starts_with("ERR bad")
  expect send(edit state, "CLOSE loma 2027-01-12 10:01") == "ERR state that runs into its turn 1"
  expect send(edit state, "CLOSE loma 2027-01-12 10:00").ends_with("owed 1000 L")
}

test "a sector rests after its latest turn, and not after the last one to be reported" {
  var state = two_valve_week()
  enter(edit state, "OPEN alto 2027-01-11 08:00\nCLOSE alto 2027-01-11 08:30")
  enter(edit state, "OPEN alto 2027-01-11 06:00\nCLOSE alto 2027-01-11 06:30\nREPLAN")
  expect send(edit state, "PLAN").contains("alto  Mon 2027-01-11 09:45")
}

test "a valve is opened within the week, and closed before the week is finished" {
  var state = two_valve_week()
  for when in ["2027-01-11 05:59", "2027-01-18 06:00", "9999-12-31 23:59", "2027-01-11 24:00"] {
    expect send(edit state, "OPEN loma {when}").starts_with("ERR bad")
  }

  enter(edit state, "OPEN loma 2027-01-18 05:59")
  expect send(edit state, "FINISH 2027-01-11") == "ERR state CLOSE loma first"
  expect send(edit state, "SECTOR loma 1 1 1") == "ERR state CLOSE loma before you change it"
  enter(edit state, "CLOSE loma 2027-01-18 06:19\nFINISH 2027-01-11")
  expect state.owed() == [8000, 4000, 1750]
}

test "a week's first valve can't be reported as opening before 06:00" {
  var state = one_valve_week()
  expect send(edit state, "OPEN Alto 2027-01-11 05:55")
    == "ERR bad that isn't in the week from Mon 2027-01-11 06:00"
}

test "dry taps are owed again, once, and the count can be corrected" {
  var state = two_valve_week()
  enter(edit state, alto_turn)
  expect send(edit state, "DRY 1 10").ends_with("OK alto owed 2000 L")
  expect send(edit state, "DRY 1 10") == "OK alto owed 2000 L"
  expect send(edit state, "PLAN").contains("alto  Mon 2027-01-11 10:15-11:15, 2000 L")

  expect send(edit state, "DRY 1 40").ends_with("OK alto owed 8000 L")
  expect send(edit state, "DRY 1 0").ends_with("OK alto owed 0 L")
  expect send(edit state, "DRY 1 41") == "ERR bad the sector had 40 households in that turn"
  expect send(edit state, "DRY 2 1") == "ERR missing there's no turn 2"
}

test "dry taps can be reported while the valve is open, and a part of a liter stays owed" {
  var state = two_valve_week()
  enter(edit state, "OPEN loma 2027-01-11 06:00\nDRY 1 3")
  expect send(edit state, "PLAN").contains("06:00-07:30, 1400 L, open now")

  // Seven tenths of 25 L is 17.5 L.
  expect send(edit state, "CLOSE loma 2027-01-11 06:11").ends_with("delivered 17 L, owed 1983 L")
}

test "a sector whose turn failed comes first in the next week, however late that's reported" {
  var state = two_valve_week()
  enter(edit state, alto_turn)
  enter(edit state, """
    OPEN bajo 2027-01-11 09:00
    CLOSE bajo 2027-01-11 10:12
    CANCEL loma 2000 OF 2000 it has a well
    VALVES 1
    FINISH 2027-01-11
    SECTOR bajo 25 30 5
    DRAFT 2027-01-18 40000 0 100
    DRY 2 5
    """)

  expect send(edit state, "APPROVE 2").starts_with("ERR stale")
  reply = send(edit state, "DRAFT 2027-01-18 40000 0 100")
  expect reply.contains("bajo           985   2500  3485")
  expect reply.contains("bajo:\n    Mon 2027-01-18 06:00")
}

test "voiding a turn with a mistyped date gives back its water and the days in between" {
  var state = two_valve_week()
  before = send(edit state, "NOTICE")
  enter(edit state, "OPEN alto 2027-01-11 06:00\nCLOSE alto 2027-01-17 09:00")
  expect send(edit state, "VOID 1").ends_with("OK alto owed 8000 L")
  expect send(edit state, "VOID 1").starts_with("ERR missing")
  expect send(edit state, "NOTICE") == before

  enter(edit state, "{alto_turn}\nDRY 2 1\nOPEN bajo 2027-01-11 09:00")
  expect send(edit state, "TURNS") == """
      turn  sector  liters  dry  valve
         2  alto      7800    1  Mon 2027-01-11 06:00-09:00
         3  bajo         0    0  Mon 2027-01-11 09:00, open now
    OK 2 turns
    """
}

test "voiding a turn strikes out its dry taps too, so they have to be reported again" {
  var state = one_valve_week("{alto_turn}\nDRY 1 10\nVOID 1\nOPEN Alto 2027-01-11 06:00")
  expect send(edit state, "CLOSE Alto 2027-01-11 08:59")
    .ends_with("OK turn 2 delivered 7950 L, owed 50 L")

  expect send(edit state, "DRY 2 10").ends_with("OK Alto owed 2038 L")
  expect send(edit state, "LEDGER Alto") == """
      entry  change  owed  cause
          1    8000  8000  share for the week of 2027-01-11
          2   -8000     0  turn 1
          3    2000  2000  dry taps in turn 1
          4    6000  8000  turn 1 voided
          5   -7950    50  turn 2
          6    1988  2038  dry taps in turn 2
    OK owed 2038 L
    """
}

test "a turn keeps the flow and households that it opened with, unless it's reported again" {
  var state = one_valve_week("{alto_turn}\nSECTOR Alto 50 80 20")
  expect send(edit state, "TURNS").contains("1  Alto      8000")
  expect send(edit state, "DRY 1 41") == "ERR bad the sector had 40 households in that turn"

  enter(edit state, "VOID 1")
  expect send(edit state, "OPEN Alto 2027-01-11 06:00")
    .contains("Close Alto on Mon 2027-01-11 08:00.")
  expect send(edit state, "CLOSE Alto 2027-01-11 08:59")
    .ends_with("OK turn 2 delivered 12720 L, owed -4720 L")
}

test "night hours that really happened are remembered for one more week" {
  var state = two_valve_week()
  enter(edit state, "OPEN loma 2027-01-11 21:30\nCLOSE loma 2027-01-11 23:00\nFINISH 2027-01-11")
  for (day, minutes) in [(18, 60), (25, 0)] {
    first_day = time.Date { year: 2027, month: 1, day }
    expect state.needs(first_day).map(need => need.night_minutes) == [0, 0, minutes]
    enter(edit state, "DRAFT {first_day} 9000 0")
    enter(edit state, "APPROVE {state.last_draft}\nFINISH {first_day}")
  }
}

test "a low reading cuts an open valve's turn short at the reserve" {
  var state = two_valve_week()
  enter(edit state, "OPEN alto 2027-01-11 06:00")
  expect send(edit state, "READING 6049 0 2027-01-11 07:00") == """
      The remaining turns have been revised.
      Changed from the notice: bajo, loma.
      Close alto on Mon 2027-01-11 07:20.
    OK as of Mon 2027-01-11 07:00
    """

  expect send(edit state, "READING 4000 0 2027-01-11 07:00").contains("Close alto now.")
  expect send(edit state, "READING 40000 0 2027-01-11 06:59 INSTEAD")
    .contains("Mon 2027-01-11 09:00.")
  expect send(edit state, "READING 60001 0 2027-01-11 07:00").starts_with("ERR bad")
}

test "the level counts inflow, overflow and only what was drawn since the reading" {
  var state = two_valve_week()
  enter(edit state, "READING 30000 10 2027-01-11 08:00\n{alto_turn}")
  expect send(edit state, "PLAN").contains("about 27600 L")
  enter(edit state, "OPEN bajo 2027-01-17 09:00\nCLOSE bajo 2027-01-17 09:10")
  expect send(edit state, "PLAN").contains("about 59500 L")
}

test "a turn that was missed is planned again, and the clock can be put back" {
  var state = two_valve_week()
  before = send(edit state, "PLAN")
  enter(edit state, "NOW 2027-01-13 10:01")
  expect send(edit state, "PLAN").contains("alto  Wed 2027-01-13 10:15-13:15, 8000 L")
  enter(edit state, "NOW 2027-01-11 06:00")
  expect send(edit state, "PLAN") == before

  enter(edit state, alto_turn)
  expect send(edit state, "NOW 2027-01-11 06:00") == "OK as of Mon 2027-01-11 09:00"
}

test "the plan says to close an overdue valve, before an incompatible one opens" {
  var state = two_valve_week()
  enter(edit state, "OPEN alto 2027-01-11 06:00\nNOW 2027-01-11 09:10")
  reply = send(edit state, "PLAN")
  expect reply.contains("bajo  Mon 2027-01-11 09:10-10:12") and reply.contains("Close alto now.")
}

test "a bigger tank doesn't bring back the water that overflowed the old one" {
  var state = two_valve_week()
  enter(edit state, "READING 60000 10 2027-01-11 06:00\nNOW 2027-01-12 06:00\nTANK 90000 5000")
  expect send(edit state, "PLAN").contains("about 60000 L")
  enter(edit state, "READING 60000 10 2027-01-12 06:00\nNOW 2027-01-13 06:00")
  expect send(edit state, "PLAN").contains("about 74400 L")
}

test "a tank that's made smaller and then bigger again doesn't get its water back" {
  var state = two_valve_week()
  enter(edit state, "TANK 7000 5000\nNOW 2027-01-12 06:00\nTANK 60000 5000")
  expect send(edit state, "PLAN").contains("about 7000 L")
  enter(edit state, "READING 40000 0 2027-01-12 06:00")
  expect send(edit state, "PLAN").contains("about 40000 L")
}

// Alto is owed 12,000 L, which is more than the old tank holds.
fn with_bigger_tank() -> State {
  state_after("""
    TANK 8000 1000
    SECTOR Alto 40 50 0
    DRAFT 2027-01-11 1000 2 300
    APPROVE 1
    TANK 20000 1000
    """)
}

test "the turns that are planned after the tank is made bigger can be kept to" {
  var state = with_bigger_tank()
  expect send(edit state, "PLAN") == """
      As of Mon 2027-01-11 06:00: about 1000 L in the tank, gaining 2 L/min.
      Alto  Wed 2027-01-13 16:00-18:25, 7250 L
      Alto  Fri 2027-01-15 08:30-10:05, 4750 L
      Until a READING, the plan counts on a tank of only 8000 L.
    OK 2 turns
    """

  for line in [
    "OPEN Alto 2027-01-13 16:00",
    "CLOSE Alto 2027-01-13 18:25",
    "OPEN Alto 2027-01-15 08:30",
    "CLOSE Alto 2027-01-15 10:05",
  ] {
    expect not send(edit state, line).contains("revised")
  }

  expect state.owed() == [0]
}

test "a turn that needs the bigger tank is recorded, and runs whole only if it's planned after a reading" {
  (reading, end) = each(
    ("", "08:25"),
    ("READING 1000 2 2027-01-11 06:00", "08:25"),
    ("READING 1000 2 2027-01-11 06:00\nREPLAN", "10:00"),
  )
  var state = with_bigger_tank()
  enter(edit state, reading)
  expect send(edit state, "OPEN Alto 2027-01-15 06:00")
    .ends_with("Close Alto on Fri 2027-01-15 {end}.\nOK turn 1")
}

test "a report that matches an unsafe plan is recorded, and the plan gives way" {
  // This is the plan that an earlier version saved, which counted on the bigger tank.
  var state = with_bigger_tank()
  turns: List<plan.Turn> = [plan.Turn { sector: 0, start: 4 * 1440, end: 4 * 1440 + 240 }]
  state.phase = :running(Week { ..state.running_week(), turns })

  expect send(edit state, each("OPEN Alto 2027-01-15 06:00", "NOW 2027-01-12 06:00"))
    .starts_with("  The remaining turns have been revised.")
}

// Loma's valve is closed an hour into the next week, in which it draws 1,500 L.
const late_turn = "OPEN loma 2027-01-18 05:00\nCLOSE loma 2027-01-18 07:00"

test "a valve that was left open into the next week draws on that week's tank" {
  var state = two_valve_week()
  enter(edit state, "{late_turn}\nFINISH 2027-01-11\nDRAFT 2027-01-18 9000 0 0\nAPPROVE 2")
  expect send(edit state, "PLAN") == """
      As of Mon 2027-01-18 07:00: about 7500 L in the tank, gaining 0 L/min.
      alto  Mon 2027-01-18 07:00-07:50, 1500 L
    OK 1 turn
    """

  enter(edit state, "VOID 1")
  expect send(edit state, "PLAN").contains("06:00: about 9000 L")
}

test "no minute is counted in two weeks, whichever is reported first" {
  var state = two_valve_week()
  enter(edit state, "{late_turn}\nFINISH 2027-01-11\nDRAFT 2027-01-18 9000 0 0\nAPPROVE 2")
  expect send(edit state, "OPEN loma 2027-01-18 06:59") == "ERR state that's during its turn 1"

  enter(edit state, """
    OPEN loma 2027-01-18 07:00
    CLOSE loma 2027-01-18 08:00
    FINISH 2027-01-18
    REOPEN 2027-01-11
    VOID 1
    OPEN loma 2027-01-18 05:00
    """)

  expect send(edit state, "CLOSE loma 2027-01-18 07:01") == "ERR state that runs into its turn 2"
  enter(edit state, "CLOSE loma 2027-01-18 07:00")
}

test "a week's quota of turns doesn't count those of the week before" {
  var state = two_valve_week()
  enter(edit state, late_turn)
  run = Run { ..state.run(1), opened: 0, valve: :closed(1) }
  for _ in 2..max_runs_per_week { _ = state.add_run(run) }

  enter(edit state, "OPEN alto 2027-01-11 06:00\nCLOSE alto 2027-01-11 07:00")
  expect send(edit state, "OPEN bajo 2027-01-11 07:00").starts_with("ERR full")
  enter(edit state, "FINISH 2027-01-11\nDRAFT 2027-01-18 9000 0\nAPPROVE 2")
  enter(edit state, "OPEN bajo 2027-01-18 07:00")
}

test "a sector rests after its last turn of the week before" {
  (closed, next) = each(("05:30", "06:30"), ("07:00", "08:00"))
  var state = two_valve_week()
  enter(edit state, "OPEN loma 2027-01-18 05:00\nCLOSE loma 2027-01-18 {closed}\nFINISH 2027-01-11")
  reply = send(edit state, "DRAFT 2027-01-18 40000 0 200")
  expect reply.contains("loma:\n    Mon 2027-01-18 {next}")
}

test "a turn that ran for more than a day is shown with the day that it ended" {
  var state = two_valve_week()
  enter(edit state, "OPEN alto 2027-01-11 06:00\nCLOSE alto 2027-01-12 09:00")
  expect send(edit state, "TURNS").contains("Mon 2027-01-11 06:00 to Tue 2027-01-12 09:00")
}

test "TURNS doesn't say that a day had no turns when it only isn't a week's first" {
  var state = two_valve_week()
  enter(edit state, "OPEN alto 2027-01-12 06:00\nCLOSE alto 2027-01-12 09:00")
  expect send(edit state, "TURNS 2027-01-12") == "ERR missing no week starts on 2027-01-12"
}

test "an older reading is refused, and one for the same time replaces it" {
  var state = alto_only_week("50000 0 500")
  enter(edit state, "READING 6000 0 2027-01-12 12:00")
  expect send(edit state, "READING 45000 0 2027-01-11 18:00")
    == "ERR state the reading in force is from Tue 2027-01-12 12:00, so add INSTEAD to replace it"

  expect send(edit state, "PLAN")
    == "  As of Tue 2027-01-12 12:00: about 6000 L in the tank, gaining 0 L/min.\nOK 0 turns"

  enter(edit state, "READING 5900 0 2027-01-12 12:00\nREADING 5900 0 2027-01-12 12:00")
  expect send(edit state, "PLAN").contains("about 5900 L")
}

test "INSTEAD replaces a reading whatever its time, and no other word does" {
  var state = alto_only_week("50000 0 500")
  enter(edit state, "READING 6000 0 2027-01-12 12:00")
  for words in ["AGAIN", "INSTEAD OF"] {
    expect send(edit state, "READING 45000 0 2027-01-11 18:00 {words}")
      == "ERR usage READING level inflow date time [INSTEAD]"
  }

  expect send(edit state, "READING 45000 0 2027-01-11 18:00 {each("INSTEAD", "instead")}")
    .ends_with("OK as of Mon 2027-01-11 18:00")

  expect send(edit state, "PLAN") == """
      As of Mon 2027-01-11 18:00: about 45000 L in the tank, gaining 0 L/min.
      Alto  Mon 2027-01-11 18:00-21:40, 10000 L
      Alto  Tue 2027-01-12 06:00-09:40, 10000 L
    OK 2 turns
    """
}

// ## Too little for a turn

// Alto's turn is planned for 06:00-09:00, and delivers the 8,000 L that it's owed.
fn closed_at(clock: Str) -> State {
  var state = alto_only_week("30000 0 200")
  enter(edit state, "OPEN Alto 2027-01-11 06:00\nCLOSE Alto 2027-01-11 {clock}")
  state
}

test "closing a little early earns no turn, and the liters stay owed" {
  (clock, owed) = each(("08:59", 50), ("08:41", 950))
  var state = closed_at(clock)
  expect send(edit state, "PLAN").ends_with("OK 0 turns")
  expect send(edit state, "NOTICE").contains("too little for a turn, so its {owed} L carry forward")
  expect send(edit state, "FINISH 2027-01-11").contains("Alto  {owed}\n")

  // In the next week it hasn't been watered yet.
  expect send(edit state, "DRAFT 2027-01-18 30000 0 0").contains(", {owed} L\nOK draft 2")
}

test "as many minutes of water as of filling are worth a turn" {
  var state = closed_at("08:40")
  expect send(edit state, "PLAN").ends_with("Alto  Mon 2027-01-11 09:45-10:25, 1000 L\nOK 1 turn")
}

test "half of the longest turn is worth a turn, however long the pipes take to fill" {
  (longest, turns) = each((38, "OK 1 turn"), (39, "OK 0 turns"))
  var state = closed_at("08:41")
  enter(edit state, "LONGEST {longest}")
  expect send(edit state, "PLAN").ends_with(turns)
}

test "a turn is cut very short only for a sector that has had no water" {
  var state = closed_at("07:00")
  enter(edit state, "READING 6050 0 2027-01-11 07:00")
  expect send(edit state, "PLAN").ends_with("OK 0 turns")
  expect send(edit state, "NOTICE").contains("no turn fits, so its 6000 L carry forward")

  expect send(edit state, "DRY 1 40").ends_with("OK Alto owed 8000 L")
  expect send(edit state, "PLAN").ends_with("Alto  Mon 2027-01-11 08:00-08:21, 50 L\nOK 1 turn")
}

// ## An empty tank

// By the estimate, Alto's valve empties the tank at 19:20 on Monday.
fn left_open() -> State {
  var state = alto_only_week("40000 0 500")
  enter(edit state, "OPEN Alto 2027-01-11 06:00")
  state
}

test "a valve that outlasted the tank is charged in full, with a warning" {
  var state = left_open()
  expect send(edit state, "CLOSE Alto 2027-01-12 09:00") == """
      WARNING: the tank may have been empty from Mon 2027-01-11 19:20.
      If so, VOID 1, report the turn as ending when the water did, and give a READING.
      The remaining turns have been revised.
      WARNING: the tank is below its reserve, at about 0 L.
    OK turn 1 delivered 80000 L, owed -60000 L
    """

  enter(edit state, "VOID 1\nOPEN Alto 2027-01-11 06:00\nCLOSE Alto 2027-01-11 19:20")
  enter(edit state, "READING 0 0 2027-01-12 09:00")
  expect state.owed() == [-19_000]
}

test "a valve that's closed just as the water runs out gets no warning" {
  (clock, is_warned, liters) = each(("19:20", false, 39_000), ("19:21", true, 39_050))
  var state = left_open()
  reply = send(edit state, "CLOSE Alto 2027-01-11 {clock}")
  expect reply.contains("empty") == is_warned
  expect reply.contains("empty from Mon 2027-01-11 19:20.") == is_warned
  expect reply.contains("delivered {liters} L")
}

test "a reading of 0 L at the time of closing gets the warning" {
  var state = left_open()
  enter(edit state, "READING 0 0 2027-01-12 09:00")
  expect send(edit state, "CLOSE Alto 2027-01-12 09:00")
    .contains("empty from Tue 2027-01-12 09:00.")
}

test "nothing is known of the tank from before the reading in force" {
  var state = left_open()
  enter(edit state, each("READING 1 0 2027-01-12 09:00", "READING 0 0 2027-01-12 09:01"))
  expect not send(edit state, "CLOSE Alto 2027-01-12 09:00").contains("empty")
}

test "a tank that was already empty is warned of from the opening, even if it filled later" {
  var state = alto_only_week("0 60 500")
  enter(edit state, "READING 0 60 2027-01-11 07:00\nOPEN Alto 2027-01-11 07:00")
  expect send(edit state, "CLOSE Alto 2027-01-11 09:00")
    .contains("empty from Mon 2027-01-11 07:00.")
}

test "a tank that another valve emptied is warned of too" {
  var state = two_valve_week()
  enter(edit state, "OPEN alto 2027-01-11 06:00\nOPEN loma 2027-01-11 20:00")
  expect send(edit state, "CLOSE loma 2027-01-11 20:30")
    .contains("empty from Mon 2027-01-11 20:00.")
}
