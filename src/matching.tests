import ./console { enter, send, state_after, turns_in }
import ./hillsides { alto_only_week, alto_turn, one_valve_hillside, one_valve_week }

const out_of_turn = "WARNING: it isn't this sector's turn."

test "of two posted turns, an opening takes the nearer or else the earlier, unless another has it" {
  (at, other, start) = each((129, 0, 100), (130, 0, 100), (131, 0, 160), (129, 40, 160))
  posted = [Turn { sector: 1, start: 100, end: 140 }, Turn { sector: 1, start: 160, end: 200 }]
  others = Set.of([Opening { sector: 1, at: other }, Opening { sector: 0, at }])
  expect posted_turn(posted, Opening { sector: 1, at }, others)?.start == start
}

test "of two posted turns with the same start, an opening takes the longer" {
  (first, second) = each((140, 200), (200, 140))
  posted = [Turn { sector: 1, start: 100, end: first }, Turn { sector: 1, start: 100, end: second }]
  expect posted_turn(posted, Opening { sector: 1, at: 100 }, Set())?.end == 200
}

test "a valve keeps its posted length if another valve's later report is entered first" {
  (opened, due) = each(("06:00", "09:00"), ("06:05", "09:05"))
  var state = one_valve_hillside("""
    VALVES 2
    DRAFT 2027-01-11 60000 0 200
    APPROVE 1
    OPEN Bajo 2027-01-11 06:00
    CLOSE Bajo 2027-01-11 07:12
    """)

  reply = send(edit state, "OPEN Alto 2027-01-11 {opened}")
  expect reply.contains("Close Alto on Mon 2027-01-11 {due}.") and not reply.contains("WARNING")
  expect send(edit state, "CHANGES") == "OK 0 sectors"
}

test "a valve keeps its posted hours if a later reading or time is entered first" {
  (report, opened, when) = each(
    ("READING 57750 0 2027-01-11 06:45", "06:00", "on Mon 2027-01-11 09:00"),
    ("NOW 2027-01-11 06:20", "06:00", "on Mon 2027-01-11 09:00"),
    ("NOW 2027-01-11 09:30", "06:00", "now"),
    ("NOW 2027-01-11 06:20", "06:20", "on Mon 2027-01-11 09:00"),
  )

  var state = one_valve_week(report)
  reply = send(edit state, "OPEN Alto 2027-01-11 {opened}")
  expect reply.contains("Close Alto {when}.") and not reply.contains("WARNING")
}

const alto_and_bajo = alto_turn + "\nOPEN Bajo 2027-01-11 09:00\nCLOSE Bajo 2027-01-11 10:12"

test "a valve that opened over an hour before its posted turn is out of turn, however late that's told" {
  (opened, when) = each(("13:00", "now"), ("13:59", "now"), ("14:00", "on Mon 2027-01-11 16:40"))
  var state = one_valve_week("MOVE Cerro 2027-01-11 10:15 TO 2027-01-11 15:00\n{alto_and_bajo}")
  enter(edit state, "NOW 2027-01-11 14:00")
  reply = send(edit state, "OPEN Cerro 2027-01-11 {opened}")
  expect reply.contains("Close Cerro {when}.")
  expect reply.contains(out_of_turn) == (when == "now")
}

test "a turn that isn't posted keeps its length if it's reported late" {
  var state = one_valve_week("""
    {alto_and_bajo}
    OPEN Cerro 2027-01-11 10:15
    CLOSE Cerro 2027-01-11 12:55
    DRY 1 40
    NOW 2027-01-11 14:30
    """)

  reply = send(edit state, "OPEN Alto 2027-01-11 13:00")
  expect reply.contains("Close Alto on Mon 2027-01-11 16:00.") and not reply.contains("WARNING")
}

test "a valve that's reported late still runs only while that's safe and owed" {
  (report, due) = each(
    ("READING 6000 0 2027-01-11 06:45", "07:05"),
    ("NOW 2027-01-11 06:45\nCANCEL Alto 4000 OF 8000 agreed", "07:40"),
  )

  var state = one_valve_week(report)
  expect send(edit state, "OPEN Alto 2027-01-11 06:00")
    .contains("Close Alto on Mon 2027-01-11 {due}.")
}

// Alto's second turn is agreed for Wednesday, and dry taps earn it another 40 minutes on Monday.
fn with_make_up_turn() -> State {
  var state = alto_only_week("60000 0 500")
  enter(edit state, """
    MOVE Alto 2027-01-11 10:45 TO 2027-01-13 08:00
    OPEN Alto 2027-01-11 06:00
    CLOSE Alto 2027-01-11 09:40
    DRY 1 4
    """)

  expect turns_in(edit state)
    == ["Alto 10:45-11:25, 1000 L", "Alto Wed 2027-01-13 08:00-11:40, 10000 L"]

  state
}

test "a valve gets the length of the turn that it opened for, and not that of a missed one" {
  (opened, due) = each(("08:00", "11:40"), ("08:05", "11:45"), ("07:55", "11:35"))
  var state = with_make_up_turn()
  expect send(edit state, "OPEN Alto 2027-01-13 {opened}")
    .contains("Close Alto on Wed 2027-01-13 {due}.")
}

test "a valve gets the nearer turn's length, or the earlier's in a tie, if it's due within the hour" {
  (moved_to, opened, due) = each(
    ("12:25", "11:35", "12:15"),
    ("12:25", "11:36", "15:16"),
    ("15:00", "13:59", "14:39"),
    ("15:00", "14:00", "17:40"),
  )

  var state = with_make_up_turn()
  enter(edit state, "MOVE Alto 2027-01-13 08:00 TO 2027-01-11 {moved_to}")
  expect send(edit state, "OPEN Alto 2027-01-11 {opened}")
    .contains("Close Alto on Mon 2027-01-11 {due}.")
}

test "a longer turn that was missed doesn't keep a valve open into a neighbor's hours" {
  var state = state_after("""
    TANK 60000 5000
    SECTOR Alto 40 50 20
    SECTOR Bajo 20 60 5
    DRAFT 2027-01-11 60000 0 200
    APPROVE 1
    OPEN Alto 2027-01-11 06:00
    CLOSE Alto 2027-01-11 08:30
    MOVE Alto 2027-01-11 10:15 TO 2027-01-12 08:00
    MOVE Bajo 2027-01-11 09:00 TO 2027-01-12 09:00
    DRY 1 40
    """)

  reply = send(edit state, "OPEN Alto 2027-01-12 08:00")
  expect reply.contains("Close Alto on Tue 2027-01-12 08:50.")
  expect send(edit state, "PLAN").contains("Bajo  Tue 2027-01-12 09:00-10:12")
}
