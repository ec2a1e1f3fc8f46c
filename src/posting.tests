import ./console { enter, send, turns_in }
import ./hillsides {
  alto_as_posted, alto_only_week, alto_turn, bajo_as_posted, cerro_as_posted, one_valve_draft,
  one_valve_hillside, one_valve_week,
}

// Alto's turn goes as posted, but none of its water arrives.
const dry_turn = "{alto_turn}\nDRY 1 40"

test "a posted turn stands until its end" {
  (now, count) = each((159, 1), (160, 0))
  expect standing([Turn { sector: 1, start: 100, end: 160 }], now, Set()).size == count
}

test "its own sector's valve takes its place, from an hour before its start until its end" {
  (sector, at, count) = each((1, 39, 1), (1, 40, 0), (1, 159, 0), (1, 160, 1), (0, 100, 1))
  posted = [Turn { sector: 1, start: 100, end: 160 }]
  expect standing(posted, 0, Set.of([Opening { sector, at }])).size == count
}

test "a valve from the week before counts from when it was really opened" {
  (opened, count) = each(("04:59", 3), ("05:00", 2))
  var state = one_valve_week("""
    FINISH 2027-01-11
    DRAFT 2027-01-04 60000 0 0
    APPROVE 2
    OPEN Alto 2027-01-11 {opened}
    CLOSE Alto 2027-01-11 06:10
    FINISH 2027-01-04
    REOPEN 2027-01-11
    """)

  expect state.standing(state.running_week()).size == count
}

test "turns that go as posted are no change" {
  var state = one_valve_week()
  for line in [
    "NOW 2027-01-11 06:00",
    "OPEN Alto 2027-01-11 06:00",
    "CLOSE Alto 2027-01-11 09:00",
    "OPEN Bajo 2027-01-11 09:00",
  ] {
    enter(edit state, line)
    expect send(edit state, "CHANGES") == "OK 0 sectors"
  }
}

test "CHANGES gives the turns that were posted, and then those that are planned" {
  var state = one_valve_week("SUSPEND Cerro\nLONGEST 80\nCANCEL Bajo 4000 OF 4000 it has a well")
  expect send(edit state, "CHANGES") == """
      Alto:
        was Mon 2027-01-11 06:00-09:00
        now Mon 2027-01-11 06:00-07:40
        now Mon 2027-01-11 08:45-10:25
      Bajo:
        was Mon 2027-01-11 09:00-10:12
      Cerro:
        was Mon 2027-01-11 10:15-12:55
    OK 3 sectors
    """
}

test "a revision names the sectors that differ from the notice, if any do" {
  var state = one_valve_week("SUSPEND Cerro")
  expect send(edit state, "SUSPEND Bajo") == """
      The remaining turns have been revised.
      Changed from the notice: Bajo, Cerro.
    OK
    """

  expect send(edit state, "READING 60000 0 2027-01-11 06:00") == "OK as of Mon 2027-01-11 06:00"

  enter(edit state, "RESUME Bajo")
  expect send(edit state, "RESUME Cerro") == "  The remaining turns have been revised.\nOK"
}

test "POST posts the turns that aren't yet open, and changes none" {
  var state = one_valve_week("OPEN Alto 2027-01-11 06:10")
  plan = send(edit state, "PLAN")
  expect send(edit state, "POST") == "OK posted 2 turns"
  expect send(edit state, "PLAN") == plan
  expect send(edit state, "CHANGES") == "OK 0 sectors"
}

test "REPLAN plans afresh, says what has changed, and posts that" {
  var state = one_valve_week(dry_turn)
  expect send(edit state, "REPLAN") == """
      Alto:
        now Mon 2027-01-11 10:00-13:00
      Bajo:
        was Mon 2027-01-11 09:00-10:12
        now Mon 2027-01-11 13:00-14:12
      Cerro:
        was Mon 2027-01-11 10:15-12:55
        now Mon 2027-01-11 14:15-16:55
    OK posted 3 turns
    """

  expect turns_in(edit state)
    == ["Alto 10:00-13:00, 8000 L", "Bajo 13:00-14:12, 4020 L", "Cerro 14:15-16:55, 6000 L"]

  expect send(edit state, "CHANGES") == "OK 0 sectors"
  expect send(edit state, "REPLAN") == "OK posted 3 turns"
}

test "what's posted is of a running week, and HELP lists its commands" {
  command = each("CHANGES", "POST", "REPLAN")
  var state = one_valve_hillside(one_valve_draft)
  expect send(edit state, command).starts_with("ERR state")
  enter(edit state, "APPROVE 1\n{command}\nNOW 2027-01-11 09:00\nFINISH 2027-01-11")
  expect send(edit state, command).starts_with("ERR state")
  expect send(edit state, "HELP").contains("\n  {command} ")
}

// ## Revising

const alto_again = "Alto 13:00-16:00, 8000 L"
const alto_is_new = "  Alto:\n    now Mon 2027-01-11 13:00-16:00\nOK 1 sector"

test "a late valve only trims the next turn, which comes back whole if the report is voided" {
  var state = one_valve_week()
  expect send(edit state, "OPEN Alto 2027-01-11 06:10") == """
      The remaining turns have been revised.
      Changed from the notice: Bajo.
      Close Alto on Mon 2027-01-11 09:10.
    OK turn 1
    """

  expect turns_in(edit state)
    == ["Alto 06:10-09:10, 8000 L, open now", "Bajo 09:10-10:12, 3420 L", cerro_as_posted]
  expect send(edit state, "CHANGES") == """
      Bajo:
        was Mon 2027-01-11 09:00-10:12
        now Mon 2027-01-11 09:10-10:12
    OK 1 sector
    """

  enter(edit state, "VOID 1")
  expect turns_in(edit state) == [alto_as_posted, bajo_as_posted, cerro_as_posted]
  expect send(edit state, "CHANGES") == "OK 0 sectors"
}

test "what's cut from a posted turn stays owed" {
  var state = one_valve_week("""
    OPEN Alto 2027-01-11 06:10
    CLOSE Alto 2027-01-11 09:10
    OPEN Bajo 2027-01-11 09:10
    CLOSE Bajo 2027-01-11 10:12
    """)

  expect send(edit state, "NOTICE").contains("too little for a turn, so its 580 L carry forward")
  expect send(edit state, "FINISH 2027-01-11").contains("Bajo    580\n")
}

test "a turn that loses half an hour is kept, and one that loses more is moved" {
  var state = one_valve_week("OPEN Alto 2027-01-11 06:30")
  expect turns_in(edit state)[1..]
    == ["Bajo 09:30-10:12, 2220 L", cerro_as_posted, "Bajo 13:00-13:35, 1800 L"]

  state = one_valve_week("OPEN Alto 2027-01-11 06:31")
  expect turns_in(edit state)[1..] == [cerro_as_posted, "Bajo 13:00-14:12, 4020 L"]
}

test "a turn that failed or was missed is made up after the posted ones" {
  var state = one_valve_week(
    each(
      dry_turn,
      "NOW 2027-01-11 09:00",
      "NOW 2027-01-11 09:00\nFINISH 2027-01-11\nREOPEN 2027-01-11",
    )
  )
  expect turns_in(edit state) == [bajo_as_posted, cerro_as_posted, alto_again]
  expect send(edit state, "CHANGES") == alto_is_new
}

test "the neediest takes the water of posted turns, which come back when there's enough" {
  var state = one_valve_week("{dry_turn}\nREADING 14000 0 2027-01-11 09:00")
  expect turns_in(edit state) == [alto_again]
  expect send(edit state, "CHANGES") == """
      Alto:
        now Mon 2027-01-11 13:00-16:00
      Bajo:
        was Mon 2027-01-11 09:00-10:12
      Cerro:
        was Mon 2027-01-11 10:15-12:55
    OK 3 sectors
    """

  enter(edit state, "READING 20000 0 2027-01-11 09:00")
  expect turns_in(edit state) == [bajo_as_posted, "Cerro 10:15-10:57, 1280 L", alto_again]
  enter(edit state, "READING 51000 0 2027-01-11 09:00")
  expect turns_in(edit state) == [bajo_as_posted, cerro_as_posted, alto_again]
}

test "no turn is moved up into hours that fall free, or kept for more than is owed" {
  var state = one_valve_week("SUSPEND Alto")
  expect turns_in(edit state) == [bajo_as_posted, cerro_as_posted]
  enter(edit state, "CANCEL Cerro 2000 OF 6000 agreed")
  expect turns_in(edit state) == [bajo_as_posted, "Cerro 10:15-12:05, 4000 L"]
  expect send(edit state, "POST") == "OK posted 2 turns"
  enter(edit state, "RESUME Alto")
  expect send(edit state, "CHANGES") == "  Alto:\n    now Mon 2027-01-11 06:00-09:00\nOK 1 sector"
}

test "a posted night stays though the day is free, unless the tank can hold the last night" {
  var state = alto_only_week("5000 0 100")
  night = "Alto Sun 2027-01-17 21:00-22:40, 4000 L, night"
  enter(edit state, "READING 5000 115 2027-01-17 21:00")
  expect turns_in(edit state) == [night]
  expect send(edit state, "POST") == "OK posted 1 turn"
  enter(edit state, "READING 60000 115 2027-01-17 06:00 INSTEAD")
  expect turns_in(edit state) == [night]
  enter(edit state, "READING 5000 114 2027-01-17 21:00")
  expect turns_in(edit state) == ["Alto Sun 2027-01-17 21:00-22:00, 2000 L"]
}

test "a posted turn that fits is kept however little it gives, unless it would only fill the pipes" {
  var state = one_valve_week("SECTOR Bajo 20 60 71")
  expect turns_in(edit state)[1] == "Bajo 09:00-10:12, 60 L"
  enter(edit state, "SECTOR Bajo 20 60 72")
  expect turns_in(edit state) == [alto_as_posted, cerro_as_posted, "Bajo 13:00-15:19, 4020 L"]
}

test "a sector that has had no water keeps even a few minutes, and then picks a new turn" {
  var state = one_valve_week("CANCEL Bajo 2200 OF 4000 agreed\nPOST\nOPEN Alto 2027-01-11 06:29")
  expect turns_in(edit state)[1..]
    == ["Bajo 09:29-09:35, 60 L", cerro_as_posted, "Bajo 13:00-13:34, 1740 L"]
}

test "a watered sector that's owed too little for a turn doesn't keep a posted one" {
  var state = one_valve_week("OPEN Cerro 2027-01-11 06:00\nCLOSE Cerro 2027-01-11 08:26")
  expect state.owed()[2] == 14 * 40
  expect not turns_in(edit state).any(turn => turn.starts_with("Cerro"))
}
