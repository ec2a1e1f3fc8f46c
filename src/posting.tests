import ./console { after_notice, drafted_notice, enter, send }
import ./state { State }

// The turns that PLAN prints. The day is left out if it's Monday the 11th.
fn turns_in(edit state: State) -> List<Text> {
  rows = send(edit state, "PLAN").lines().map(line => line.words().list())
  turns = rows.filter(words => words.get(3) is some(hours) and hours.ends_with(","))
  turns.map(words => words.join(" ").replace("Mon 2027-01-11 ", ""))
}

test "a posted turn stands until its end" {
  (now, count) = each((159, 1), (160, 0))
  expect standing([Turn { sector: 1, start: 100, end: 160 }], now, Set()).size == count
}

test "its own sector's valve takes its place, from an hour before its start until its end" {
  (sector, at, count) = each((1, 39, 1), (1, 40, 0), (1, 159, 0), (1, 160, 1), (0, 100, 1))
  posted = [Turn { sector: 1, start: 100, end: 160 }]
  expect standing(posted, 0, Set.of([Opening { sector, at }])).size == count
}

test "a valve from the week before counts from when it was really opened" {
  (opened, count) = each(("04:59", 3), ("05:00", 2))
  var state = after_notice("""
    FINISH 2027-01-11
    DRAFT 2027-01-04 60000 0 0
    APPROVE 2
    OPEN Alto 2027-01-11 {opened}
    CLOSE Alto 2027-01-11 06:10
    FINISH 2027-01-04
    REOPEN 2027-01-11
    """)

  expect state.standing(state.running_week()).size == count
}

test "turns that go as posted are no change" {
  var state = after_notice("")
  for line in [
    "NOW 2027-01-11 06:00",
    "OPEN Alto 2027-01-11 06:00",
    "CLOSE Alto 2027-01-11 09:00",
    "OPEN Bajo 2027-01-11 09:00",
  ] {
    enter(edit state, line)
    expect send(edit state, "CHANGES") == "OK 0 sectors"
  }
}

test "CHANGES gives the turns that were posted, and then those that are planned" {
  var state = after_notice("SUSPEND Cerro\nLONGEST 80\nCANCEL Bajo 4000 OF 4000 it has a well")
  expect send(edit state, "CHANGES") == """
      Alto:
        was Mon 2027-01-11 06:00-09:00
        now Mon 2027-01-11 06:00-07:40
        now Mon 2027-01-11 08:45-10:25
      Bajo:
        was Mon 2027-01-11 09:00-10:12
      Cerro:
        was Mon 2027-01-11 10:15-12:55
    OK 3 sectors
    """
}

test "a revision names the sectors that differ from the notice, if any do" {
  var state = after_notice("SUSPEND Cerro")
  expect send(edit state, "SUSPEND Bajo") == """
      The remaining turns have been revised.
      Changed from the notice: Bajo, Cerro.
    OK
    """

  expect send(edit state, "READING 60000 0 2027-01-11 06:00") == "OK as of Mon 2027-01-11 06:00"

  enter(edit state, "RESUME Bajo")
  expect send(edit state, "RESUME Cerro") == "  The remaining turns have been revised.\nOK"
}

test "POST posts the turns that aren't yet open, and changes none" {
  var state = after_notice("OPEN Alto 2027-01-11 06:10")
  plan = send(edit state, "PLAN")
  expect send(edit state, "POST") == "OK posted 2 turns"
  expect send(edit state, "PLAN") == plan
  expect send(edit state, "CHANGES") == "OK 0 sectors"
}

// Alto's turn goes as posted, but none of its water arrives.
const dry_turn = "OPEN Alto 2027-01-11 06:00\nCLOSE Alto 2027-01-11 09:00\nDRY 1 40"

test "REPLAN plans afresh, says what has changed, and posts that" {
  var state = after_notice(dry_turn)
  expect send(edit state, "REPLAN") == """
      Alto:
        now Mon 2027-01-11 10:00-13:00
      Bajo:
        was Mon 2027-01-11 09:00-10:12
        now Mon 2027-01-11 13:00-14:12
      Cerro:
        was Mon 2027-01-11 10:15-12:55
        now Mon 2027-01-11 14:15-16:55
    OK posted 3 turns
    """

  expect turns_in(edit state)
    == ["Alto 10:00-13:00, 8000 L", "Bajo 13:00-14:12, 4020 L", "Cerro 14:15-16:55, 6000 L"]

  expect send(edit state, "CHANGES") == "OK 0 sectors"
  expect send(edit state, "REPLAN") == "OK posted 3 turns"
}

test "what's posted is of a running week, and HELP lists its commands" {
  command = each("CHANGES", "POST", "REPLAN")
  var state = drafted_notice()
  expect send(edit state, command).starts_with("ERR state")
  enter(edit state, "APPROVE 1\n{command}\nNOW 2027-01-11 09:00\nFINISH 2027-01-11")
  expect send(edit state, command).starts_with("ERR state")
  expect send(edit state, "HELP").contains("\n  {command} ")
}
