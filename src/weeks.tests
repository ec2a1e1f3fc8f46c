import time
import ./calendar
import ./console { enter, send, state_after, turns_in, typed_time }
import ./hillsides {
  alto_only_week, alto_turn, one_valve_hillside, one_valve_week, two_valve_hillside, two_valve_week,
}

test "a draft allows for pipe filling and for clashes, and promises nothing yet" {
  var state = two_valve_hillside()
  expect send(edit state, "DRAFT 2027-01-11 40000 0 200") == """
      Water turns for the week of 2027-01-11: 200 L per household.
      sector  carried in  share  owed  planned  left over
      alto             0   8000  8000     8000          0
      bajo             0   4000  4000     4020        -20
      loma             0   2000  2000     2000          0
      alto:
        Mon 2027-01-11 06:00-09:00, 8000 L
      bajo:
        Mon 2027-01-11 09:00-10:12, 4020 L
      loma:
        Mon 2027-01-11 06:00-07:30, 2000 L
    OK draft 1
    """

  expect state.owed() == [0, 0, 0]
}

test "with no share named, a draft divides what the tank can spare" {
  var state = two_valve_hillside()
  reply = send(edit state, "DRAFT 2027-01-11 20550 0")

  // That's 15,550 L above the reserve, less 1,550 L to fill the pipes, for 70 households.
  expect reply.contains(": 199 L per household")
  expect send(edit state, "NOTICE") == reply
}

test "a sector that gets no turn is told why" {
  var state = two_valve_hillside()
  enter(edit state, "SUSPEND loma")
  reply = send(edit state, "DRAFT 2027-01-11 5000 0 10")
  expect reply.contains("alto:\n    no turn fits, so its 400 L carry forward")
  expect reply.contains("loma:\n    suspended, so its 100 L carry forward")
}

test "a draft is dropped when the network changes" {
  var state = two_valve_hillside()
  enter(edit state, "DRAFT 2027-01-11 40000 0")
  expect send(edit state, "CLASH alto loma")
    == "  Draft 1 is out of date, and has been dropped.\nOK"
  expect send(edit state, "NOTICE").ends_with("OK between weeks")
}

test "a clash that's entered again, either way round, leaves the draft alone" {
  var state = two_valve_hillside()
  enter(edit state, "DRAFT 2027-01-11 40000 0")
  expect send(edit state, each("CLASH alto bajo", "CLASH bajo alto")) == "OK"
  enter(edit state, "APPROVE 1")
}

test "a draft needs a real date, and a level that the tank can hold" {
  var state = two_valve_hillside()
  for line in ["DRAFT 2027-02-30 1 1", "DRAFT 9999-12-31 1 1", "DRAFT 2027-01-11 60001 1"] {
    expect send(edit state, line).starts_with("ERR bad")
  }
}

test "only the draft that was last shown can be approved, and only once" {
  var state = two_valve_hillside()
  enter(edit state, "DRAFT 2027-01-11 40000 0 100\nDRAFT 2027-01-11 40000 0 200")
  expect send(edit state, "APPROVE 1") == "ERR stale the draft is now number 2, which NOTICE shows"
  expect send(edit state, "APPROVE 2") == "OK week of 2027-01-11"
  expect send(edit state, "APPROVE 2").starts_with("ERR state")
  expect state.owed() == [8000, 4000, 2000]
  expect send(edit state, "PLAN") == """
      As of Mon 2027-01-11 06:00: about 40000 L in the tank, gaining 0 L/min.
      alto  Mon 2027-01-11 06:00-09:00, 8000 L
      loma  Mon 2027-01-11 06:00-07:30, 2000 L
      bajo  Mon 2027-01-11 09:00-10:12, 4020 L
    OK 3 turns
    """
}

test "a new clash or a higher reserve revises an approved plan" {
  var state = two_valve_week()
  expect send(edit state, "CLASH loma alto")
    == "  The remaining turns have been revised.\n  Changed from the notice: loma.\nOK"
  expect send(edit state, "PLAN").contains("loma  Mon 2027-01-11 09:00-10:30")
  enter(edit state, "TANK 60000 40000")
  expect send(edit state, "PLAN").ends_with("OK 0 turns")
}

test "what isn't delivered or canceled is in the next week's notice" {
  var state = two_valve_week()
  expect send(edit state, "CANCEL alto 7999 OF 8000 sent by truck").ends_with("OK owed 1 L")
  expect send(edit state, "FINISH 2027-01-11") == """
      Liters carried into the next week:
      alto     1
      bajo  4000
      loma  2000
    OK between weeks
    """

  expect send(edit state, "DRAFT 2027-01-18 40000 0 10").contains("alto             1    400   401")
  enter(edit state, "APPROVE 2")
  expect send(edit state, "LEDGER alto") == """
      entry  change  owed  cause
          1    8000  8000  share for the week of 2027-01-11
          2   -7999     1  canceled: sent by truck
          3     400   401  share for the week of 2027-01-18
    OK owed 401 L
    """
}

test "no day gets two shares" {
  var state = two_valve_week()
  expect send(edit state, "DRAFT 2027-01-18 1 1").starts_with("ERR state")
  expect send(edit state, "FINISH 2027-01-18").starts_with("ERR stale")
  enter(edit state, "FINISH 2027-01-11")
  for day in ["05", "11", "17"] {
    expect send(edit state, "DRAFT 2027-01-{day} 1 1")
      == "ERR state that overlaps the week of 2027-01-11"
  }

  enter(edit state, "DRAFT 2027-01-04 1 1")
}

test "a week that was finished by mistake can be reopened" {
  var state = two_valve_week()
  before = send(edit state, "NOTICE")
  enter(edit state, "FINISH 2027-01-11\nDRAFT 2027-01-18 1 1\nREOPEN 2027-01-11")
  expect send(edit state, "NOTICE") == before
}

test "a long ledger is read a page at a time" {
  var state = two_valve_week()
  enter(edit state, "FINISH 2027-01-11")
  for count in 0..150 { enter(edit state, "CANCEL bajo 1 of {4000 - count} test") }

  first_entry = send(edit state, "LEDGER bajo").lines()[1].words().first()
  expect first_entry == "52"
  expect send(edit state, "LEDGER bajo 51").lines().size == 53
}

test "CANCEL needs what's owed now and a reason, and LEDGER stops at any entry" {
  var state = one_valve_week()
  expect send(edit state, "CANCEL Alto 500 OF 7999 truck")
    == "ERR stale the sector is owed 8000 L, and not 7999 L"
  expect send(edit state, "CANCEL Alto 500 OF 8000")
    == "ERR usage CANCEL sector liters OF owed reason"

  expect send(edit state, "LEDGER Alto 0") == "  entry  change  owed  cause\nOK owed 8000 L"
  expect send(edit state, "LEDGER Alto 7") == """
      entry  change  owed  cause
          1    8000  8000  share for the week of 2027-01-11
    OK owed 8000 L
    """
}

test "between weeks there's no plan and no draft, and only a finished week can be reopened" {
  var state = one_valve_week("FINISH 2027-01-11")
  expect send(edit state, each("PLAN", "TURNS")) == "ERR state no approved week is running"
  expect send(edit state, "REOPEN 2027-01-12")
    == "ERR missing no finished week starts on 2027-01-12"
  expect send(edit state, "APPROVE 1") == "ERR stale there's no draft, so DRAFT the week"
}

test "a sector that's added midweek has no share yet, so any water puts it ahead" {
  var state = one_valve_week("SECTOR Nuevo 10 30 5")
  notice = send(edit state, "NOTICE")
  expect notice.contains("Nuevo            0      0     0        0          0\n")
  expect not notice.contains("Nuevo:")

  reply = send(edit state, "OPEN Nuevo 2027-01-11 13:00")
  expect reply.contains("WARNING: it isn't this sector's turn.")
  expect reply.contains("Close Nuevo now.")
  expect send(edit state, "CLOSE Nuevo 2027-01-11 13:25")
    .ends_with("OK turn 1 delivered 600 L, owed -600 L")

  enter(edit state, "FINISH 2027-01-11")
  draft = send(edit state, "DRAFT 2027-01-18 60000 0 100")
  expect draft.contains("Nuevo         -600   1000    400      420        -20\n")
  expect draft.ends_with("Nuevo:\n    Mon 2027-01-18 16:15-16:34, 420 L\nOK draft 2")
}

test "a draft ignores the last week's reading, even one that's later than its own start" {
  var state = one_valve_week("""
    {alto_turn}
    READING 6000 0 2027-01-18 06:05
    FINISH 2027-01-11
    DRAFT 2027-01-18 60000 0 100
    """)

  expect send(edit state, "PLAN") == """
      As of Mon 2027-01-18 06:00: about 60000 L in the tank, gaining 0 L/min.
      Bajo   Mon 2027-01-18 06:00-07:45, 6000 L
      Cerro  Mon 2027-01-18 07:45-11:40, 9000 L
      Alto   Mon 2027-01-18 11:45-13:25, 4000 L
    OK 3 turns
    """
}

// Approves a week, reports each turn on time, and finishes it. Only one valve may be open at once.
fn live_through(edit state: State, day: Str, terms: Str) -> List<plan.Turn> {
  enter(edit state, "DRAFT {day} {terms}")
  enter(edit state, "APPROVE {state.last_draft}")
  week = state.running_week()
  for turn in week.turns {
    name = state.network.sectors[turn.sector].name
    enter(edit state, "OPEN {name} {typed_time(week.first_day, turn.start)}")
    enter(edit state, "CLOSE {name} {typed_time(week.first_day, turn.end)}")
  }

  enter(edit state, "FINISH {day}")
  week.turns
}

test "the sector that always picks last doesn't get the night every week" {
  // Four turns fill Monday. Rounding leaves e a few liters ahead, so it never ties with the others.
  var state = state_after("TANK 100000 5000")
  for name in "abcd".chars { enter(edit state, "SECTOR {name} 40 50 20") }

  enter(edit state, "SECTOR e 41 50 20")
  var nights = [0; 5]
  for day in ["2027-01-04", "2027-01-11", "2027-01-18", "2027-01-25"] {
    for turn in live_through(edit state, day, "100000 0 265") {
      nights[turn.sector] += calendar.night_minutes(turn.start, turn.end)
    }
  }

  expect nights.all(own => nights.all(other => own <= other + 240))
}

test "suspending a retired sector gives it no share, and retiring a suspended one gives it no turn" {
  var state = two_valve_week()
  enter(edit state, "FINISH 2027-01-11")
  enter(edit state, each("RETIRE loma\nSUSPEND loma", "SUSPEND loma\nRETIRE loma"))
  reply = send(edit state, "DRAFT 2027-01-18 40000 0 100")
  expect reply.contains("loma:\n    suspended, so its 2000 L carry forward")
  expect send(edit state, "RESUME loma").contains("both suspended and retired, and is now neither")
}

test "a draft leaves out dormant and retired sectors, and outlasts an order that changes nothing" {
  var state = one_valve_hillside("SUSPEND Alto\nRETIRE Alto\nRETIRE Bajo")
  expect send(edit state, "SECTORS").ends_with("""
      Alto            40     50    20  dormant
      Bajo            20     60     5  retired
      Cerro           30     40    10  active
    OK
    """)

  enter(edit state, "DRAFT 2027-01-11 60000 0 200")
  expect turns_in(edit state) == ["Cerro 06:00-08:40, 6000 L"]
  expect send(edit state, "TURNS 2027-01-11").ends_with("OK 0 turns")
  expect send(edit state, "SUSPEND Alto") == "OK"
  enter(edit state, "APPROVE 1")
}

type Order = suspend | retire | resume

test "only RESUME gives a sector back its shares or its turns" (orders: [Order; 4]) {
  var state = two_valve_week(), has_shares = true, has_turns = true
  enter(edit state, "FINISH 2027-01-11")
  for order in orders {
    enter(edit state, "{order.name} loma\nDRAFT 2027-01-18 40000 0 100")
    has_shares = order is :resume or (has_shares and order is not :retire)
    has_turns = order is :resume or (has_turns and order is not :suspend)

    :drafted(week) = state.phase else panic("it has just been drafted")
    expect (week.grants[2].added > 0) == has_shares
    expect week.turns.any(turn => turn.sector == 2) == has_turns
  }
}

// ## The week's last night

test "water that the tank can hold overnight waits for the next week, and stays owed" {
  (terms, share, left_over) = each(("5000 1 225", 225, 450), ("5000 1", 213, -30))
  var state = alto_only_week(terms)
  notice = send(edit state, "NOTICE")
  expect notice.contains(": {share} L per household")
  expect notice.ends_with(
    " {left_over}\n  Alto:\n    Sun 2027-01-17 18:00-21:11, 8550 L\nOK approved"
  )

  enter(edit state, "OPEN Alto 2027-01-17 18:00\nCLOSE Alto 2027-01-17 21:11\nFINISH 2027-01-11")
  expect state.owed() == [left_over]
}

test "a revised plan uses the last night only if the tank can't hold its inflow" {
  (inflow, turn) = each((114, "21:00-22:00, 2000 L"), (115, "21:00-22:40, 4000 L, night"))
  var state = alto_only_week("5000 0 100")
  enter(edit state, "READING 5000 {inflow} 2027-01-17 21:00")
  expect send(edit state, "PLAN").ends_with("Alto  Sun 2027-01-17 {turn}\nOK 1 turn")
}

test "a valve that's opened late finishes its turn in the last night" {
  var state = alto_only_week("5000 0 100")
  enter(edit state, "READING 5000 114 2027-01-17 20:15")
  expect send(edit state, "PLAN").contains("Sun 2027-01-17 20:15-21:55")
  expect send(edit state, "OPEN Alto 2027-01-17 20:25")
    .contains("Close Alto on Sun 2027-01-17 22:05.")
  expect send(edit state, "CLOSE Alto 2027-01-17 22:05") == "OK turn 1 delivered 4000 L, owed 0 L"
}

test "a plan that an earlier version saved gives up the last night at the next report" {
  var state = alto_only_week("5000 1 225")
  turns: List<plan.Turn> = [plan.Turn { sector: 0, start: 9_810, end: 10_010 }]
  state.phase = :running(Week { ..state.running_week(), turns })
  expect send(edit state, "PLAN").contains("Mon 2027-01-18 01:30-04:50")

  expect send(edit state, "NOW 2027-01-12 06:00").contains("revised")
  expect send(edit state, "PLAN").contains("Sun 2027-01-17 18:00-21:11")
}

test "on README's hillside, nobody gets the last night in twelve weeks" {
  var state = state_after("""
    TANK 60000 5000
    VALVES 2
    SECTOR Alto 40 50 20
    SECTOR Peñas 20 60 5
    CLASH Alto Peñas
    """)

  for weeks in 0..12 {
    day = calendar.plus_weeks(time.Date { year: 2027, month: 1, day: 11 }, i8(weeks))
    turns = live_through(edit state, "{day}", "25000 10")
    expect turns.size > 2 and turns.all(turn => turn.end <= 6 * 1440 + 16 * 60)
  }
}

// ## Posted turns

test "the approved turns stay posted through a revision, and a finished week keeps them" {
  var state = two_valve_week()
  approved = state.running_week().turns
  enter(edit state, "OPEN alto 2027-01-11 06:40\nCLOSE alto 2027-01-11 09:40")
  expect state.running_week().posted == approved
  enter(edit state, "FINISH 2027-01-11\nREOPEN 2027-01-11")
  expect state.running_week().posted == approved
}

// ## Suspended sectors

// No turn has run, so Alto is owed 8,000 L, Bajo 4,000 L and Cerro 6,000 L.
fn after_unpaid_week() -> State {
  var state = one_valve_hillside("SUSPEND Alto")
  enter(edit state, "DRAFT 2027-01-11 60000 0 200\nAPPROVE 1\nFINISH 2027-01-11")
  expect state.owed() == [8_000, 4_000, 6_000]
  state
}

test "what a suspended sector is owed comes off the level, but not off the reserve or the inflow" {
  (script, terms, share) = each(
    ("", "32000 0", 100),
    ("", "23000 0", 0),
    ("", "5000 2", 102),
    ("", "9000 2", 102),
    ("", "13000 2", 102),
    ("", "32000 0 188", 188),
    ("RETIRE Alto", "32000 0", 317),
  )

  var state = after_unpaid_week()
  enter(edit state, script)
  expect send(edit state, "DRAFT 2027-01-18 {terms}").contains(": {share} L per household")
}

test "turns may still use the water that a suspended sector is owed" {
  var state = after_unpaid_week()
  enter(edit state, "DRAFT 2027-01-18 {each(23_000, 15_720)} 0")
  plan = send(edit state, "PLAN")
  expect plan.contains(", 4020 L\n") and plan.contains(", 6000 L\n")
}

test "after six weeks' suspension the tank has the sector's water, and nobody goes without" {
  var state = one_valve_hillside("SUSPEND Alto"), level = 5_000
  first_day = time.Date { year: 2027, month: 1, day: 11 }
  for weeks in i8(0)..6 {
    day = calendar.plus_weeks(first_day, weeks)
    _ = live_through(edit state, "{day}", "{level} 2")
    enter(edit state, "REOPEN {day}\nNOW {calendar.plus_weeks(first_day, weeks + 1)} 06:00")
    expect 205 <= state.running_week().share <= 220
    level = state.outlook(state.running_week()).level
    enter(edit state, "FINISH {day}")
  }

  enter(edit state, "RESUME Alto\nDRAFT 2027-02-22 {level} 2")
  :drafted(week) = state.phase else panic("it has just been drafted")
  expect week.share >= 130
  for sector in 0..3 { expect week.turns.any(turn => turn.sector == sector) }
}
