// Records what happened on the hillside. A report is a fact, so one that breaks the plan is still
// accepted, and the remaining turns give way. Each function returns the words for the reply's last
// line.
import ./calendar { LocalTime, Minute, week_minutes }
import ./debts
import ./estimate
import ./matching
import ./network { SectorId }
import ./rejection { Rejection }
import ./reply { Reply }
import ./run { Run }
import ./state { State }
import ./units { Inflow, Liters, RunNumber }
import ./week { Reading, Week }
import ./weeks

const max_runs_per_week = 20_000

pub fn open(edit state: State, edit reply: Reply, sector: SectorId, when: LocalTime) -> Text {
  // **Opening on time.** The valve is saved as it was reported, and with its turn's hours.
  claim if succeeds {
    (old state).phase is :running(week) and any number: RunNumber {
      state.runs.row(number) is some(run)
        and (old state).runs.row(number) is none
        and run.sector == sector
        and calendar.minute_of(week.first_day, when) == run.opened
        and run.valve is :open(due)
        and keeps_posted_hours(old state, week, run, due)
        and keeps_planned_hours(old state, week, run, due)
    }
  }

  var week = state.running_week()
  at = week.minute_in(when)
  if at >= week_minutes {
    fail Rejection(:bad, "that's in the next week, so FINISH this one first")
  }

  if state.runs.count_by(it => it.week, week.first_day) >= max_runs_per_week {
    fail Rejection(:full, "a week can have at most {max_runs_per_week} turns")
  }

  runs = state.runs_during(week.first_day)
  for (number, run) in runs {
    if run.sector != sector { continue }
    closed = run.closed() else fail Rejection(:state, "its valve is already open, in turn {number}")
    if run.opened <= at < closed { fail Rejection(:state, "that's during its turn {number}") }
  }

  warn_of_clashes(edit reply, state, sector, at, runs)
  opened_for = matching.turn_opened_for(state, week, sector, at)
  if opened_for is none { reply.add_line("WARNING: it isn't this sector's turn.") }
  length = opened_for.map(turn => turn.end - turn.start) else 0

  number = state.add_run(Run {
    week: week.first_day,
    sector,
    as_opened: state.network.sectors[sector],
    opened: at,
    valve: :open(min(at + length, week_minutes)),
  })

  was_planned = matching.tick_off_opening(edit week, sector, at)
  weeks.carry_on(edit state, edit reply, week, may_keep_turns: was_planned)

  // This is the claim's run.
  prove (old state).phase is :running(was)
    and state.runs.row(number) is some(run)
    and run.valve is :open(due)
    and keeps_posted_hours(old state, was, run, due)
    and keeps_planned_hours(old state, was, run, due)

  "turn {number}"
}

// Whatever was entered ahead of it, a valve that opened as posted isn't due to close any sooner
// than was posted, unless its sector has already opened for those hours.
spec fn keeps_posted_hours(before: State, week: Week, run: Run, due: Int) -> Bool {
  run.opened >= before.outlook(week).now or every turn in week.posted {
    if turn.sector == run.sector and turn.start == run.opened {
      due >= min(turn.end, week_minutes) or before.has_opened_for(week, turn)
    }
  }
}

// Whichever turns were missed, one that opened as planned is due to close just when that turn ends.
spec fn keeps_planned_hours(before: State, week: Week, run: Run, due: Int) -> Bool {
  run.opened < before.outlook(week).now
    or not week.turns.any(turn => turn.sector == run.sector and turn.start == run.opened)
    or any turn in week.turns {
      turn.sector == run.sector and turn.start == run.opened and due == min(turn.end, week_minutes)
    }
}

fn warn_of_clashes(
  edit reply: Reply,
  state: State,
  sector: SectorId,
  at: Minute,
  runs: [(RunNumber, Run)],
) {
  for (_, run) in runs {
    was_open = run.opened <= at and not (run.closed() is some(closed) and closed <= at)
    if was_open and state.network.clash(sector, run.sector) {
      reply.add_line("WARNING: it can't run together with {run.as_opened.name}, which was open.")
    }
  }
}

pub fn close(edit state: State, edit reply: Reply, sector: SectorId, when: LocalTime) -> Text {
  claim if succeeds {
    any number: RunNumber { debts.closes(old state, state, sector, when, number) }
  }

  var week = state.running_week()
  at = week.minute_in(when)
  own = state.runs_in(week.first_day).filter(((_, run)) => run.sector == sector)
  (number, run) = own.first_where(((_, each)) => each.valve is :open(_))
    else fail Rejection(:state, "its valve isn't open")

  if at <= run.opened {
    fail Rejection(:bad, "its valve was opened on {calendar.text(week.first_day, run.opened)}")
  }

  for (other_number, other) in own + state.next_weeks_runs(week.first_day) {
    if other.sector == sector and run.opened < other.opened_in(week.first_day) < at {
      fail Rejection(:state, "that runs into its turn {other_number}")
    }
  }

  closed = Run { ..run, valve: :closed(at) }
  state.replace_run(number, closed, :delivery(number))
  warn_of_empty_tank(edit reply, state, week, number, run.opened, at)
  was_planned = matching.tick_off_closing(edit week, sector, at)
  weeks.carry_on(edit state, edit reply, week, may_keep_turns: was_planned)
  prove debts.closes(old state, state, sector, when, number)  // This is the claim's run.
  "turn {number} delivered {closed.delivered()} L, owed {state.ledger.owed(sector)} L"
}

// The estimate may be wrong, so the turn counts in full until the operator corrects it.
fn warn_of_empty_tank(
  edit reply: Reply,
  state: State,
  week: Week,
  number: RunNumber,
  opened: Minute,
  closed: Minute,
) {
  runs = state.runs_during(week.first_day).map(((_, run)) => run)
  at = estimate.first_empty(week.reading, state.network.tank, runs, opened, closed) else return
  reply.add_line("WARNING: the tank may have been empty from {calendar.text(week.first_day, at)}.")
  reply.add_line(
    "If so, VOID {number}, report the turn as ending when the water did, and give a READING."
  )
}

// The count replaces any earlier one, so a report can be corrected, or safely sent again. It may
// come weeks late.
pub fn dry_taps(edit state: State, edit reply: Reply, number: RunNumber, households: Int) -> Text {
  claim succeeds
    == ((old state).runs.row(number) is some(run) and 0 <= households <= run.as_opened.households)

  run = state.run(number)
  if not (0 <= households <= run.as_opened.households) {
    fail Rejection(:bad, "the sector had {run.as_opened.households} households in that turn")
  }

  if households != run.dry {
    state.replace_run(number, Run { ..run, dry: households }, :dry_taps(number))
    weeks.revise(edit state, edit reply)
  }

  balance_text(state, run.sector)
}

pub fn void(edit state: State, edit reply: Reply, number: RunNumber) -> Text {
  claim succeeds == ((old state).runs.row(number) is not none)

  run = state.remove_run(number)
  weeks.revise(edit state, edit reply)
  balance_text(state, run.sector)
}

// A reading replaces a later one only with `is_instead`, which is how a mistyped time is corrected.
pub fn reading(
  edit state: State,
  edit reply: Reply,
  level: Liters,
  inflow: Inflow,
  when: LocalTime,
  is_instead: Bool,
) -> Text {
  claim succeeds
    == ((old state).phase is :running(week)
      and calendar.minute_of(week.first_day, when) is some(at)
      and (is_instead or at >= week.reading.at)
      and level <= (old state).network.tank.capacity)

  // The estimate starts again from just what was reported.
  claim if succeeds {
    state.phase is :running(week)
      and calendar.minute_of(week.first_day, when) == week.reading.at
      and week.reading.level == level
      and week.reading.inflow == inflow
      and week.reading.capacity == state.network.tank.capacity
  }

  var week = state.running_week()
  entered = Reading(state.network.tank, week.minute_in(when), level, inflow)
  if entered.at < week.reading.at and not is_instead {
    taken = calendar.text(week.first_day, week.reading.at)
    fail Rejection(:state, "the reading in force is from {taken}, so add INSTEAD to replace it")
  }

  week.reading = entered
  weeks.carry_on(edit state, edit reply, week, may_keep_turns: false)
  clock_text(state)
}

pub fn move_clock(edit state: State, edit reply: Reply, when: LocalTime) -> Text {
  claim succeeds == is_in_running_week(old state, when)

  var week = state.running_week()
  before = state.outlook(week).now
  week.clock = week.minute_in(when)

  // Putting the time back frees hours that the plan had given up.
  was_put_back = state.outlook(week).now < before
  weeks.carry_on(edit state, edit reply, week, may_keep_turns: not was_put_back)
  clock_text(state)
}

spec fn is_in_running_week(state: State, when: LocalTime) -> Bool {
  state.phase is :running(week) and calendar.minute_of(week.first_day, when) is not none
}

fn clock_text(state: State) -> Text {
  week = state.running_week()
  "as of {calendar.text(week.first_day, state.outlook(week).now)}"
}

fn balance_text(state: State, sector: SectorId) -> Text {
  "{state.network.sectors[sector].name} owed {state.ledger.owed(sector)} L"
}
