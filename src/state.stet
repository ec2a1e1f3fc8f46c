// The stored data, and the rules that every change to it has to follow.
import time
import server/saved_state
import server/store
import ./calendar { FirstDay }
import ./estimate
import ./ledger { Cause, Ledger }
import ./network { Network, SectorId }
import ./plan { Outlook, Turn }
import ./planner { Need }
import ./posting { Changes, Opening }
import ./rejection { Rejection }
import ./run { Run }
import ./units { RunNumber }
import ./week { Week }

pub data RunIndexes { week: store.Index<time.Date> }

pub RunIndexes is store.Indexes<RunNumber, Run> {
  fn add_keys(edit self, _number: RunNumber, run: Run) { @week.add(run.week) }
}

pub type Phase = between_weeks | drafted(Week) | running(Week)

pub type State {
  pub network: Network = Network {},
  pub ledger: Ledger = Ledger(),
  pub phase: Phase = :between_weeks,
  pub finished: store.Table<time.Date, Week> = store.Table(),
  pub last_draft: Int = 0,  // Drafts are numbered from 1.
  pub readonly runs: store.Table<RunNumber, Run, store.InMemory, RunIndexes> = store.Table(),
  last_run: RunNumber = 0,
}

pub State is store.Tables

pub const database = saved_state.Database<State>.new()

pub fn State.new() -> State { State {} }

pub State is saved_state.Stored {
  // This runs after every change, and nothing is saved if a rule is broken.
  fn rules(before: State, after: State, edit tx: saved_state.Tx) {
    sectors_are_kept = after.network.sectors.size >= before.network.sectors.size
    tx.guard_rule("a sector is never removed", sectors_are_kept)

    ledger.guard_rules(before.ledger, after.ledger, edit tx)

    deliveries_add_up = after.runs.totals_match(
      before.runs,
      run => run.sector,
      run => run.delivered(),
      after.ledger.accounts,
      before.ledger.accounts,
      account => account.delivered,
    )
    tx.guard_rule(
      "only water that a recorded turn delivered counts as delivered",
      deliveries_add_up,
    )

    tx.guard_rule("the plan keeps the reserve, and keeps clashes apart", after.has_safe_plan())
  }
}

fn State.has_safe_plan(self) -> Bool {
  match @phase {
    :between_weeks => true
    :drafted(week) | :running(week) => plan.is_safe(@network, @outlook(week), week.turns)
  }
}

pub spec fn spares_last_night(state: State) -> Bool {
  tank = state.network.tank
  match state.phase {
    :between_weeks => true
    :drafted(week) | :running(week) => plan.spares_last_night(
      week.turns,
      week.reading.inflow,
      min(week.reading.capacity, tank.capacity) - tank.reserve,
    )
  }
}

pub fn State.running_week(self) -> Week {
  :running(week) = @phase else fail Rejection(:state, "no approved week is running")
  week
}

// What the ledger says that each sector is owed.
pub fn State.owed(self) -> List<Int> {
  List.filled_by(@network.sectors.size, sector => @ledger.owed(sector))
}

pub fn State.outlook(self, week: Week) -> Outlook {
  // This repeats the code, so that what's proved of `outlook_of` and `runs_during` goes on
  // applying to the estimate that plans are checked against.
  claim result
    == estimate.outlook_of(week, @network.tank, @runs_during(week.first_day).map(((_, run)) => run))

  estimate.outlook_of(week, @network.tank, @runs_during(week.first_day).map(((_, run)) => run))
}

// Night hours are counted over this week and the one before it, so that a new sector isn't given
// every night until it has caught up with the old ones.
pub fn State.needs(self, first_day: time.Date) -> List<Need> {
  // The planner is told of every sector, with its households and exactly what it's owed.
  claim result.size == @network.sectors.size
  claim every id, need in result {
    need.sector == id
      and need.households == @network.sectors[id].households
      and need.owed == ledger.balance(@ledger, id)
  }

  var needs = List.filled_by(@network.sectors.size, sector => Need {
    sector,
    households: @network.sectors[sector].households,
    owed: @ledger.owed(sector),
  })

  for (_, run) in @recent_runs(first_day) {
    edit need = needs[run.sector]
    need.night_minutes += run.night_minutes()
    if run.closed_in(first_day) is some(at) { need.note_closing(at) }
    if run.week != first_day { continue }

    if run.delivered() > 0 { need.is_watered = true }
    if run.valve is :open(due) {
      need.under_way = Turn {
        sector: run.sector,
        start: run.opened,
        end: due,
        is_under_way: true,
        dry: run.dry,
      }
    }
  }

  needs
}

// ## Posted turns

// The posted turns that are still to come.
pub fn State.standing(self, week: Week) -> List<Turn> {
  // A posted turn is dropped only if it's over, or a saved run was opened for it.
  claim every turn in week.posted {
    result.has(turn) or turn.end <= @outlook(week).now or @has_opened_for(week, turn)
  }

  posting.standing(week.posted, @outlook(week).now, @openings(week.first_day))
}

pub spec fn State.has_opened_for(self, week: Week, turn: Turn) -> Bool {
  any number: RunNumber {
    @runs.row(number) is some(run)
      and run.sector == turn.sector
      and turn.start - 60
        <= run.opened + 1440 * time.days_between(week.first_day, run.week)
        < turn.end
  }
}

// The last turn of the week before may have been opened for this week's first.
pub fn State.openings(self, first_day: FirstDay) -> Set<Opening> {
  claim every opening in result {
    any number: RunNumber { @opens(number, first_day, opening) }
  }

  var openings = Set<Opening>()
  for weeks in [i8(0), -1] {
    invariant every opening in openings {
      any number: RunNumber { @opens(number, first_day, opening) }
    }

    for (_, run) in @runs_in(calendar.plus_weeks(first_day, weeks)) {
      openings.add(Opening { sector: run.sector, at: run.opened_in(first_day) })
    }
  }

  openings
}

pub spec fn State.opens(self, number: RunNumber, first_day: FirstDay, opening: Opening) -> Bool {
  @runs.row(number) is some(run)
    and run.sector == opening.sector
    and opening.at == run.opened + 1440 * time.days_between(first_day, run.week)
}

pub fn State.changes(self, week: Week) -> Changes { Changes(week, @standing(week)) }

// ## Runs

pub fn State.runs_in(self, first_day: time.Date) -> List<(RunNumber, Run)> {
  // It has each of the week's saved runs once, and nothing else.
  claim every (number, run) in result { @runs.row(number) == run and run.week == first_day }
  claim every number: RunNumber {
    if @runs.row(number) is some(run) and run.week == first_day { result.has((number, run)) }
  }

  claim every i in 0..result.size, j in 0..i { result[j].0 < result[i].0 }

  @runs.all_with_key(it => it.week, first_day).to_list()
}

// A week's runs, and those of the last week before it, even if there's a gap between them.
pub fn State.recent_runs(self, first_day: time.Date) -> List<(RunNumber, Run)> {
  var runs = @runs_in(first_day)
  for earlier in @finished.all().before(first_day).reversed().limit(1).keys() {
    runs.append(@runs_in(earlier))
  }

  runs
}

// A week that was reopened may already have one after it.
pub fn State.next_weeks_runs(self, first_day: FirstDay) -> List<(RunNumber, Run)> {
  @runs_in(calendar.plus_weeks(first_day, 1))
}

// Everything that was open during a week: its own runs, and any that the week before closed late.
pub fn State.runs_during(self, first_day: FirstDay) -> List<(RunNumber, Run)> {
  // No run that drew on this week's tank is left out.
  claim every number: RunNumber {
    if @runs.row(number) is some(run) and run.week == first_day { result.has((number, run)) }
  }

  claim every number: RunNumber {
    if @runs.row(number) is some(run)
        and run.week == calendar.plus_weeks(first_day, -1)
        and run.overrun(first_day) is some(overrun) {
      result.has((number, overrun))
    }
  }

  // And none is made up.
  claim every (number, run) in result {
    @runs.row(number) is some(saved)
      and if saved.week == first_day {
        saved == run
      } else {
        saved.week == calendar.plus_weeks(first_day, -1) and saved.overrun(first_day) == run
      }
  }

  // Nor is any counted twice.
  claim every i in 0..result.size, j in 0..i { result[j].0 != result[i].0 }

  var runs = @runs_in(first_day)
  earlier = @runs_in(calendar.plus_weeks(first_day, -1))
  for done, (number, run) in earlier {
    invariant every i in 0..runs.size, j in done..earlier.size { runs[i].0 != earlier[j].0 }

    if run.overrun(first_day) is some(overrun) { runs.push((number, overrun)) }
  }

  runs
}

pub fn State.run(self, number: RunNumber) -> Run {
  @runs.get(number) else fail Rejection(:missing, "there's no turn {number}")
}

pub fn State.add_run(edit self, take run: Run) -> RunNumber {
  @last_run += 1
  @runs.insert(@last_run, run)
  @last_run
}

// Posts the difference that this makes to the ledger.
pub fn State.replace_run(edit self, number: RunNumber, take run: Run, take cause: Cause) {
  change = @run(number).delivered() - run.delivered()
  if change != 0 { @ledger.post(run.sector, cause, change) }
  @runs.put(number, run)
}

// Whatever the run was thought to have delivered is owed again. Its number is never reused.
pub fn State.remove_run(edit self, number: RunNumber) -> Run {
  run = @run(number)
  if run.delivered() > 0 { @ledger.post(run.sector, :voided(number), run.delivered()) }
  @runs.remove(number)
  run
}
