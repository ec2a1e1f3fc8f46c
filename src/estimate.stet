// Estimates the tank's level, from the last reading and the runs that have been reported.
import ./calendar { last_minute, Minute }
import ./network { Network, Tank }
import ./plan { Outlook, Turn }
import ./run { Run }
import ./units { Liters }
import ./week { Reading, Week }

spec fn last_report(run: Run) -> Int {
  if run.valve is :closed(at) { at } else { run.opened }
}

spec fn was_open(run: Run, minute: Int) -> Bool {
  run.opened <= minute and not (run.valve is :closed(at) and at <= minute)
}

// The liters that the reported valves took from the tank in a minute.
pub spec fn drawn(runs: [Run], minute: Int) -> Int {
  runs.sum(run => if was_open(run, minute) { run.as_opened.flow } else { 0 })
}

// The level as a minute begins, in a tank that overflows at `capacity` and can run dry.
pub spec fn level_at(reading: Reading, capacity: Int, runs: [Run], minute: Int) -> Int {
  decreases minute - reading.at

  if minute <= reading.at { return min(reading.level, capacity) }
  before = level_at(reading, capacity, runs, minute - 1)
  min(max(before + reading.inflow - drawn(runs, minute - 1), 0), capacity)
}

// The time is the latest that's been reported. The level is worked out from the last reading and
// the reported runs, so a planned turn that wasn't reported hasn't drawn anything.
pub fn outlook_of(week: Week, tank: Tank, runs: [Run]) -> Outlook {
  // **The time.** No report is later, and one of them gave it.
  claim result.now >= week.reading.at and result.now >= week.clock
  claim every run in runs { result.now >= last_report(run) }
  claim result.now == week.reading.at
    or result.now == week.clock
    or any run in runs { result.now == last_report(run) }

  // **The estimate.** It's the reading, plus the inflow since, less each minute of each open valve
  // and whatever overflowed.
  claim result.capacity == min(week.reading.capacity, tank.capacity)
  claim result.inflow == week.reading.inflow
  claim result.level == level_at(week.reading, result.capacity, runs, result.now)

  var now = max(week.reading.at, week.clock)
  for run in runs { now = max(now, run.closed() else run.opened) }

  // If the tank has changed size since the reading, nobody has said when, so assume the worst.
  // The plan has to do the same, or it would count on water that later estimates leave out.
  capacity = min(week.reading.capacity, tank.capacity)
  level = levels_until(week.reading, capacity, runs, now)[now]
  Outlook { now, level, inflow: week.reading.inflow, capacity }
}

// The estimated level as each minute begins, up to `until`. It means nothing before the reading.
fn levels_until(reading: Reading, capacity: Liters, runs: [Run], until: Minute) -> List<Liters> {
  claim result.size == until + 1
  claim every minute in 0..=until { result[minute] == level_at(reading, capacity, runs, minute) }

  var draws = List.filled(until, 0)
  for done, run in runs {
    invariant every minute in 0..until { draws[minute] == drawn(runs[..done], minute) }

    for minute in run.opened..min(run.closed() else until, until) {
      draws[minute] += run.as_opened.flow
    }
  }

  var levels = List<Liters>.filled(until + 1, min(reading.level, capacity))
  for minute in reading.at..until {
    // Unlike a plan, real valves can run the tank dry.
    levels[minute + 1] = (levels[minute] + reading.inflow - draws[minute]).clamp(0, capacity)
  }

  levels
}

// **The real tank.** `real` has its level as each minute begins. Suppose that the gauge wasn't read
// too high, that no less flows in than was expected, that the tank holds at least the smaller of
// its two sizes, and that no more is drawn than the reports and then the plan say. Then a plan that
// passes the check never takes it below the reserve.
pub proof fn real_tank_keeps_reserve(
  week: Week,
  network: Network,
  runs: [Run],
  outlook: Outlook,
  turns: [Turn],
  real: [Size],
) {
  spec reading = week.reading
  spec capacity = min(reading.capacity, network.tank.capacity)

  require outlook == outlook_of(week, network.tank, runs), plan.is_safe(network, outlook, turns)
  require real.size > last_minute, real[reading.at] >= min(reading.level, capacity)
  require every minute in reading.at..outlook.now {
    real[minute + 1] >= min(real[minute] + reading.inflow - drawn(runs, minute), capacity)
  }

  require every minute in outlook.now..last_minute {
    real[minute + 1]
      >= min(real[minute] + reading.inflow - plan.drawn(network, turns, minute), capacity)
  }

  claim real[outlook.now] >= outlook.level
  claim every turn in turns, minute in max(turn.start, outlook.now)..turn.end {
    real[minute + 1] >= network.tank.reserve
  }

  prove every minute in reading.at..=outlook.now {
    real[minute] >= level_at(reading, capacity, runs, minute)
  }

  prove every minute in outlook.now..=last_minute {
    real[minute] >= plan.level_at(network, outlook, turns, minute)
  }
}

// ## An empty tank

// Nothing is known from before the reading. An estimate that reaches 0 L just as the valve closes
// had water for the whole turn, but a gauge that shows 0 L then may have done so for some time.
spec fn seems_empty(reading: Reading, capacity: Int, runs: [Run], closed: Int, at: Int) -> Bool {
  (reading.at <= at < closed and level_at(reading, capacity, runs, at) == 0)
    or (reading.at == at and at == closed and reading.level == 0)
}

// Returns the first time in a turn at which the tank may have been empty.
pub fn first_empty(
  reading: Reading,
  tank: Tank,
  runs: [Run],
  opened: Minute,
  closed: Minute,
) -> Minute? {
  require opened < closed

  // **An empty tank.** No such time is missed, and none is made up.
  spec size = min(reading.capacity, tank.capacity)
  claim if result is some(at) {
    opened <= at and seems_empty(reading, size, runs, closed, at)
  }

  claim every at in opened..=closed {
    if seems_empty(reading, size, runs, closed, at) { result is some(first) and first <= at }
  }

  levels = levels_until(reading, min(reading.capacity, tank.capacity), runs, closed)
  for minute in max(opened, reading.at)..closed {
    if levels[minute] == 0 { return minute }
  }

  if reading.at == closed and reading.level == 0 { closed } else { none }
}
