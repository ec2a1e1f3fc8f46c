// One week of turns.
import bytes { Bytes }
import ./calendar { FirstDay, last_minute, LocalTime, Minute }
import ./network { Network, SectorId, Tank }
import ./plan { Outlook, Turn }
import ./planner { Need }
import ./rejection { Rejection }
import ./run { Run }
import ./units { Inflow, Liters, Share }

// What a sector was owed from earlier weeks, and what this week added.
pub data Grant { carried: Int = 0, added: Int = 0 }

pub fn Grant.total(self) -> Int { @carried + @added }

// The level on the tank's gauge, and the inflow that was expected from then on.
pub data Reading {
  at: Minute,
  level: Liters,
  inflow: Inflow,
  capacity: Liters,  // The smallest that the tank has been since this was entered.
}

pub fn Reading.new(tank: Tank, at: Minute, level: Liters, inflow: Inflow) -> Reading {
  if level > tank.capacity {
    fail Rejection(:bad, "the tank holds only {tank.capacity} L, which TANK can change")
  }

  Reading { at, level, inflow, capacity: tank.capacity }
}

pub data Week {
  first_day: FirstDay,
  share: Share,
  grants: List<Grant>,  // One for each sector that existed when the week was drafted.
  reading: Reading,
  clock: Minute = 0,   // The time that the operator last gave with NOW.
  turns: List<Turn>,   // The plan, in the order of the turns' starts.
  posted: List<Turn>,  // What the neighbors have been told, in the same order.
}

pub Week is Bytes {
  version = 2

  fn upgrade(take old: WeekV1) -> Week {
    WeekV1 { first_day, share, grants, reading, clock, turns } = take old
    Week { first_day, share, grants, reading, clock, turns, posted: yet_to_open(turns) }
  }
}

// A week as it was saved before turns were posted.
data WeekV1 {
  first_day: FirstDay,
  share: Share,
  grants: List<Grant>,
  reading: Reading,
  clock: Minute = 0,
  turns: List<Turn>,
}

pub WeekV1 is Bytes

pub fn Week.minute_in(self, when: LocalTime) -> Minute {
  calendar.minute_of(@first_day, when)
    else fail Rejection(:bad, "that isn't in the week from {calendar.text(@first_day, 0)}")
}

fn yet_to_open(turns: [Turn]) -> List<Turn> { turns.filter(turn => not turn.is_under_way) }

pub fn Week.post(edit self) { @posted = yet_to_open(@turns) }

// Plans `moved` in place of `turn`, and posts it in place of whatever its sector had posted in the
// old hours. If that's nothing, the sector's lost turns are withdrawn instead, and returned. The
// new hours may be those of a turn that it lost, which then stays posted.
pub fn Week.move_turn(edit self, turn: Turn, moved: Turn, standing: [Turn]) -> List<Turn> {
  claim (old self).becomes(self, turn, moved, standing)
  claim every other: Turn {
    result.has(other) == (other != moved and (old self).withdraws(other, turn, standing))
  }

  was_posted = @posted.any(other => other.shares_hours(turn))
  lost = standing.filter(other => {
    other.sector == turn.sector and not @turns.any(planned => planned.shares_hours(other))
  })

  withdrawn = lost.filter(other => not was_posted and other != moved)

  @turns.retain(other => other != turn)
  @turns.push(moved)
  @turns.sort_by(other => (other.start, other.sector))

  @posted.retain(other => not other.shares_hours(turn) and not withdrawn.has(other))
  @posted.push_unique(moved)
  @posted.sort_by(other => (other.start, other.sector))
  withdrawn
}

// No other planned turn comes or goes, and no other posted one, unless it's that sector's and
// either overlaps the old hours or is withdrawn.
pub spec fn Week.becomes(self, after: Week, turn: Turn, moved: Turn, standing: [Turn]) -> Bool {
  every other: Turn {
    is_gone = coincide(other, turn) or @withdraws(other, turn, standing)
    after.turns.has(other) == (other == moved or (@turns.has(other) and other != turn))
      and after.posted.has(other) == (other == moved or (@posted.has(other) and not is_gone))
  }
}

spec fn Week.withdraws(self, other: Turn, turn: Turn, standing: [Turn]) -> Bool {
  standing.has(other)
    and other.sector == turn.sector
    and (every posted in @posted { not coincide(posted, turn) })
    and (every planned in @turns { not coincide(planned, other) })
}

spec fn coincide(a: Turn, b: Turn) -> Bool {
  a.sector == b.sector and a.start < b.end and b.start < a.end
}

// A draft's shares aren't in the ledger yet, so this adds them to the needs that it carries in.
pub fn Week.with_shares(self, carried: [Need]) -> List<Need> {
  carried.map(need => Need { ..need, owed: @grants[need.sector].total() })
}

spec fn last_report(run: Run) -> Int {
  if run.valve is :closed(at) { at } else { run.opened }
}

spec fn was_open(run: Run, minute: Int) -> Bool {
  run.opened <= minute and not (run.valve is :closed(at) and at <= minute)
}

// The liters that the reported valves took from the tank in a minute.
pub spec fn drawn(runs: [Run], minute: Int) -> Int {
  runs.sum(run => if was_open(run, minute) { run.as_opened.flow } else { 0 })
}

// The level as a minute begins, in a tank that overflows at `capacity` and can run dry.
pub spec fn level_at(reading: Reading, capacity: Int, runs: [Run], minute: Int) -> Int {
  decreases minute - reading.at

  if minute <= reading.at { return min(reading.level, capacity) }
  before = level_at(reading, capacity, runs, minute - 1)
  min(max(before + reading.inflow - drawn(runs, minute - 1), 0), capacity)
}

// The time is the latest that's been reported. The level is worked out from the last reading and
// the reported runs, so a planned turn that wasn't reported hasn't drawn anything.
pub fn Week.outlook(self, tank: Tank, runs: [Run]) -> Outlook {
  // **The time.** No report is later, and one of them gave it.
  claim result.now >= @reading.at and result.now >= @clock
  claim every run in runs { result.now >= last_report(run) }
  claim result.now == @reading.at
    or result.now == @clock
    or any run in runs { result.now == last_report(run) }

  // **The estimate.** It's the reading, plus the inflow since, less each minute of each open valve
  // and whatever overflowed.
  claim result.capacity == min(@reading.capacity, tank.capacity)
  claim result.inflow == @reading.inflow
  claim result.level == level_at(@reading, result.capacity, runs, result.now)

  var now = max(@reading.at, @clock)
  for run in runs { now = max(now, run.closed() else run.opened) }

  // If the tank has changed size since the reading, nobody has said when, so assume the worst.
  // The plan has to do the same, or it would count on water that later estimates leave out.
  capacity = min(@reading.capacity, tank.capacity)
  level = @reading.levels(capacity, runs, now)[now]
  Outlook { now, level, inflow: @reading.inflow, capacity }
}

// The estimated level as each minute begins, up to `until`. It means nothing before the reading.
fn Reading.levels(self, capacity: Liters, runs: [Run], until: Minute) -> List<Liters> {
  claim result.size == until + 1
  claim every minute in 0..=until { result[minute] == level_at(self, capacity, runs, minute) }

  var draws = List.filled(until, 0)
  for done, run in runs {
    invariant every minute in 0..until { draws[minute] == drawn(runs[..done], minute) }

    for minute in run.opened..min(run.closed() else until, until) {
      draws[minute] += run.as_opened.flow
    }
  }

  var levels = List<Liters>.filled(until + 1, min(@level, capacity))
  for minute in @at..until {
    // Unlike a plan, real valves can run the tank dry.
    levels[minute + 1] = (levels[minute] + @inflow - draws[minute]).clamp(0, capacity)
  }

  levels
}

// Nothing is known from before the reading. An estimate that reaches 0 L just as the valve closes
// had water for the whole turn, but a gauge that shows 0 L then may have done so for some time.
spec fn seems_empty(reading: Reading, capacity: Int, runs: [Run], closed: Int, at: Int) -> Bool {
  (reading.at <= at < closed and level_at(reading, capacity, runs, at) == 0)
    or (reading.at == at and at == closed and reading.level == 0)
}

// Returns the first time in a turn at which the tank may have been empty.
pub fn Week.first_empty(self, tank: Tank, runs: [Run], opened: Minute, closed: Minute) -> Minute? {
  require opened < closed

  // **An empty tank.** No such time is missed, and none is made up.
  spec size = min(@reading.capacity, tank.capacity)
  claim if result is some(at) {
    opened <= at and seems_empty(@reading, size, runs, closed, at)
  }

  claim every at in opened..=closed {
    if seems_empty(@reading, size, runs, closed, at) { result is some(first) and first <= at }
  }

  levels = @reading.levels(min(@reading.capacity, tank.capacity), runs, closed)
  for minute in max(opened, @reading.at)..closed {
    if levels[minute] == 0 { return minute }
  }

  if @reading.at == closed and @reading.level == 0 { closed } else { none }
}

// **The real tank.** `real` has its level as each minute begins. Suppose that the gauge wasn't read
// too high, that no less flows in than was expected, that the tank holds at least the smaller of
// its two sizes, and that no more is drawn than the reports and then the plan say. Then a plan that
// passes the check never takes it below the reserve.
pub proof fn real_tank_keeps_reserve(
  week: Week,
  network: Network,
  runs: [Run],
  outlook: Outlook,
  turns: [Turn],
  real: [Size],
) {
  spec reading = week.reading
  spec capacity = min(reading.capacity, network.tank.capacity)

  require outlook == week.outlook(network.tank, runs), plan.is_safe(network, outlook, turns)
  require real.size > last_minute, real[reading.at] >= min(reading.level, capacity)
  require every minute in reading.at..outlook.now {
    real[minute + 1] >= min(real[minute] + reading.inflow - drawn(runs, minute), capacity)
  }

  require every minute in outlook.now..last_minute {
    real[minute + 1]
      >= min(real[minute] + reading.inflow - plan.drawn(network, turns, minute), capacity)
  }

  claim real[outlook.now] >= outlook.level
  claim every turn in turns, minute in max(turn.start, outlook.now)..turn.end {
    real[minute + 1] >= network.tank.reserve
  }

  prove every minute in reading.at..=outlook.now {
    real[minute] >= level_at(reading, capacity, runs, minute)
  }

  prove every minute in outlook.now..=last_minute {
    real[minute] >= plan.level_at(network, outlook, turns, minute)
  }
}

// Returns false, and leaves the plan alone, unless it has the valve opening at just that time.
pub fn Week.tick_off_opening(edit self, sector: SectorId, at: Minute) -> Bool {
  index = @turns.find_where(turn => turn.sector == sector and turn.start == at) else return false
  @turns[index].is_under_way = true
  true
}

// Returns false, and leaves the plan alone, unless it has the valve closing at just that time.
pub fn Week.tick_off_closing(edit self, sector: SectorId, at: Minute) -> Bool {
  index = @turns.find_where(turn => turn.sector == sector and turn.is_under_way and turn.end == at)
    else return false

  _ = @turns.remove(index)
  true
}

pub fn Week.is_open(self, sector: SectorId) -> Bool {
  @turns.any(turn => turn.sector == sector and turn.is_under_way)
}
