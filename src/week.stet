// One week of turns.
import ./calendar { FirstDay, Minute }
import ./network { SectorId, Tank }
import ./plan { Outlook, Turn }
import ./rejection { Rejection }
import ./run { Run }
import ./units { Inflow, Liters, Share }

const early_minutes = 60  // A valve that's opened earlier than this is out of turn.

// What a sector was owed from earlier weeks, and what this week added.
pub data Grant { carried: Int = 0, added: Int = 0 }

pub fn Grant.total(self) -> Int { @carried + @added }

// The level on the tank's gauge, and the inflow that was expected from then on.
pub data Reading {
  at: Minute,
  level: Liters,
  inflow: Inflow,
  capacity: Liters,  // The smallest that the tank has been since this was entered.
}

pub fn Reading.new(tank: Tank, at: Minute, level: Liters, inflow: Inflow) -> Reading {
  if level > tank.capacity {
    fail Rejection(:bad, "the tank holds only {tank.capacity} L, which TANK can change")
  }

  Reading { at, level, inflow, capacity: tank.capacity }
}

pub data Week {
  first_day: FirstDay,
  share: Share,
  grants: List<Grant>,  // One for each sector that existed when the week was drafted.
  reading: Reading,
  clock: Minute = 0,  // The time that the operator last gave with NOW.
  turns: List<Turn>,  // The plan, in the order of the turns' starts.
}

// The time is the latest that's been reported. The level is worked out from the last reading and
// the reported runs, so a planned turn that wasn't reported hasn't drawn anything.
pub fn Week.outlook(self, tank: Tank, runs: [Run]) -> Outlook {
  var now = max(@reading.at, @clock)
  for run in runs { now = max(now, run.closed() else run.opened) }

  var draws = List.filled(now, 0)
  for run in runs {
    for minute in run.opened..(run.closed() else now) { draws[minute] += run.as_opened.flow }
  }

  // If the tank has changed size since the reading, nobody has said when, so assume the worst.
  // The plan has to do the same, or it would count on water that later estimates leave out.
  capacity = min(@reading.capacity, tank.capacity)
  var level = min(@reading.level, capacity)
  for minute in @reading.at..now {
    // Unlike a plan, real valves can run the tank dry.
    level = (level + @reading.inflow - draws[minute]).clamp(0, capacity)
  }

  Outlook { now, level, inflow: @reading.inflow, capacity }
}

// Returns the turn that a sector's valve would be opened for at this time, if it has one.
pub fn Week.turn_due(self, sector: SectorId, now: Minute) -> Turn? {
  @turns.first_where(turn => turn.sector == sector and turn.start <= now + early_minutes)
}

// Returns false, and leaves the plan alone, unless it has the valve opening at just that time.
pub fn Week.tick_off_opening(edit self, sector: SectorId, at: Minute) -> Bool {
  index = @turns.find_where(turn => turn.sector == sector and turn.start == at) else return false
  @turns[index].is_under_way = true
  true
}

// Returns false, and leaves the plan alone, unless it has the valve closing at just that time.
pub fn Week.tick_off_closing(edit self, sector: SectorId, at: Minute) -> Bool {
  index = @turns.find_where(turn => turn.sector == sector and turn.is_under_way and turn.end == at)
    else return false

  _ = @turns.remove(index)
  true
}

// Whether a valve should have been opened or closed before now, and wasn't.
pub fn Week.is_behind(self, now: Minute) -> Bool {
  @turns.any(turn => now > if turn.is_under_way { turn.end } else { turn.start })
}

pub fn Week.is_open(self, sector: SectorId) -> Bool {
  @turns.any(turn => turn.sector == sector and turn.is_under_way)
}
