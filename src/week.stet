// A week as it's saved: its shares, its reading, and its planned and posted turns.
import bytes { Bytes }
import ./calendar { FirstDay, LocalTime, Minute }
import ./network { SectorId, Tank }
import ./plan { Turn }
import ./rejection { Rejection }
import ./units { Inflow, Liters, Share }

// What a sector was owed from earlier weeks, and what this week added.
pub data Grant { carried: Int = 0, added: Int = 0 }

// The level on the tank's gauge, and the inflow that was expected from then on.
pub data Reading {
  at: Minute,
  level: Liters,
  inflow: Inflow,
  capacity: Liters,  // The smallest that the tank has been since this was entered.
}

pub fn Reading.new(tank: Tank, at: Minute, level: Liters, inflow: Inflow) -> Reading {
  if level > tank.capacity {
    fail Rejection(:bad, "the tank holds only {tank.capacity} L, which TANK can change")
  }

  Reading { at, level, inflow, capacity: tank.capacity }
}

pub data Week {
  first_day: FirstDay,
  share: Share,
  grants: List<Grant>,  // One for each sector that existed when the week was drafted.
  reading: Reading,
  clock: Minute = 0,   // The time that the operator last gave with NOW.
  turns: List<Turn>,   // The plan, in the order of the turns' starts.
  posted: List<Turn>,  // What the neighbors have been told, in the same order.
}

pub Week is Bytes {
  version = 2

  fn upgrade(take old: WeekV1) -> Week {
    WeekV1 { first_day, share, grants, reading, clock, turns } = take old
    Week { first_day, share, grants, reading, clock, turns, posted: yet_to_open(turns) }
  }
}

// A week as it was saved before turns were posted.
data WeekV1 {
  first_day: FirstDay,
  share: Share,
  grants: List<Grant>,
  reading: Reading,
  clock: Minute = 0,
  turns: List<Turn>,
}

pub WeekV1 is Bytes

pub fn Week.minute_in(self, when: LocalTime) -> Minute {
  calendar.minute_of(@first_day, when)
    else fail Rejection(:bad, "that isn't in the week from {calendar.text(@first_day, 0)}")
}

fn yet_to_open(turns: [Turn]) -> List<Turn> { turns.filter(turn => not turn.is_under_way) }

pub fn Week.post(edit self) { @posted = yet_to_open(@turns) }

pub fn Week.is_open(self, sector: SectorId) -> Bool {
  @turns.any(turn => turn.sector == sector and turn.is_under_way)
}
