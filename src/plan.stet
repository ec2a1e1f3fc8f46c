// What a plan is, and the check that decides whether one is safe. The check shares no code with the
// planner.
import ./calendar { last_minute, Minute }
import ./network { Network, SectorId }
import ./units { Inflow, Liters }

// A sector's valve is open from `start` until `end`.
pub data Turn {
  sector: SectorId,
  start: Minute,
  end: Minute,
  is_under_way: Bool = false,  // The valve has really been opened, at `start`.
  dry: Size = 0,               // How many households have reported dry taps since then.
} where start <= end

// The liters that the turn will have delivered by its end.
pub fn Turn.liters(self, network: Network) -> Size {
  network.sectors[@sector].delivered(@end - @start, @dry)
}

pub fn Turn.night_minutes(self) -> Int { calendar.night_minutes(@start, @end) }

// Whether the valve is open in any of the minutes from `start` until `end`.
pub fn Turn.overlaps(self, start: Int, end: Int) -> Bool { @start < end and start < @end }

// Whether two turns are the same sector's, and overlap.
pub fn Turn.shares_hours(self, other: Turn) -> Bool {
  @sector == other.sector and @overlaps(other.start, other.end)
}

// What's known of the tank at the moment that a plan starts from. Earlier minutes are history.
pub data Outlook {
  now: Minute,
  level: Liters,
  inflow: Inflow,
  capacity: Liters,  // What the tank can be counted on to hold, which may be less than its size.
}

// The liters that a sector's taps get if these turns go well.
pub fn liters_for(network: Network, turns: [Turn], sector: SectorId) -> Int {
  turns.filter(turn => turn.sector == sector).sum(turn => turn.liters(network))
}

// ## The rules

spec fn is_open(turn: Turn, minute: Int) -> Bool { turn.start <= minute < turn.end }

// The liters that leave the tank in a minute, including those that only fill pipes.
pub spec fn drawn(network: Network, turns: [Turn], minute: Int) -> Int {
  turns.sum(turn => if is_open(turn, minute) { flow_of(network, turn) } else { 0 })
}

spec fn flow_of(network: Network, turn: Turn) -> Int {
  if turn.sector < network.sectors.size { network.sectors[turn.sector].flow } else { 0 }
}

// The level as a minute begins. What the tank can't hold overflows, and is lost.
pub spec fn level_at(network: Network, outlook: Outlook, turns: [Turn], minute: Int) -> Int {
  decreases minute - outlook.now

  if minute <= outlook.now { return min(outlook.level, outlook.capacity) }
  before = level_at(network, outlook, turns, minute - 1)
  min(before + outlook.inflow - drawn(network, turns, minute - 1), outlook.capacity)
}

pub spec fn open_count(turns: [Turn], minute: Int) -> Int {
  turns.count(turn => is_open(turn, minute))
}

// A tank may be found below its reserve, and then nothing may be drawn until it has recovered.
spec fn is_supplied(network: Network, outlook: Outlook, turns: [Turn], minute: Int) -> Bool {
  open_count(turns, minute) == 0
    or (open_count(turns, minute) <= network.max_open
      and level_at(network, outlook, turns, minute + 1) >= network.tank.reserve)
}

spec fn are_incompatible(network: Network, a: SectorId, b: SectorId) -> Bool {
  a == b or network.clashes.has((a, b)) or network.clashes.has((b, a))
}

// If the tank has room for a night's inflow above its reserve, every turn that hasn't begun ends by
// 22:00 on the seventh day. That isn't a matter of safety, so the check below leaves it out.
pub spec fn spares_last_night(turns: [Turn], inflow: Int, room: Int) -> Bool {
  480 * inflow > room or every turn in turns { turn.is_under_way or turn.end <= (6 * 24 + 16) * 60 }
}

// ## The check

pub fn is_safe(network: Network, outlook: Outlook, turns: [Turn]) -> Bool {
  // **The reserve.** Whenever a valve is open, the tank ends that minute at or above its reserve,
  // and no more valves are open than the pipes can supply.
  claim if result {
    every minute in outlook.now..last_minute { is_supplied(network, outlook, turns, minute) }
  }

  // **Incompatible sectors.** There's no minute to come in which two of them are open.
  claim if result {
    every i in 0..turns.size, j in 0..i, minute in outlook.now..last_minute {
      if is_open(turns[i], minute) and is_open(turns[j], minute) {
        not are_incompatible(network, turns[i].sector, turns[j].sector)
      }
    }
  }

  turns.all(turn => turn.sector < network.sectors.size)
    and keeps_apart(network, outlook.now, turns)
    and keeps_supply(network, outlook, turns)
}

fn keeps_supply(network: Network, outlook: Outlook, turns: [Turn]) -> Bool {
  proved require every turn in turns { turn.sector < network.sectors.size }
  claim result
    == every minute in outlook.now..last_minute { is_supplied(network, outlook, turns, minute) }

  var level: Int = min(outlook.level, outlook.capacity)
  for minute in outlook.now..last_minute {
    invariant level == level_at(network, outlook, turns, minute)

    var open = 0, draw = 0
    for at, turn in turns {
      invariant open == open_count(turns[..at], minute)
      invariant draw == drawn(network, turns[..at], minute)

      if turn.start <= minute < turn.end {
        open += 1
        draw += network.sectors[turn.sector].flow
      }
    }

    level = min(level + outlook.inflow - draw, outlook.capacity)
    if open > network.max_open or (open > 0 and level < network.tank.reserve) { return false }
  }

  true
}

fn keeps_apart(network: Network, now: Minute, turns: [Turn]) -> Bool {
  every i in 0..turns.size, j in 0..i { not collide(network, now, turns[i], turns[j]) }
}

fn collide(network: Network, now: Minute, a: Turn, b: Turn) -> Bool {
  max(now, max(a.start, b.start)) < min(a.end, b.end)
    and (a.sector == b.sector or network.clash(a.sector, b.sector))
}
