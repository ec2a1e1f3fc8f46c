// The turns booked so far, and where another would fit among them. It doesn't decide who's next.
import ./calendar { last_minute, Minute, week_minutes, whole_night }
import ./network { Network, SectorId }
import ./plan { Outlook, Turn }

const start_step = 15  // Turns start on the quarter hour.

// Every turn allows for filling empty pipes, so a sector's turns are kept this far apart.
pub const rest_minutes = 60

// A posted turn is kept if it runs at most this much less than it could at another time.
const slack_minutes = 30

// The time by which planned turns have to end. If the tank can hold the last night's inflow, that
// water waits for the morning.
pub fn deadline(network: Network, outlook: Outlook) -> Minute {
  can_hold_night = whole_night * outlook.inflow <= outlook.capacity - network.tank.reserve
  if can_hold_night { week_minutes - whole_night } else { week_minutes }
}

// The lists of numbers have an item for each minute.
pub type Timetable {
  network: Network,
  outlook: Outlook,
  pub readonly last_end: Minute,
  pub readonly turns: List<Turn> = [],
  open_counts: List<Int> = List.filled(last_minute, 0),
  untried_counts: List<Int> = List.filled(last_minute, 0),
  draws: List<Int> = List.filled(last_minute, 0),
  levels: List<Int> = List.filled(last_minute + 1, 0),  // The level as the minute begins.
  floors: List<Int> = List.filled(last_minute + 1, 0),  // How much of that the booked turns need.
  busy_until: Minute,  // No booked turn ends later, and `levels` is kept only this far.
  barred: List<List<Bool>>,  // For each sector, the minutes in which it has to stay shut.
  untried: List<Deque<Turn>>,  // For each sector, the standing turns that it has yet to try.
}

pub fn Timetable.new(network: Network, outlook: Outlook) -> Timetable {
  claim result.last_end == deadline(network, outlook) and result.turns.is_empty()

  barred = List.filled(network.sectors.size, List.filled(last_minute, false))
  untried = List.filled(network.sectors.size, Deque<Turn>())
  last_end = deadline(network, outlook)
  var timetable = Timetable { network, outlook, last_end, busy_until: outlook.now, barred, untried }
  timetable.levels[outlook.now] = min(outlook.level, outlook.capacity)
  timetable
}

// Returns how long a sector's valve could stay open from `start`, up to `wanted` minutes, without
// taking anything from a turn that's already booked.
pub fn Timetable.room(self, sector: SectorId, start: Minute, wanted: Int) -> Size {
  claim result <= max(wanted, 0)

  reserve = @network.tank.reserve
  flow = @network.sectors[sector].flow
  barred = @barred[sector]

  var level = @level_at(start), length: Size = 0
  for minute in start..min(start + wanted, week_minutes) {
    if barred[minute] or @open_counts[minute] >= @network.max_open { break }
    level = min(level + @outlook.inflow - @draws[minute] - flow, @outlook.capacity)
    if level < max(reserve, @floors[minute + 1]) { break }
    length += 1
  }

  length
}

// Whether all of a turn is still to come, and has room.
pub spec fn Timetable.fits(self, turn: Turn) -> Bool {
  length = turn.end - turn.start
  @outlook.now <= turn.start
    and turn.end <= @last_end
    and @room(turn.sector, turn.start, length) == length
}

// Finds the longest turn that fits anywhere, up to `wanted` minutes, and the earliest time for it.
// With `avoids_night`, a time that's wholly by day comes before any that isn't. After that, one
// that's clear of every untried standing turn comes before any that's not.
pub fn Timetable.offer(self, sector: SectorId, wanted: Int, avoids_night: Bool) -> Turn? {
  claim if result is some(turn) { turn.end <= @last_end }

  var best: Turn? = none, best_rank = (0, false, false)
  for start in @outlook.now.round_up(start_step)..@last_end by start_step {
    length = @room(sector, start, min(wanted, @last_end - start))
    if length == 0 or length < best_rank.0 { continue }

    is_welcome = not avoids_night or calendar.night_minutes(start, start + length) == 0
    is_clear = @untried_counts[start..start + length].all(count => count == 0)
    rank = (Int(length), is_welcome, is_clear)
    if rank > best_rank {
      best = Turn { sector, start, end: start + length }
      best_rank = rank
    }

    if best_rank == (wanted, true, true) { break }
  }

  best
}

// Finds the earliest time inside a posted turn's hours at which nearly as much of `wanted` fits as
// anywhere else, and no less than `shortest`.
pub fn Timetable.keep(self, posted: Turn, wanted: Int, shortest: Int) -> Turn? {
  require shortest > 0
  claim if result is some(turn) {
    turn.sector == posted.sector
      and posted.start <= turn.start
      and turn.end <= min(posted.end, @last_end)
  }

  claim if shortest <= wanted and wanted == posted.end - posted.start and @fits(posted) {
    result is some(turn) and turn.start == posted.start and turn.end == posted.end
  }

  enough = max(shortest, @longest_fit(posted.sector, wanted) - slack_minutes)
  end = min(posted.end, @last_end)
  for start in max(posted.start, @outlook.now)..end - enough + 1 {
    invariant start == posted.start
      or not (shortest <= wanted and wanted == posted.end - posted.start and @fits(posted))

    length = @room(posted.sector, start, min(wanted, end - start))
    if length >= enough {
      return Turn { sector: posted.sector, start, end: start + length }
    }
  }

  none
}

// The most of `wanted` that fits at any quarter hour.
fn Timetable.longest_fit(self, sector: SectorId, wanted: Int) -> Int {
  claim result <= max(wanted, 0)

  var longest = 0
  for start in @outlook.now.round_up(start_step)..@last_end by start_step {
    longest = max(longest, @room(sector, start, min(wanted, @last_end - start)))
    if longest == wanted { break }
  }

  longest
}

// Notes a standing turn, for its sector to try after those noted before. It isn't booked.
pub fn Timetable.pencil_in(edit self, turn: Turn) {
  @untried[turn.sector].push_back(turn)
  for minute in turn.start..turn.end { @untried_counts[minute] += 1 }
}

pub fn Timetable.take_untried(edit self, sector: SectorId) -> Turn? {
  turn = try @untried[sector].pop_front()
  for minute in turn.start..turn.end { @untried_counts[minute] -= 1 }

  turn
}

// Nobody has to keep clear of the standing turns of a sector that has stopped waiting.
pub fn Timetable.drop_untried(edit self, sector: SectorId) {
  while @take_untried(sector) is not none {}
}

// The part of the turn that's still to come has to fit, as `room`, `offer` or `keep` found.
pub fn Timetable.book(edit self, turn: Turn) {
  claim @turns == old @turns + [turn]

  from = max(turn.start, @outlook.now)
  for minute in from..turn.end {
    @open_counts[minute] += 1
    @draws[minute] += @network.sectors[turn.sector].flow
  }

  for other in 0..@network.sectors.size {
    if @network.clash(turn.sector, other) { @bar(other, from, turn.end) }
  }

  @bar(turn.sector, turn.start - rest_minutes, turn.end + rest_minutes)
  @turns.push(turn)
  @project_tank(from, turn.end)
}

// Gives a sector its rest after a turn that has already ended.
pub fn Timetable.rest(edit self, sector: SectorId, closed: Int) {
  @bar(sector, closed, closed + rest_minutes)
}

fn Timetable.bar(edit self, sector: SectorId, start: Int, end: Int) {
  for minute in max(start, 0)..min(end, last_minute) { @barred[sector][minute] = true }
}

// After the last booked turn, the tank only fills.
fn Timetable.level_at(self, minute: Minute) -> Int {
  if minute <= @busy_until { return @levels[minute] }
  min(@levels[@busy_until] + (minute - @busy_until) * @outlook.inflow, @outlook.capacity)
}

// A new draw changes only the levels after it begins, and the floors before it ends. A draft may
// plan the week twenty times over, so the rest aren't worked out again.
fn Timetable.project_tank(edit self, from: Minute, until: Minute) {
  first = min(from, @busy_until)
  @busy_until = max(until, @busy_until)
  var level = @levels[first]
  for minute in first..@busy_until {
    level = min(level + @outlook.inflow - @draws[minute], @outlook.capacity)
    @levels[minute + 1] = level
  }

  reserve = @network.tank.reserve
  var floor = @floors[until]
  for minute in reverse @outlook.now..until {
    needed_after = if @open_counts[minute] > 0 { max(floor, reserve) } else { floor }
    floor = max(needed_after + @draws[minute] - @outlook.inflow, 0)
    @floors[minute] = floor
  }
}
