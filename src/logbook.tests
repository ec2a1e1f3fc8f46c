// The plain account of the hillside that a generated session keeps for itself. It calls none of the
// program's arithmetic, except in `plan_around`, which hands this account to the planner.
import time
import ./network { Network, Sector, Tank }
import ./plan { Outlook, Turn }
import ./planner { Need }

pub const week_length = 7 * 1440

const first_monday = time.Date { year: 2027, month: 1, day: 11 }

// A session begins with all but the last.
pub type Place = alto | bajo | loma | cima

pub data Pipes {
  households: Int,
  flow: Int,
  fill: Int,
  is_suspended: Bool = false,
  is_retired: Bool = false,
}

// Times are minutes since 06:00 on the first Monday.
pub data Span {
  place: Place,
  pipes: Pipes,  // As they were when the valve was opened.
  week: Int,     // When the week that it was reported in began.
  start: Int,
  end: Int,
  is_open: Bool,
  length: Int = 0,  // For a reported turn, how long the one that it was opened for is.
  dry: Int = 0,
  is_void: Bool = false,
}

pub data Gauge { at: Int, level: Int, inflow: Int, smallest_tank: Int }

pub data WeekNotes { start: Int, clock: Int, gauge: Gauge, posted: List<Span> = [] }

pub data Logbook {
  capacity: Int = 30_000,
  reserve: Int = 4_000,
  valves: Int = 2,
  longest: Int = 240,
  pipes: List<Pipes> = [],  // By Place.
  clashes: Set<(Place, Place)> = Set(),
  spans: List<Span> = [],              // The reported turns, by their numbers.
  promised: List<Int> = [0, 0, 0, 0],  // Shares, less cancellations.
  week: WeekNotes = WeekNotes {
    start: 0,
    clock: 0,
    gauge: Gauge { at: 0, level: 0, inflow: 0, smallest_tank: 0 },
  },
  finished: List<WeekNotes> = [],
  turns: List<Span> = [],        // What PLAN should print.
  may_be_tiny: List<Span> = [],  // Those of them that were kept, and needn't be worth a turn.
}

// ## Times

pub fn date_of(minute: Int) -> time.Date {
  first_monday.plus_days((minute + 360).floor_div(1440)) else panic("a session lasts a few weeks")
}

pub fn typed(minute: Int) -> Text {
  of_day = (minute + 360).floor_mod(1440)
  "{date_of(minute)} {(of_day / 60).zero_pad(2)}:{(of_day % 60).zero_pad(2)}"
}

pub fn minute_from(day: Str, clock: Str) -> Int {
  date = time.Date.parse(day) else panic("not a date")
  of_day = time.TimeOfDay.parse(clock) else panic("not a time")
  time.days_between(first_monday, date) * 1440 + (of_day.hour - 6) * 60 + of_day.minute
}

// ## Turns

pub fn Span.liters(self) -> Int {
  liters = max(@end - @start - @pipes.fill, 0) * @pipes.flow
  liters - (liters * @dry).ceil_div(@pipes.households)
}

pub fn Span.is_at(self, other: Span) -> Bool {
  (@place, @start, @end) == (other.place, other.start, other.end)
}

pub fn Span.is_inside(self, other: Span) -> Bool {
  @place == other.place and other.start <= @start and @end <= other.end
}

pub fn Span.overlaps_own(self, other: Span) -> Bool {
  @place == other.place and @start < other.end and other.start < @end
}

pub fn Span.night_minutes(self) -> Int {
  var count = 0
  for minute in @start..@end {
    if not (6 <= (6 + minute / 60) % 24 < 22) { count += 1 }
  }

  count
}

pub fn Span.hours(self) -> Text {
  day = ["Mon", "Tue", "Wed", "Thu", "Fri", "Sat", "Sun"][(@start + 360) / 1440 % 7]
  "{day} {typed(@start)}-{typed(@end)[11..]}"
}

pub fn Logbook.span(self, place: Place, start: Int, end: Int) -> Span {
  Span { place, pipes: @pipes[Int(place)], week: @week.start, start, end, is_open: false }
}

// ## What has been reported

pub fn Logbook.places(self) -> List<Place> { copy Place.all[..@pipes.size] }

pub fn Logbook.has(self, place: Place) -> Bool { Int(place) < @pipes.size }

// A report may be dated up to a day after its week.
pub fn Logbook.can_report(self, at: Int) -> Bool { 0 <= at - @week.start <= week_length + 1440 }

// Returns none if the turn was never reported, or has been struck out.
pub fn Logbook.turn(self, number: Int) -> Span? {
  span = try @spans.get(number - 1)
  if span.is_void { none } else { span }
}

pub fn Logbook.open_turn(self, place: Place) -> Size? {
  @spans.find_where(span => span.place == place and span.is_open and not span.is_void)
}

pub fn Logbook.this_week(self) -> List<Span> {
  @spans.filter(span => not span.is_void and span.week == @week.start)
}

// This includes last week's turns that were closed after this week began.
fn Logbook.turns_since_week_began(self) -> List<Span> {
  @spans.filter(span => not span.is_void and span.week <= @week.start <= span.end)
}

pub fn Logbook.now(self) -> Int {
  last_report = @turns_since_week_began().map(span => span.end).max() else 0
  max(max(@week.clock, @week.gauge.at), last_report)
}

pub fn Logbook.owed(self, place: Place) -> Int {
  counted = @spans.filter(span => span.place == place and not span.is_void and not span.is_open)
  @promised[Int(place)] - counted.sum(span => span.liters())
}

// A sector's night minutes, in this week and in the last one before it.
pub fn Logbook.nights(self, place: Place) -> Int {
  last_week = @finished.map(week => week.start).filter(start => start < @week.start).max()
  recent = @spans.filter(span => span.week == @week.start or span.week == last_week)
  recent.filter(span => span.place == place and not span.is_void).sum(span => span.night_minutes())
}

// Whether any of these minutes has already been counted for the sector.
pub fn Logbook.has_counted(self, place: Place, start: Int, end: Int) -> Bool {
  counted = @spans.filter(span => span.place == place and not span.is_void and not span.is_open)
  counted.any(span => span.start < end and start < span.end)
}

// Whether any of this week's closed turns, or of these, gives the sector some water.
pub fn Logbook.is_watered(self, place: Place, planned: [Span]) -> Bool {
  closed = @this_week().filter(span => not span.is_open)
  dry = @open_turn(place).map(at => @spans[at].dry) else 0
  coming = planned.map(turn => Span { ..turn, dry: if turn.is_open { dry } else { 0 } })
  (closed + coming).any(span => span.place == place and span.liters() > 0)
}

// Whether this many minutes of water are worth filling a watered sector's pipes again.
pub fn Logbook.is_worth_a_turn(self, place: Place, minutes: Int) -> Bool {
  (minutes >= 15 and minutes >= @pipes[Int(place)].fill) or minutes >= @longest - minutes
}

// ## The tank

// Lives through the reported turns, and returns the level at each time from the last reading to
// now.
pub fn Logbook.levels(self) -> List<(Int, Int)> {
  reported = @turns_since_week_began()
  var level = min(@week.gauge.level, @week.gauge.smallest_tank)
  var levels: List<(Int, Int)> = [(@week.gauge.at, level)]
  for minute in @week.gauge.at..@now() {
    open = reported.filter(span => span.start <= minute and (span.is_open or minute < span.end))
    level += @week.gauge.inflow - open.sum(span => span.pipes.flow)
    level = level.clamp(0, @week.gauge.smallest_tank)
    levels.push((minute + 1, level))
  }

  levels
}

pub fn Logbook.level(self) -> Int { @levels()[@now() - @week.gauge.at].1 }

// The week's end, less its last night if the tank can hold that night's inflow.
pub fn Logbook.last_end(self) -> Int {
  can_hold = 8 * 60 * @week.gauge.inflow + @reserve <= @week.gauge.smallest_tank
  @week.start + week_length - if can_hold { 8 * 60 } else { 0 }
}

// Lives through some planned turns, from the tank's level now.
pub fn Logbook.is_safe(self, turns: [Span], level_now: Int) -> Bool {
  var level = level_now
  for minute in @now()..(turns.map(turn => turn.end).max() else 0) {
    open = turns.filter(turn => turn.start <= minute < turn.end)
    level += @week.gauge.inflow - open.sum(turn => turn.pipes.flow)
    level = min(level, @week.gauge.smallest_tank)
    if open.size > @valves or (not open.is_empty() and level < @reserve) { return false }
    if open.any(a => open.any(b => @clashes.has((a.place, b.place)))) { return false }
  }

  true
}

// ## Posted turns

pub fn Logbook.standing(self) -> List<Span> {
  @week.posted.filter(turn => {
    own = @spans.filter(span => span.place == turn.place and not span.is_void)
    turn.end > @now() and not own.any(span => turn.start - 60 <= span.start < turn.end)
  })
}

pub fn Logbook.post(edit self) { @week.posted = @turns.filter(turn => not turn.is_open) }

pub fn Logbook.opened_for(self, place: Place, at: Int) -> Span? {
  own = @spans.filter(span => span.place == place and not span.is_void)
  replaced = @week.posted.filter(turn => {
    turn.place == place
      and turn.start - 60 <= at < turn.end
      and not own.any(span => turn.start - 60 <= span.start < turn.end)
  })

  if at < @now() and not replaced.is_empty() {
    return replaced.min_by(turn => ((turn.start - at).abs(), turn.start, -turn.end))
  }

  counted = @turns.filter(turn => {
    is_too_early = @week.posted.any(posted => turn.is_at(posted)) and turn.start > at + 60
    turn.place == place and turn.start <= max(at, @now()) + 60 and not is_too_early
  })

  counted.min_by(turn => ((turn.start - at).abs(), turn.start))
}

// Whether the hillside can take `moved` beside the other planned turns.
pub fn Logbook.can_move(self, moved: Span, others: List<Span>) -> Bool {
  closed = @spans.filter(span => not span.is_void and not span.is_open)
  own = (others + closed).filter(turn => turn.place == moved.place)
  moved.start >= @now()
    and moved.end <= @last_end()
    and own.all(turn => turn.end + 60 <= moved.start or moved.end + 60 <= turn.start)
    and @is_safe(others + [moved], @level())
}

pub fn Logbook.withdrawn_by(self, turn: Span) -> List<Span> {
  if @week.posted.any(posted => posted.overlaps_own(turn)) { return [] }
  own = @standing().filter(posted => posted.place == turn.place)
  own.filter(posted => not @turns.any(planned => planned.overlaps_own(posted)))
}

// What CHANGES should say under a sector's name.
fn Logbook.changes_of(self, place: Place) -> Text {
  var lines = ""
  for posted in @standing().filter(turn => turn.place == place) {
    if not @turns.any(turn => turn.is_at(posted)) { lines.add("    was {posted.hours()}\n") }
  }

  for turn in @turns.filter(turn => turn.place == place and not turn.is_open) {
    if not @week.posted.any(posted => turn.is_at(posted)) { lines.add("    now {turn.hours()}\n") }
  }

  lines
}

pub fn Logbook.changed(self) -> List<Place> { @places().filter(place => @changes_of(place) != "") }

pub fn Logbook.changes_text(self) -> Text {
  @changed().map(place => "  {place.name}:\n{@changes_of(place)}").join("")
}

pub fn Logbook.posted_text(self) -> Text {
  "OK posted {@week.posted.size.with_noun("turn", "turns")}"
}

// ## What the planner should be given
// planner.tests checks what it does with that.

pub fn Logbook.network(self) -> Network {
  Network {
    tank: Tank { capacity: @capacity, reserve: @reserve },
    max_open: @valves,
    longest_turn: @longest,
    sectors: @pipes.map(pipes => Sector {
      name: "s",
      households: pipes.households,
      flow: pipes.flow,
      fill: pipes.fill,
      status: match (pipes.is_suspended, pipes.is_retired) {
        (false, false) => :active
        (true, false) => :suspended
        (false, true) => :retired
        (true, true) => :dormant
      },
    }),
    clashes: Set.of(@clashes.map(((a, b)) => (Size(Int(a)), Size(Int(b))))),
  }
}

pub fn Logbook.outlook(self) -> Outlook {
  Outlook {
    now: @now() - @week.start,
    level: @level(),
    inflow: @week.gauge.inflow,
    capacity: @week.gauge.smallest_tank,
  }
}

fn Logbook.need(self, place: Place) -> Need {
  var need = Need {
    sector: Int(place),
    households: @pipes[Int(place)].households,
    owed: @owed(place),
    is_watered: @is_watered(place, []),
    night_minutes: @nights(place),
  }

  own = @spans.filter(span => span.place == place and not span.is_void and span.week <= @week.start)
  if own.filter(span => not span.is_open).map(span => span.end).max() is some(closed) {
    need.last_closed = closed - @week.start
  }

  if own.first_where(span => span.is_open) is some(span) {
    start = span.start - @week.start
    end = min(start + span.length, week_length)
    need.under_way = Turn { sector: Int(place), start, end, is_under_way: true, dry: span.dry }
  }

  need
}

pub fn Logbook.needs(self) -> List<Need> { @places().map(place => @need(place)) }

pub fn Logbook.plan_around(edit self, standing: [Span]) {
  turns = standing.map(span => Turn {
    sector: Int(span.place),
    start: span.start - @week.start,
    end: span.end - @week.start,
  })

  @turns = planner.allot(@network(), @outlook(), @needs(), turns).map(turn => Span {
    ..@span(Place.all[turn.sector], @week.start + turn.start, @week.start + turn.end),
    is_open: turn.is_under_way,
  })

  // A kept turn wasn't cut short, or else it's picked before any new turn has watered its sector.
  open = @turns.filter(turn => turn.is_open)
  @may_be_tiny = @turns.filter(turn => standing.any(posted => {
    turn.is_at(posted) or (turn.is_inside(posted) and not @is_watered(turn.place, open))
  }))
}

pub fn Logbook.revise(edit self) { @plan_around(@standing()) }

pub fn Logbook.revise_if_overdue(edit self) {
  now = @now()
  if @turns.any(turn => turn.end < now or (turn.start < now and not turn.is_open)) { @revise() }
}
