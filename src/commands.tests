// Generated sessions, checked against a plain account of the hillside that this file keeps for
// itself. It reads the plan from what PLAN prints, and calls none of the program's arithmetic,
// except in `plan_around` and `begin_week`, which hand that account to the planner.
import time
import ./console { send, state_after }
import ./hillsides { two_valve_week }
import ./ledger { Entry }
import ./network { Sector, Tank }
import ./plan { Outlook, Turn }
import ./planner { Need }
import ./run { Run }
import ./state { Phase }
import ./share

const week_length = 7 * 1440
const first_monday = time.Date { year: 2027, month: 1, day: 11 }

// A session begins with all but the last.
type Place = alto | bajo | loma | cima

type Few = Int where 0 <= it <= 12
type Minutes = Int where 1 <= it <= 400

type Step =
  | as_planned(times: Few)  // Whatever the plan says comes next is done on time.
  | open(Place, When)
  | close(Place, When)
  | whole_turn(Place, When, length: Minutes)
  | dry(turn: Few, households: Few)
  | void(turn: Few)
  | reading(level: Few, inflow: Few, When, is_instead: Bool)
  | now(When)
  | cancel(Place, liters: Minutes)
  | tank(size: Few, reserve: Few)
  | set(Change)
  | post
  | replan
  | move(turn: Few, Target)
  | next_week(level: Few, inflow: Few, has_gap: Bool, meanwhile: Change)
  | reopen(week: Few, meanwhile: Change)

// What may be entered while word of an opening is still on its way.
type News = now | reading(level: Few) | open(Place) | close(Place)

// The time on a report, which may be earlier than that on the one before.
type When = soon(Minutes) | much_later(Minutes) | earlier(Minutes) | around_weeks_end(Minutes)

// Where a turn is moved to. The last three are within a minute of some limit, or right on it.
type Target =
  | to(When)
  | nudged(Minutes)
  | after(turn: Few, is_rested: Bool, slip: Few)
  | ahead_of(turn: Few, is_rested: Bool, slip: Few)
  | last(slip: Few)

type Change =
  | valves(Few)
  | longest(Minutes)
  | sector(Place, households: Few, flow: Few, fill: Few)
  | clash(Place, Place, is_clash: Bool)
  | suspend(Place)
  | retire(Place)
  | resume(Place)

data Pipes {
  households: Int,
  flow: Int,
  fill: Int,
  is_suspended: Bool = false,
  is_retired: Bool = false,
}

// Times are minutes since 06:00 on the first Monday.
data Span {
  place: Place,
  pipes: Pipes,  // As they were when the valve was opened.
  week: Int,     // When the week that it was reported in began.
  start: Int,
  end: Int,
  is_open: Bool,
  length: Int = 0,  // For a reported turn, how long the one that it was opened for is.
  dry: Int = 0,
  is_void: Bool = false,
}

data Gauge { at: Int, level: Int, inflow: Int, smallest_tank: Int }

data WeekNotes { start: Int, clock: Int, gauge: Gauge, posted: List<Span> = [] }

data Hillside {
  state: State,
  capacity: Int = 30_000,
  reserve: Int = 4_000,
  valves: Int = 2,
  longest: Int = 240,
  pipes: List<Pipes> = [],  // By Place.
  clashes: Set<(Place, Place)> = Set(),
  spans: List<Span> = [],              // The reported turns, by their numbers.
  promised: List<Int> = [0, 0, 0, 0],  // Shares, less cancellations.
  week: WeekNotes = WeekNotes {
    start: 0,
    clock: 0,
    gauge: Gauge { at: 0, level: 0, inflow: 0, smallest_tank: 0 },
  },
  finished: List<WeekNotes> = [],
  turns: List<Span> = [],        // What PLAN should print.
  may_be_tiny: List<Span> = [],  // Those of them that were kept, and needn't be worth a turn.
  reply: Text = "",              // The answer to the last line that was told.
}

// ## The account

fn Hillside.places(self) -> List<Place> { copy Place.all[..@pipes.size] }

fn Hillside.has(self, place: Place) -> Bool { Int(place) < @pipes.size }

fn date_of(minute: Int) -> time.Date {
  first_monday.plus_days((minute + 360).floor_div(1440)) else panic("a session lasts a few weeks")
}

fn typed(minute: Int) -> Text {
  of_day = (minute + 360).floor_mod(1440)
  "{date_of(minute)} {(of_day / 60).zero_pad(2)}:{(of_day % 60).zero_pad(2)}"
}

fn minute_from(day: Str, clock: Str) -> Int {
  date = time.Date.parse(day) else panic("not a date")
  of_day = time.TimeOfDay.parse(clock) else panic("not a time")
  time.days_between(first_monday, date) * 1440 + (of_day.hour - 6) * 60 + of_day.minute
}

// Expects a line to be accepted exactly if it's valid, and returns whether it is. Then sends it
// again, as an operator does when a reply is lost, and expects that to change nothing.
fn Hillside.tell(edit self, line: Str, is_valid: Bool = true) -> Bool {
  @reply = send(edit @state, line)
  expect @reply.starts_with("ERR") == not is_valid
  once = @records()
  _ = send(edit @state, line)
  expect @records() == once
  is_valid
}

fn Hillside.records(self) -> (Phase, List<Entry>, List<Run>) {
  (@state.phase, @state.ledger.entries.all().values(), @state.runs.all().values())
}

// A report may be dated up to a day after its week.
fn Hillside.can_report(self, at: Int) -> Bool { 0 <= at - @week.start <= week_length + 1440 }

// Returns none if the turn was never reported, or has been struck out.
fn Hillside.turn(self, number: Int) -> Span? {
  span = try @spans.get(number - 1)
  if span.is_void { none } else { span }
}

fn Hillside.open_turn(self, place: Place) -> Size? {
  @spans.find_where(span => span.place == place and span.is_open and not span.is_void)
}

fn Hillside.this_week(self) -> List<Span> {
  @spans.filter(span => not span.is_void and span.week == @week.start)
}

// This includes last week's turns that were closed after this week began.
fn Hillside.turns_since_week_began(self) -> List<Span> {
  @spans.filter(span => not span.is_void and span.week <= @week.start <= span.end)
}

fn Hillside.now(self) -> Int {
  last_report = @turns_since_week_began().map(span => span.end).max() else 0
  max(max(@week.clock, @week.gauge.at), last_report)
}

fn Hillside.owed(self, place: Place) -> Int {
  counted = @spans.filter(span => span.place == place and not span.is_void and not span.is_open)
  @promised[Int(place)] - counted.sum(span => span.liters())
}

fn Span.liters(self) -> Int {
  liters = max(@end - @start - @pipes.fill, 0) * @pipes.flow
  liters - (liters * @dry).ceil_div(@pipes.households)
}

fn Span.is_at(self, other: Span) -> Bool {
  (@place, @start, @end) == (other.place, other.start, other.end)
}

fn Span.is_inside(self, other: Span) -> Bool {
  @place == other.place and other.start <= @start and @end <= other.end
}

fn Span.overlaps_own(self, other: Span) -> Bool {
  @place == other.place and @start < other.end and other.start < @end
}

fn Span.night_minutes(self) -> Int {
  var count = 0
  for minute in @start..@end {
    if not (6 <= (6 + minute / 60) % 24 < 22) { count += 1 }
  }

  count
}

// A sector's night minutes, in this week and in the last one before it.
fn Hillside.nights(self, place: Place) -> Int {
  last_week = @finished.map(week => week.start).filter(start => start < @week.start).max()
  recent = @spans.filter(span => span.week == @week.start or span.week == last_week)
  recent.filter(span => span.place == place and not span.is_void).sum(span => span.night_minutes())
}

fn Hillside.standing(self) -> List<Span> {
  @week.posted.filter(turn => {
    own = @spans.filter(span => span.place == turn.place and not span.is_void)
    turn.end > @now() and not own.any(span => turn.start - 60 <= span.start < turn.end)
  })
}

fn Hillside.planned(edit self) -> List<Span> {
  var turns = List<Span>()
  for line in send(edit @state, "PLAN").lines() {
    words = line.words().list()
    [name, _, day, clocks, ..] = words else continue
    place = Place.from_name(name) else continue
    start = minute_from(day, clocks[..5])
    is_open = line.ends_with("open now")
    end = if words[4] == "to" {
      minute_from(words[6], words[7][..5])
    } else {
      start + (minute_from(day, clocks[6..11]) - start).floor_mod(1440)
    }

    turns.push(Span { ..@span(place, start, end), is_open })
  }

  turns
}

fn Hillside.span(self, place: Place, start: Int, end: Int) -> Span {
  Span { place, pipes: @pipes[Int(place)], week: @week.start, start, end, is_open: false }
}

// ## What the planner should be given
// planner.tests checks what it does with that.

fn Hillside.network(self) -> Network {
  Network {
    tank: Tank { capacity: @capacity, reserve: @reserve },
    max_open: @valves,
    longest_turn: @longest,
    sectors: @pipes.map(pipes => Sector {
      name: "s",
      households: pipes.households,
      flow: pipes.flow,
      fill: pipes.fill,
      status: match (pipes.is_suspended, pipes.is_retired) {
        (false, false) => :active
        (true, false) => :suspended
        (false, true) => :retired
        (true, true) => :dormant
      },
    }),
    clashes: Set.of(@clashes.map(((a, b)) => (Size(Int(a)), Size(Int(b))))),
  }
}

fn Hillside.outlook(self) -> Outlook {
  Outlook {
    now: @now() - @week.start,
    level: @level(),
    inflow: @week.gauge.inflow,
    capacity: @week.gauge.smallest_tank,
  }
}

fn Hillside.need(self, place: Place) -> Need {
  var need = Need {
    sector: Int(place),
    households: @pipes[Int(place)].households,
    owed: @owed(place),
    is_watered: @is_watered(place, []),
    night_minutes: @nights(place),
  }

  own = @spans.filter(span => span.place == place and not span.is_void and span.week <= @week.start)
  if own.filter(span => not span.is_open).map(span => span.end).max() is some(closed) {
    need.last_closed = closed - @week.start
  }

  if own.first_where(span => span.is_open) is some(span) {
    start = span.start - @week.start
    end = min(start + span.length, week_length)
    need.under_way = Turn { sector: Int(place), start, end, is_under_way: true, dry: span.dry }
  }

  need
}

fn Hillside.needs(self) -> List<Need> { @places().map(place => @need(place)) }

fn Hillside.plan_around(edit self, standing: [Span]) {
  turns = standing.map(span => Turn {
    sector: Int(span.place),
    start: span.start - @week.start,
    end: span.end - @week.start,
  })

  @turns = planner.allot(@network(), @outlook(), @needs(), turns).map(turn => Span {
    ..@span(Place.all[turn.sector], @week.start + turn.start, @week.start + turn.end),
    is_open: turn.is_under_way,
  })

  // A kept turn wasn't cut short, or else it's picked before any new turn has watered its sector.
  open = @turns.filter(turn => turn.is_open)
  @may_be_tiny = @turns.filter(turn => standing.any(posted => {
    turn.is_at(posted) or (turn.is_inside(posted) and not @is_watered(turn.place, open))
  }))
}

fn Hillside.revise(edit self) { @plan_around(@standing()) }

fn Hillside.post(edit self) { @week.posted = @turns.filter(turn => not turn.is_open) }

fn Hillside.revise_if_overdue(edit self) {
  now = @now()
  if @turns.any(turn => turn.end < now or (turn.start < now and not turn.is_open)) { @revise() }
}

// ## The operator

// Whether any of these minutes has already been counted for the sector.
fn Hillside.has_counted(self, place: Place, start: Int, end: Int) -> Bool {
  counted = @spans.filter(span => span.place == place and not span.is_void and not span.is_open)
  counted.any(span => span.start < end and start < span.end)
}

fn Hillside.opened_for(self, place: Place, at: Int) -> Span? {
  own = @spans.filter(span => span.place == place and not span.is_void)
  replaced = @week.posted.filter(turn => {
    turn.place == place
      and turn.start - 60 <= at < turn.end
      and not own.any(span => turn.start - 60 <= span.start < turn.end)
  })

  if at < @now() and not replaced.is_empty() {
    return replaced.min_by(turn => ((turn.start - at).abs(), turn.start, -turn.end))
  }

  counted = @turns.filter(turn => {
    is_too_early = @week.posted.any(posted => turn.is_at(posted)) and turn.start > at + 60
    turn.place == place and turn.start <= max(at, @now()) + 60 and not is_too_early
  })

  counted.min_by(turn => ((turn.start - at).abs(), turn.start))
}

fn Hillside.open(edit self, place: Place, at: Int) {
  is_valid = @has(place)
    and @open_turn(place) is none
    and 0 <= at - @week.start < week_length
    and not @has_counted(place, at, at + 1)

  if not @tell("OPEN {place.name} {typed(at)}", is_valid) { return }
  due = @opened_for(place, at)
  expect @reply.contains("isn't this sector's turn") == (due is none)
  length = due.map(turn => turn.end - turn.start) else 0
  @spans.push(Span { ..@span(place, at, at), is_open: true, length })

  index = @turns.find_where(turn => turn.place == place and turn.start == at) else return @revise()

  @turns[index].is_open = true
  @revise_if_overdue()
}

fn Hillside.close(edit self, place: Place, at: Int) {
  line = "CLOSE {place.name} {typed(at)}"
  index = @open_turn(place) else {
    _ = @tell(line, is_valid: false)
    return
  }

  start = @spans[index].start
  is_valid = @can_report(at) and at > start and not @has_counted(place, start, at)
  if not @tell(line, is_valid) { return }
  @spans[index] = Span { ..@spans[index], end: at, is_open: false }
  @check_empty_tank(start, at)

  planned = @turns.find_where(turn => turn.place == place and turn.is_open and turn.end == at)
    else return @revise()

  _ = @turns.remove(planned)
  @revise_if_overdue()
}

fn Hillside.begin_week(edit self, start: Int, level: Few, inflow: Few) {
  @week = WeekNotes { start, clock: start, gauge: @gauge_of(start, level, inflow) }

  draft = send(edit @state, "DRAFT {date_of(start)} {@week.gauge.level} {inflow}")
  ration = share.fair_share(@network(), @outlook(), @needs())
  expect draft.contains(": {ration} L per household")
  _ = @tell("APPROVE {@state.last_draft}")
  for at, pipes in @pipes {
    if not pipes.is_retired { @promised[at] += ration * pipes.households }
  }

  @plan_around([])
  @post()
}

// Closes any open valves, since the week can't be finished until they are.
fn Hillside.finish_week(edit self, meanwhile: Change) -> Bool {
  line = "FINISH {date_of(@week.start)}"
  for span in @this_week().filter(span => span.is_open) {
    _ = @tell(line, is_valid: false)
    @close(span.place, max(@now(), span.start + 1))
  }

  if not @tell(line, not @this_week().any(span => span.is_open)) { return false }
  @finished.push(@week)
  @set(meanwhile)
  true
}

fn Hillside.reopen(edit self, index: Size) {
  @week = @finished.remove(index)
  @week.gauge.smallest_tank = min(@week.gauge.smallest_tank, @capacity)
  _ = @tell("REOPEN {date_of(@week.start)}")
  @revise()
}

fn Hillside.replan(edit self) {
  open = @turns.filter(turn => turn.is_open)
  _ = @tell("REPLAN")
  @plan_around([])
  changes = @changes_text()
  @post()
  expect @reply == changes + @posted_text()

  // The reply gives no times for closing, so none may have moved.
  expect @turns.filter(turn => turn.is_open) == open
}

// Whether the hillside can take `moved` beside the other planned turns.
fn Hillside.can_move(self, moved: Span, others: List<Span>) -> Bool {
  closed = @spans.filter(span => not span.is_void and not span.is_open)
  own = (others + closed).filter(turn => turn.place == moved.place)
  moved.start >= @now()
    and moved.end <= @last_end()
    and own.all(turn => turn.end + 60 <= moved.start or moved.end + 60 <= turn.start)
    and @is_safe(others + [moved], @level())
}

fn Hillside.withdrawn_by(self, turn: Span) -> List<Span> {
  if @week.posted.any(posted => posted.overlaps_own(turn)) { return [] }
  own = @standing().filter(posted => posted.place == turn.place)
  own.filter(posted => not @turns.any(planned => planned.overlaps_own(posted)))
}

fn Hillside.move(edit self, turn: Span, start: Int) {
  moved = Span { ..turn, start, end: start + turn.end - turn.start }
  others = @turns.filter(other => other != turn)
  line = "MOVE {turn.place.name} {typed(turn.start)} TO {typed(start)}"
  if not @tell(line, not turn.is_open and @can_move(moved, others)) {
    expect @reply.starts_with(if turn.is_open { "ERR missing" } else { "ERR bad" })
    return
  }

  withdrawn = @withdrawn_by(turn).filter(posted => not posted.is_at(moved))
  lines = withdrawn.map(posted => "  No longer posted: {posted.hours()}.\n").join("")
  expect @reply == "{lines}OK {turn.place.name} {moved.hours()}"
  @turns = (others + [moved]).sorted_by(span => (span.start, Int(span.place)))
  if @may_be_tiny.has(turn) { @may_be_tiny.push(moved) }

  rest = @week.posted.filter(posted => {
    not posted.overlaps_own(turn) and not withdrawn.has(posted) and not posted.is_at(moved)
  })

  @week.posted = (rest + [moved]).sorted_by(span => (span.start, Int(span.place)))
}

fn Hillside.gauge_of(self, at: Int, twelfths: Few, inflow: Few) -> Gauge {
  Gauge { at, level: @capacity * twelfths / 12, inflow, smallest_tank: @capacity }
}

fn Hillside.enter_reading(edit self, gauge: Gauge, is_instead: Bool) {
  word = if is_instead { "INSTEAD" } else { "" }
  is_valid = @can_report(gauge.at) and (is_instead or gauge.at >= @week.gauge.at)
  if @tell("READING {gauge.level} {gauge.inflow} {typed(gauge.at)} {word}", is_valid) {
    @week.gauge = gauge
    @revise()
  }
}

fn Hillside.move_clock(edit self, at: Int) {
  before = @now()
  if @tell("NOW {typed(at)}", @can_report(at)) { @week.clock = at }
  if @now() < before { @revise() } else { @revise_if_overdue() }
}

fn Hillside.describe(edit self, place: Place, pipes: Pipes) {
  line = "SECTOR {place.name} {pipes.households} {pipes.flow} {pipes.fill}"
  if not @tell(line, @open_turn(place) is none) { return }
  if @has(place) {
    was = @pipes[Int(place)]
    @pipes[Int(place)] = Pipes {
      ..pipes,
      is_suspended: was.is_suspended,
      is_retired: was.is_retired,
    }
  } else {
    @pipes.push(pipes)
  }
}

fn Hillside.set(edit self, change: Change) {
  match change {
    :valves(count) => if @tell("VALVES {count % 4}", count % 4 > 0) { @valves = count % 4 }
    :longest(minutes) => if @tell("LONGEST {minutes + 59}") { @longest = minutes + 59 }
    :sector(place, households, flow, fill) =>
      @describe(place, Pipes { households: households + 1, flow: flow * 7 + 20, fill: fill * 3 })
    :clash(a, b, is_clash) => {
      verb = if is_clash { "CLASH" } else { "UNCLASH" }
      if @tell("{verb} {a.name} {b.name}", a != b and @has(a) and @has(b)) {
        @clashes.retain(pair => pair != (a, b) and pair != (b, a))
        if is_clash { @clashes.extend([(a, b), (b, a)]) }
      }
    }
    :suspend(place) => if @tell("SUSPEND {place.name}", @has(place)) {
      @pipes[Int(place)].is_suspended = true
    }
    :retire(place) => if @tell("RETIRE {place.name}", @has(place)) {
      @pipes[Int(place)].is_retired = true
    }
    :resume(place) => if @tell("RESUME {place.name}", @has(place)) {
      @pipes[Int(place)].is_suspended = false
      @pipes[Int(place)].is_retired = false
    }
  }
}

// Returns false if the plan has nothing left to do.
fn Hillside.follow_plan(edit self) -> Bool {
  next = @planned().min_by(turn => if turn.is_open { (turn.end, 0) } else { (turn.start, 1) })
    else return false

  if next.is_open {
    @close(next.place, max(next.end, next.start + 1))
  } else {
    @open(next.place, next.start)
  }

  true
}

fn Hillside.time_of(self, when: When) -> Int {
  match when {
    :soon(minutes) => @now() + minutes - 1
    :much_later(minutes) => @now() + minutes * 7
    :earlier(minutes) => @now() - minutes
    :around_weeks_end(minutes) => @week.start + week_length + minutes - 200
  }
}

fn Hillside.start_for(self, turn: Span, target: Target) -> Int {
  length = turn.end - turn.start
  match target {
    :to(when) => @time_of(when)
    :nudged(minutes) => turn.start + minutes - 100
    :after(other, is_rested, slip) => @turns[other % @turns.size].end + gap(is_rested, slip)
    :ahead_of(other, is_rested, slip) =>
      @turns[other % @turns.size].start - gap(is_rested, slip) - length
    :last(slip) => @last_end() - gap(false, slip) - length
  }
}

fn gap(is_rested: Bool, slip: Few) -> Int {
  (if is_rested { 60 } else { 0 }) + slip % 3 - 1
}

// Enters a report that isn't about this sector.
fn Hillside.hear(edit self, news: News, at: Int, other_than: Place) {
  match news {
    :now => @move_clock(at)
    :reading(level) =>
      @enter_reading(@gauge_of(at, 12 - level, @week.gauge.inflow), is_instead: false)
    :open(place) => if place != other_than { @open(place, at) }
    :close(place) => if place != other_than { @close(place, at) }
  }
}

fn Hillside.take_step(edit self, step: Step) {
  settings = @network()
  match step {
    :as_planned(times) => for _ in 0..=times % 4 {
      @check()
      _ = @follow_plan()
    }
    :open(place, when) => @open(place, @time_of(when))
    :close(place, when) => @close(place, @time_of(when))
    :whole_turn(place, when, length) => {
      start = @time_of(when)
      @open(place, start)
      @check()
      @close(place, start + length)
    }
    :dry(turn, households) => {
      number = turn % (@spans.size + 1) + 1
      is_valid = @turn(number) is some(span) and households <= span.pipes.households
      if @tell("DRY {number} {households}", is_valid) and @spans[number - 1].dry != households {
        @spans[number - 1].dry = households
        @revise()
      }
    }
    :void(turn) => {
      number = turn % (@spans.size + 1) + 1
      if @tell("VOID {number}", @turn(number) is not none) {
        @spans[number - 1].is_void = true
        @revise()
      }
    }
    :reading(level, inflow, when, is_instead) =>
      @enter_reading(@gauge_of(@time_of(when), level, inflow), is_instead)
    :now(when) => @move_clock(@time_of(when))
    :cancel(place, liters) => {
      owed = @owed(place)
      if @tell("CANCEL {place.name} {liters} OF {owed} by vote", liters <= owed) {
        @promised[Int(place)] -= liters
        @revise()
      }
    }
    :tank(size, reserve) => {
      @capacity = 6_000 + size * 4_000
      @reserve = reserve * 500
      @week.gauge.smallest_tank = min(@week.gauge.smallest_tank, @capacity)
      _ = @tell("TANK {@capacity} {@reserve}")
    }
    :set(change) => @set(change)
    :post => {
      _ = @tell("POST")
      @post()
      expect @reply == @posted_text()
    }
    :replan => @replan()
    :move(number, target) => if not @turns.is_empty() {
      turn = @turns[number % @turns.size]
      @move(turn, @start_for(turn, target))
    }
    :next_week(level, inflow, has_gap, meanwhile) => if @finish_week(meanwhile) {
      latest = @finished.map(week => week.start).max() else panic("one has just been finished")
      @begin_week(latest + week_length + (if has_gap { 10 * 1440 } else { 0 }), level, inflow)
    }
    :reopen(week, meanwhile) => if @finish_week(meanwhile) { @reopen(week % @finished.size) }
  }

  if @network() != settings { @revise() }
}

// ## The checks

// Lives through the reported turns, and returns the level at each time from the last reading to
// now.
fn Hillside.levels(self) -> List<(Int, Int)> {
  reported = @turns_since_week_began()
  var level = min(@week.gauge.level, @week.gauge.smallest_tank)
  var levels: List<(Int, Int)> = [(@week.gauge.at, level)]
  for minute in @week.gauge.at..@now() {
    open = reported.filter(span => span.start <= minute and (span.is_open or minute < span.end))
    level += @week.gauge.inflow - open.sum(span => span.pipes.flow)
    level = level.clamp(0, @week.gauge.smallest_tank)
    levels.push((minute + 1, level))
  }

  levels
}

fn Hillside.level(self) -> Int { @levels()[@now() - @week.gauge.at].1 }

// A CLOSE never charges for minutes at an empty tank without saying when they began.
fn Hillside.check_empty_tank(self, opened: Int, closed: Int) {
  empty = @levels().first_where(((at, level)) => {
    level == 0 and (opened <= at < closed or (at == closed and at == @week.gauge.at))
  })

  warning = @reply.lines().first_where(line => line.contains("may have been empty"))
  expect (warning is none) == (empty is none)
  if empty is some((at, _)) { expect (warning else "").ends_with(" {typed(at)}.") }
}

// The week's end, less its last night if the tank can hold that night's inflow.
fn Hillside.last_end(self) -> Int {
  can_hold = 8 * 60 * @week.gauge.inflow + @reserve <= @week.gauge.smallest_tank
  @week.start + week_length - if can_hold { 8 * 60 } else { 0 }
}

fn Hillside.check(edit self) {
  expect @state.owed() == @places().map(place => @owed(place))

  now = @now()
  level = @level()
  expect send(edit @state, "PLAN").contains("{typed(now)}: about {level} L")

  planned = @planned()
  expect planned == @turns
  expect planned.count(turn => turn.is_open) == @this_week().count(span => span.is_open)
  expect planned.all(turn => turn.is_open or turn.start >= now)
  expect planned.all(turn => not turn.pipes.is_suspended or turn.end <= now)
  expect @is_safe(planned, level)
  @check_trickles(planned)
  @check_notice(planned)
  @check_changes()

  // Nobody is sent out in the last night for water that could wait in the tank.
  expect planned.all(turn => turn.is_open or turn.end <= @last_end())

  // The pipes have an hour to drain after any turn that's over, whichever week it was in.
  ended = @spans.filter(span => not span.is_void and not span.is_open and span.week <= @week.start)
  for turn in planned.filter(turn => not turn.is_open) {
    expect ended.all(span => span.place != turn.place or span.end + 60 <= turn.start)
  }
}

// Whether any of this week's closed turns, or of these, gives the sector some water.
fn Hillside.is_watered(self, place: Place, planned: [Span]) -> Bool {
  closed = @this_week().filter(span => not span.is_open)
  dry = @open_turn(place).map(at => @spans[at].dry) else 0
  coming = planned.map(turn => Span { ..turn, dry: if turn.is_open { dry } else { 0 } })
  (closed + coming).any(span => span.place == place and span.liters() > 0)
}

// Whether this many minutes of water are worth filling a watered sector's pipes again.
fn Hillside.is_worth_a_turn(self, place: Place, minutes: Int) -> Bool {
  (minutes >= 15 and minutes >= @pipes[Int(place)].fill) or minutes >= @longest - minutes
}

// No pipes are filled for a trickle, unless that's all the water that their sector gets this week,
// or its neighbors are staying home for it.
fn Hillside.check_trickles(self, planned: [Span]) {
  for turn in planned.filter(turn => not turn.is_open and not @may_be_tiny.has(turn)) {
    if not @is_watered(turn.place, planned.filter(other => other != turn)) { continue }
    expect @is_worth_a_turn(turn.place, turn.end - turn.start - turn.pipes.fill)
  }
}

// A sector that's owed water and has no turn is told why, and that all of it carries forward.
fn Hillside.check_notice(edit self, planned: [Span]) {
  notice = send(edit @state, "NOTICE")
  for place in @places() {
    owed = @owed(place)
    if owed <= 0 or planned.any(turn => turn.place == place) { continue }

    pipes = @pipes[Int(place)]
    why = if pipes.is_suspended {
      "suspended"
    } else if @is_watered(place, []) and not @is_worth_a_turn(place, owed.ceil_div(pipes.flow)) {
      "too little for a turn"
    } else {
      "no turn fits"
    }

    expect notice.contains("{place.name}:\n    {why}, so its {owed} L carry forward")
  }
}

fn Span.hours(self) -> Text {
  day = ["Mon", "Tue", "Wed", "Thu", "Fri", "Sat", "Sun"][(@start + 360) / 1440 % 7]
  "{day} {typed(@start)}-{typed(@end)[11..]}"
}

// What CHANGES should say under a sector's name.
fn Hillside.changes_of(self, place: Place) -> Text {
  var lines = ""
  for posted in @standing().filter(turn => turn.place == place) {
    if not @turns.any(turn => turn.is_at(posted)) { lines.add("    was {posted.hours()}\n") }
  }

  for turn in @turns.filter(turn => turn.place == place and not turn.is_open) {
    if not @week.posted.any(posted => turn.is_at(posted)) { lines.add("    now {turn.hours()}\n") }
  }

  lines
}

fn Hillside.changed(self) -> List<Place> { @places().filter(place => @changes_of(place) != "") }

fn Hillside.changes_text(self) -> Text {
  @changed().map(place => "  {place.name}:\n{@changes_of(place)}").join("")
}

fn Hillside.posted_text(self) -> Text { "OK posted {@week.posted.size.with_noun("turn", "turns")}" }

// CHANGES has every difference from what's posted, and a revision names the same sectors.
fn Hillside.check_changes(edit self) {
  count = @changed().size.with_noun("sector", "sectors")
  expect send(edit @state, "CHANGES") == "{@changes_text()}OK {count}"

  names = @changed().map(place => place.name).join(", ")
  if @reply.contains("revised") and names != "" {
    expect @reply.contains("revised.\n  Changed from the notice: {names}.\n")
  } else {
    expect not @reply.contains("Changed")
  }
}

// Lives through some planned turns, from the tank's level now.
fn Hillside.is_safe(self, turns: [Span], level_now: Int) -> Bool {
  var level = level_now
  for minute in @now()..(turns.map(turn => turn.end).max() else 0) {
    open = turns.filter(turn => turn.start <= minute < turn.end)
    level += @week.gauge.inflow - open.sum(turn => turn.pipes.flow)
    level = min(level, @week.gauge.smallest_tank)
    if open.size > @valves or (not open.is_empty() and level < @reserve) { return false }
    if open.any(a => open.any(b => @clashes.has((a.place, b.place)))) { return false }
  }

  true
}

// Whether a turn of this length could begin on some hour, beside the others.
fn Hillside.has_room(self, others: List<Span>, place: Place, length: Int, by_day: Bool) -> Bool {
  level = @level()
  reported = @spans.filter(span => not span.is_void and span.week <= @week.start)
  own = (others + reported).filter(turn => turn.place == place)
  for start in @now().round_up(60)..=@last_end() - length by 60 {
    turn = @span(place, start, start + length)
    if by_day and turn.night_minutes() > 0 { continue }
    if own.any(other => turn.start < other.end + 60 and other.start < turn.end + 60) { continue }
    if @is_safe(others + [turn], level) { return true }
  }

  false
}

// The sectors that could use a turn, and whose valves aren't open already.
fn Hillside.waiting(self) -> List<Place> {
  @places().filter(place => {
    @owed(place) > 0 and not @pipes[Int(place)].is_suspended and @open_turn(place) is none
  })
}

// Whether a sector is owed less per household than another would be, if that were owed `liters`.
fn Hillside.needs_less(self, place: Place, other: Place, liters: Int) -> Bool {
  @owed(place) * @pipes[Int(other)].households < liters * @pipes[Int(place)].households
}

// Rule 3, from a neighbor's side: if we're left short, it isn't because of a less needy sector's
// turns.
fn Hillside.check_priority(self, planned: [Span]) {
  for place in @waiting() {
    own = planned.filter(turn => turn.place == place)
    short = @owed(place) - own.sum(turn => turn.liters())
    if short <= 0 { continue }

    pipes = @pipes[Int(place)]
    is_watered = @is_watered(place, planned)
    if is_watered and not @is_worth_a_turn(place, short.ceil_div(pipes.flow)) { continue }

    worthwhile = pipes.fill + if is_watered { max(pipes.fill, 15) } else { 1 }
    others = planned.filter(turn => turn.is_open or not @needs_less(turn.place, place, short))
    expect not @has_room(others, place, worthwhile, by_day: false)
  }
}

// Rule 5, from a neighbor's side: if somebody who's had fewer nights is waiting behind us, none of
// our new night turns could be by day.
fn Hillside.check_nights(self, planned: [Span], standing: [Span]) {
  for place in @waiting() {
    own = planned.filter(turn => turn.place == place)
    smallest = own.map(turn => turn.liters()).min() else continue
    owed_at_last_pick = @owed(place) - own.sum(turn => turn.liters()) + smallest
    is_spared = @waiting().any(other => {
      @nights(other) < @nights(place) and @needs_less(other, place, owed_at_last_pick)
    })

    for night in own.filter(turn => is_spared and turn.night_minutes() > 0) {
      if standing.any(posted => night.is_inside(posted)) { continue }
      others = planned.filter(turn => turn != night)
      expect not @has_room(others, place, night.end - night.start, by_day: true)
    }
  }
}

// From a neighbor's side: our valve opened when we were told that it would, so it runs until we
// were told that it would, unless that's unsafe or more than we're owed.
fn Hillside.open_on_time(edit self, turn: Span) {
  @open(turn.place, turn.start)
  expect not @reply.contains("isn't this sector's turn")

  open = @planned().filter(other => other.is_open)
  own = open.first_where(other => other.place == turn.place) else panic("it has just been opened")
  others = open.filter(other => other != own)
  is_owed = @owed(turn.place) > turn.liters() - turn.pipes.flow
  if is_owed and @is_safe(others + [turn], @level()) { expect own.end >= turn.end }

  // Nor does it run on into hours that we were never given.
  given = @week.posted.filter(other => other.place == turn.place and other.start == turn.start)
  expect own.end <= @now() or (given + [turn]).any(other => own.end <= other.end)
}

// The planned turns whose valves could be opened for them.
fn Hillside.ready(self) -> List<Span> { @turns.filter(turn => @open_turn(turn.place) is none) }

// TURNS lists a week's turns if it's given the week's first day, and refuses any other.
fn Hillside.check_turns_listed(edit self, start: Int) {
  reply = send(edit @state, "TURNS {date_of(start)}")
  if start == @week.start or @finished.any(week => week.start == start) {
    count = @spans.count(span => not span.is_void and span.week == start)
    expect reply.contains("OK {count} turn")
  } else {
    expect reply.starts_with("ERR missing")
  }
}

fn begin(level: Few, inflow: Few) -> Hillside {
  var hillside = Hillside { state: state_after("TANK 30000 4000\nVALVES 2") }
  hillside.describe(:alto, Pipes { households: 7, flow: 50, fill: 20 })
  hillside.describe(:bajo, Pipes { households: 3, flow: 60, fill: 5 })
  hillside.describe(:loma, Pipes { households: 11, flow: 25, fill: 0 })
  hillside.set(:clash(:alto, :bajo, true))
  hillside.begin_week(0, 12 - level, inflow)
  hillside
}

test "whatever is reported, the printed plan is safe and fair, and not a liter is lost" (
  level: Few,
  inflow: Few,
  steps: [Step; 24],
) {
  set_time_limit(120s)
  var hillside = begin(level, inflow)
  hillside.check()
  for step in steps {
    hillside.take_step(step)
    hillside.check()
  }

  for day in -1..60 { hillside.check_turns_listed(day * 1440) }
}

test "a move is made exactly when the hillside can take it, whatever is reported in between" (
  level: Few,
  inflow: Few,
  rounds: [([(Few, Target); 4], Step); 5],
) {
  set_time_limit(120s)
  var hillside = begin(level, inflow)
  for (moves, step) in rounds {
    for (turn, target) in moves {
      hillside.take_step(:move(turn, target))
      hillside.check()
    }

    hillside.take_step(step)
    hillside.check()
  }
}

// This doesn't ask the planner what's right. The last reading has the turns revised.
test "whatever is reported, the neediest aren't left short, and those who had nights are spared" (
  level: Few,
  inflow: Few,
  first_night: Place,
  steps: [Step; 8],
) {
  set_time_limit(120s)
  var hillside = begin(level, inflow)
  hillside.open(first_night, 16 * 60)
  hillside.close(first_night, 16 * 60 + 10)
  for step in steps { hillside.take_step(step) }

  hillside.take_step(:reading(level, inflow, :soon(1), false))
  revised = hillside.planned()
  hillside.check_priority(revised)
  hillside.check_nights(revised, hillside.standing())

  hillside.replan()
  planned = hillside.planned()
  hillside.check_priority(planned)
  hillside.check_nights(planned, [])
}

// This doesn't ask the planner what's right, or use the account's rule for a valve's length.
test "a valve that opens as posted and planned keeps its hours, whatever is entered first" (
  level: Few,
  inflow: Few,
  steps: [Step; 3],
  rounds: [[(News, Minutes); 3]; 4],
) {
  set_time_limit(120s)
  var hillside = begin(level, inflow)
  for step in steps { hillside.take_step(step) }

  for later in rounds {
    hillside.take_step(:post)
    turn = hillside.ready().first() else break
    for (news, minutes) in later {
      hillside.hear(news, turn.start + minutes.ceil_div(2), turn.place)
    }

    hillside.open_on_time(turn)
    hillside.close(turn.place, turn.end)
  }
}

// Nor does this. Short turns and dry taps leave a sector with turns of different lengths.
test "a valve that opens as planned keeps its hours, whichever turns were missed before it" (
  level: Few,
  inflow: Few,
  rounds: [(Step, Few, Minutes); 5],
) {
  set_time_limit(120s)
  var hillside = begin(level, inflow)
  for (step, number, length) in rounds {
    hillside.take_step(step)
    ready = hillside.ready()
    if ready.is_empty() { continue }

    turn = ready[number % ready.size]
    hillside.open_on_time(turn)
    hillside.close(turn.place, turn.start + length)
  }
}

// This is what the neighbors complained of. It doesn't ask the planner what's right.
test "if valves are up to ten minutes late, and water is no limit, every posted turn is kept" (
  delays: [Few; 16],
) {
  var hillside = Hillside { state: state_after("TANK 900000 4000"), capacity: 900_000, valves: 1 }
  for at, place in Place.all {
    hillside.describe(place, Pipes { households: 7 + at, flow: 70 + 3 * at, fill: 5 * at })
  }

  hillside.begin_week(0, 3, 0)
  notice = hillside.planned()
  expect notice.size >= 12
  for at, posted in notice {
    next = hillside.planned().first_where(turn => turn.is_inside(posted)) else panic("it was moved")
    hillside.open(next.place, next.start + delays[at % 16] % 11)
    _ = hillside.follow_plan()
    hillside.check()
  }
}

test "a week that goes as planned keeps to its notice, and pays nearly all of the share" {
  var hillside = begin(each(0, 9), each(1, 12))
  notice = hillside.planned()
  while hillside.follow_plan() {}

  expect hillside.spans.map(span => Span { ..span, length: 0 }) == notice
  for place in hillside.places() {
    expect hillside.owed(place) * 20 < hillside.promised[Int(place)]
  }
}

test "no line that begins with a command can crash the console" (
  verb: protocol.Verb,
  words: List<Few>,
  junk: Text,
) {
  samples = ["alto", "1", "0", "2027-01-11", "06:00", "OF", "9223372036854775807", "1000000000"]
  var state = two_valve_week(), line = verb.name + " "
  for word in words.first_items(5) { line.add("{samples.get(word) else junk[..]} ") }

  last = send(edit state, line).lines().last() else ""
  expect last.starts_with("OK") or last.starts_with("ERR")
}
