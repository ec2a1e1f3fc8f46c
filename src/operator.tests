// The operator of a generated session, who types each step at the console, expects it to be
// accepted exactly if it's valid, and notes it in a logbook. `begin_week` hands that logbook to the
// program's own `fair_share`, which share.tests checks.
import ./checks
import ./console { send, state_after }
import ./ledger { Entry }
import ./logbook { date_of, Gauge, Logbook, Pipes, Place, Span, typed, week_length, WeekNotes }
import ./run { Run }
import ./share
import ./state { Phase, State }

pub type Few = Int where 0 <= it <= 12
pub type Minutes = Int where 1 <= it <= 400

pub type Step =
  | as_planned(times: Few)  // Whatever the plan says comes next is done on time.
  | open(Place, When)
  | close(Place, When)
  | whole_turn(Place, When, length: Minutes)
  | dry(turn: Few, households: Few)
  | void(turn: Few)
  | reading(level: Few, inflow: Few, When, is_instead: Bool)
  | now(When)
  | cancel(Place, liters: Minutes)
  | tank(size: Few, reserve: Few)
  | set(Change)
  | post
  | replan
  | move(turn: Few, Target)
  | next_week(level: Few, inflow: Few, has_gap: Bool, meanwhile: Change)
  | reopen(week: Few, meanwhile: Change)

// What may be entered while word of an opening is still on its way.
pub type News = now | reading(level: Few) | open(Place) | close(Place)

// The time on a report, which may be earlier than that on the one before.
pub type When = soon(Minutes) | much_later(Minutes) | earlier(Minutes) | around_weeks_end(Minutes)

// Where a turn is moved to. The last three are within a minute of some limit, or right on it.
pub type Target =
  | to(When)
  | nudged(Minutes)
  | after(turn: Few, is_rested: Bool, slip: Few)
  | ahead_of(turn: Few, is_rested: Bool, slip: Few)
  | last(slip: Few)

pub type Change =
  | valves(Few)
  | longest(Minutes)
  | sector(Place, households: Few, flow: Few, fill: Few)
  | clash(Place, Place, is_clash: Bool)
  | suspend(Place)
  | retire(Place)
  | resume(Place)

pub data Operator {
  state: State,
  book: Logbook = Logbook {},
  reply: Text = "",  // The answer to the last line that was told.
}

// Expects a line to be accepted exactly if it's valid, and returns whether it is. Then sends it
// again, as an operator does when a reply is lost, and expects that to change nothing.
fn Operator.tell(edit self, line: Str, is_valid: Bool = true) -> Bool {
  @reply = send(edit @state, line)
  expect @reply.starts_with("ERR") == not is_valid
  once = @records()
  _ = send(edit @state, line)
  expect @records() == once
  is_valid
}

fn Operator.records(self) -> (Phase, List<Entry>, List<Run>) {
  (@state.phase, @state.ledger.entries.all().values(), @state.runs.all().values())
}

pub fn Operator.planned(edit self) -> List<Span> { checks.printed_turns(edit @state, @book) }

pub fn Operator.check(edit self) { checks.check_console(edit @state, @book, @reply) }

// ## Commands

pub fn Operator.open(edit self, place: Place, at: Int) {
  is_valid = @book.has(place)
    and @book.open_turn(place) is none
    and 0 <= at - @book.week.start < week_length
    and not @book.has_counted(place, at, at + 1)

  if not @tell("OPEN {place.name} {typed(at)}", is_valid) { return }
  due = @book.opened_for(place, at)
  expect @reply.contains("isn't this sector's turn") == (due is none)
  length = due.map(turn => turn.end - turn.start) else 0
  @book.spans.push(Span { ..@book.span(place, at, at), is_open: true, length })

  index = @book.turns.find_where(turn => turn.place == place and turn.start == at)
    else return @book.revise()

  @book.turns[index].is_open = true
  @book.revise_if_overdue()
}

pub fn Operator.close(edit self, place: Place, at: Int) {
  line = "CLOSE {place.name} {typed(at)}"
  index = @book.open_turn(place) else {
    _ = @tell(line, is_valid: false)
    return
  }

  start = @book.spans[index].start
  is_valid = @book.can_report(at) and at > start and not @book.has_counted(place, start, at)
  if not @tell(line, is_valid) { return }
  @book.spans[index] = Span { ..@book.spans[index], end: at, is_open: false }
  checks.check_empty_tank(@book, @reply, start, at)

  planned = @book.turns.find_where(turn => turn.place == place and turn.is_open and turn.end == at)
    else return @book.revise()

  _ = @book.turns.remove(planned)
  @book.revise_if_overdue()
}

pub fn Operator.begin_week(edit self, start: Int, level: Few, inflow: Few) {
  @book.week = WeekNotes { start, clock: start, gauge: @gauge_of(start, level, inflow) }

  draft = send(edit @state, "DRAFT {date_of(start)} {@book.week.gauge.level} {inflow}")
  ration = share.fair_share(@book.network(), @book.outlook(), @book.needs())
  expect draft.contains(": {ration} L per household")
  _ = @tell("APPROVE {@state.last_draft}")
  for at, pipes in @book.pipes {
    if not pipes.is_retired { @book.promised[at] += ration * pipes.households }
  }

  @book.plan_around([])
  @book.post()
}

// Closes any open valves, since the week can't be finished until they are.
fn Operator.finish_week(edit self, meanwhile: Change) -> Bool {
  line = "FINISH {date_of(@book.week.start)}"
  for span in @book.this_week().filter(span => span.is_open) {
    _ = @tell(line, is_valid: false)
    @close(span.place, max(@book.now(), span.start + 1))
  }

  if not @tell(line, not @book.this_week().any(span => span.is_open)) { return false }
  @book.finished.push(@book.week)
  @set(meanwhile)
  true
}

fn Operator.reopen(edit self, index: Size) {
  @book.week = @book.finished.remove(index)
  @book.week.gauge.smallest_tank = min(@book.week.gauge.smallest_tank, @book.capacity)
  _ = @tell("REOPEN {date_of(@book.week.start)}")
  @book.revise()
}

pub fn Operator.replan(edit self) {
  open = @book.turns.filter(turn => turn.is_open)
  _ = @tell("REPLAN")
  @book.plan_around([])
  changes = @book.changes_text()
  @book.post()
  expect @reply == changes + @book.posted_text()

  // The reply gives no times for closing, so none may have moved.
  expect @book.turns.filter(turn => turn.is_open) == open
}

fn Operator.move(edit self, turn: Span, start: Int) {
  moved = Span { ..turn, start, end: start + turn.end - turn.start }
  others = @book.turns.filter(other => other != turn)
  line = "MOVE {turn.place.name} {typed(turn.start)} TO {typed(start)}"
  if not @tell(line, not turn.is_open and @book.can_move(moved, others)) {
    expect @reply.starts_with(if turn.is_open { "ERR missing" } else { "ERR bad" })
    return
  }

  withdrawn = @book.withdrawn_by(turn).filter(posted => not posted.is_at(moved))
  lines = withdrawn.map(posted => "  No longer posted: {posted.hours()}.\n").join("")
  expect @reply == "{lines}OK {turn.place.name} {moved.hours()}"
  @book.turns = (others + [moved]).sorted_by(span => (span.start, Int(span.place)))
  if @book.may_be_tiny.has(turn) { @book.may_be_tiny.push(moved) }

  rest = @book.week.posted.filter(posted => {
    not posted.overlaps_own(turn) and not withdrawn.has(posted) and not posted.is_at(moved)
  })

  @book.week.posted = (rest + [moved]).sorted_by(span => (span.start, Int(span.place)))
}

fn Operator.gauge_of(self, at: Int, twelfths: Few, inflow: Few) -> Gauge {
  Gauge { at, level: @book.capacity * twelfths / 12, inflow, smallest_tank: @book.capacity }
}

fn Operator.enter_reading(edit self, gauge: Gauge, is_instead: Bool) {
  word = if is_instead { "INSTEAD" } else { "" }
  is_valid = @book.can_report(gauge.at) and (is_instead or gauge.at >= @book.week.gauge.at)
  if @tell("READING {gauge.level} {gauge.inflow} {typed(gauge.at)} {word}", is_valid) {
    @book.week.gauge = gauge
    @book.revise()
  }
}

fn Operator.move_clock(edit self, at: Int) {
  before = @book.now()
  if @tell("NOW {typed(at)}", @book.can_report(at)) { @book.week.clock = at }
  if @book.now() < before { @book.revise() } else { @book.revise_if_overdue() }
}

pub fn Operator.describe(edit self, place: Place, pipes: Pipes) {
  line = "SECTOR {place.name} {pipes.households} {pipes.flow} {pipes.fill}"
  if not @tell(line, @book.open_turn(place) is none) { return }
  if @book.has(place) {
    was = @book.pipes[Int(place)]
    @book.pipes[Int(place)] = Pipes {
      ..pipes,
      is_suspended: was.is_suspended,
      is_retired: was.is_retired,
    }
  } else {
    @book.pipes.push(pipes)
  }
}

fn Operator.set(edit self, change: Change) {
  match change {
    :valves(count) => if @tell("VALVES {count % 4}", count % 4 > 0) { @book.valves = count % 4 }
    :longest(minutes) => if @tell("LONGEST {minutes + 59}") { @book.longest = minutes + 59 }
    :sector(place, households, flow, fill) =>
      @describe(place, Pipes { households: households + 1, flow: flow * 7 + 20, fill: fill * 3 })
    :clash(a, b, is_clash) => {
      verb = if is_clash { "CLASH" } else { "UNCLASH" }
      if @tell("{verb} {a.name} {b.name}", a != b and @book.has(a) and @book.has(b)) {
        @book.clashes.retain(pair => pair != (a, b) and pair != (b, a))
        if is_clash { @book.clashes.extend([(a, b), (b, a)]) }
      }
    }
    :suspend(place) => if @tell("SUSPEND {place.name}", @book.has(place)) {
      @book.pipes[Int(place)].is_suspended = true
    }
    :retire(place) => if @tell("RETIRE {place.name}", @book.has(place)) {
      @book.pipes[Int(place)].is_retired = true
    }
    :resume(place) => if @tell("RESUME {place.name}", @book.has(place)) {
      @book.pipes[Int(place)].is_suspended = false
      @book.pipes[Int(place)].is_retired = false
    }
  }
}

// ## Steps

// Returns false if the plan has nothing left to do.
pub fn Operator.follow_plan(edit self) -> Bool {
  next = @planned().min_by(turn => if turn.is_open { (turn.end, 0) } else { (turn.start, 1) })
    else return false

  if next.is_open {
    @close(next.place, max(next.end, next.start + 1))
  } else {
    @open(next.place, next.start)
  }

  true
}

fn Operator.time_of(self, when: When) -> Int {
  match when {
    :soon(minutes) => @book.now() + minutes - 1
    :much_later(minutes) => @book.now() + minutes * 7
    :earlier(minutes) => @book.now() - minutes
    :around_weeks_end(minutes) => @book.week.start + week_length + minutes - 200
  }
}

fn Operator.start_for(self, turn: Span, target: Target) -> Int {
  length = turn.end - turn.start
  match target {
    :to(when) => @time_of(when)
    :nudged(minutes) => turn.start + minutes - 100
    :after(other, is_rested, slip) =>
      @book.turns[other % @book.turns.size].end + gap(is_rested, slip)
    :ahead_of(other, is_rested, slip) =>
      @book.turns[other % @book.turns.size].start - gap(is_rested, slip) - length
    :last(slip) => @book.last_end() - gap(false, slip) - length
  }
}

fn gap(is_rested: Bool, slip: Few) -> Int {
  (if is_rested { 60 } else { 0 }) + slip % 3 - 1
}

// Enters a report that isn't about this sector.
pub fn Operator.hear(edit self, news: News, at: Int, other_than: Place) {
  match news {
    :now => @move_clock(at)
    :reading(level) =>
      @enter_reading(@gauge_of(at, 12 - level, @book.week.gauge.inflow), is_instead: false)
    :open(place) => if place != other_than { @open(place, at) }
    :close(place) => if place != other_than { @close(place, at) }
  }
}

pub fn Operator.take_step(edit self, step: Step) {
  settings = @book.network()
  match step {
    :as_planned(times) => for _ in 0..=times % 4 {
      @check()
      _ = @follow_plan()
    }
    :open(place, when) => @open(place, @time_of(when))
    :close(place, when) => @close(place, @time_of(when))
    :whole_turn(place, when, length) => {
      start = @time_of(when)
      @open(place, start)
      @check()
      @close(place, start + length)
    }
    :dry(turn, households) => {
      number = turn % (@book.spans.size + 1) + 1
      is_valid = @book.turn(number) is some(span) and households <= span.pipes.households
      if @tell("DRY {number} {households}", is_valid)
          and @book.spans[number - 1].dry != households {
        @book.spans[number - 1].dry = households
        @book.revise()
      }
    }
    :void(turn) => {
      number = turn % (@book.spans.size + 1) + 1
      if @tell("VOID {number}", @book.turn(number) is not none) {
        @book.spans[number - 1].is_void = true
        @book.revise()
      }
    }
    :reading(level, inflow, when, is_instead) =>
      @enter_reading(@gauge_of(@time_of(when), level, inflow), is_instead)
    :now(when) => @move_clock(@time_of(when))
    :cancel(place, liters) => {
      owed = @book.owed(place)
      if @tell("CANCEL {place.name} {liters} OF {owed} by vote", liters <= owed) {
        @book.promised[Int(place)] -= liters
        @book.revise()
      }
    }
    :tank(size, reserve) => {
      @book.capacity = 6_000 + size * 4_000
      @book.reserve = reserve * 500
      @book.week.gauge.smallest_tank = min(@book.week.gauge.smallest_tank, @book.capacity)
      _ = @tell("TANK {@book.capacity} {@book.reserve}")
    }
    :set(change) => @set(change)
    :post => {
      _ = @tell("POST")
      @book.post()
      expect @reply == @book.posted_text()
    }
    :replan => @replan()
    :move(number, target) => if not @book.turns.is_empty() {
      turn = @book.turns[number % @book.turns.size]
      @move(turn, @start_for(turn, target))
    }
    :next_week(level, inflow, has_gap, meanwhile) => if @finish_week(meanwhile) {
      latest = @book.finished.map(week => week.start).max() else panic("one has just been finished")
      @begin_week(latest + week_length + (if has_gap { 10 * 1440 } else { 0 }), level, inflow)
    }
    :reopen(week, meanwhile) => if @finish_week(meanwhile) { @reopen(week % @book.finished.size) }
  }

  if @book.network() != settings { @book.revise() }
}

// From a neighbor's side: our valve opened when we were told that it would, so it runs until we
// were told that it would, unless that's unsafe or more than we're owed.
pub fn Operator.open_on_time(edit self, turn: Span) {
  @open(turn.place, turn.start)
  expect not @reply.contains("isn't this sector's turn")

  open = @planned().filter(other => other.is_open)
  own = open.first_where(other => other.place == turn.place) else panic("it has just been opened")
  others = open.filter(other => other != own)
  is_owed = @book.owed(turn.place) > turn.liters() - turn.pipes.flow
  if is_owed and @book.is_safe(others + [turn], @book.level()) { expect own.end >= turn.end }

  // Nor does it run on into hours that we were never given.
  given = @book.week.posted.filter(other => other.place == turn.place and other.start == turn.start)
  expect own.end <= @book.now() or (given + [turn]).any(other => own.end <= other.end)
}

// The planned turns whose valves could be opened for them.
pub fn Operator.ready(self) -> List<Span> {
  @book.turns.filter(turn => @book.open_turn(turn.place) is none)
}

// Describes three sectors, of which alto and bajo clash, and approves their first week.
pub fn begin(level: Few, inflow: Few) -> Operator {
  var operator = Operator { state: state_after("TANK 30000 4000\nVALVES 2") }
  operator.describe(:alto, Pipes { households: 7, flow: 50, fill: 20 })
  operator.describe(:bajo, Pipes { households: 3, flow: 60, fill: 5 })
  operator.describe(:loma, Pipes { households: 11, flow: 25, fill: 0 })
  operator.set(:clash(:alto, :bajo, true))
  operator.begin_week(0, 12 - level, inflow)
  operator
}
