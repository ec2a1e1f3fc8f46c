// What a generated session expects of the console's replies, going by its own logbook.
import ./console { send }
import ./logbook { date_of, Logbook, minute_from, Place, Span, typed }
import ./state { State }

// The turns that PLAN prints.
pub fn printed_turns(edit state: State, book: Logbook) -> List<Span> {
  var turns = List<Span>()
  for line in send(edit state, "PLAN").lines() {
    words = line.words().list()
    [name, _, day, clocks, ..] = words else continue
    place = Place.from_name(name) else continue
    start = minute_from(day, clocks[..5])
    is_open = line.ends_with("open now")
    end = if words[4] == "to" {
      minute_from(words[6], words[7][..5])
    } else {
      start + (minute_from(day, clocks[6..11]) - start).floor_mod(1440)
    }

    turns.push(Span { ..book.span(place, start, end), is_open })
  }

  turns
}

// Compares what the console says now with the logbook. `reply` is its answer to the last command.
pub fn check_console(edit state: State, book: Logbook, reply: Str) {
  expect state.owed() == book.places().map(place => book.owed(place))

  now = book.now()
  level = book.level()
  expect send(edit state, "PLAN").contains("{typed(now)}: about {level} L")

  planned = printed_turns(edit state, book)
  expect planned == book.turns
  expect planned.count(turn => turn.is_open) == book.this_week().count(span => span.is_open)
  expect planned.all(turn => turn.is_open or turn.start >= now)
  expect planned.all(turn => not turn.pipes.is_suspended or turn.end <= now)
  expect book.is_safe(planned, level)
  check_trickles(book, planned)
  check_notice(edit state, book, planned)
  check_changes(edit state, book, reply)

  // Nobody is sent out in the last night for water that could wait in the tank.
  expect planned.all(turn => turn.is_open or turn.end <= book.last_end())

  // The pipes have an hour to drain after any turn that's over, whichever week it was in.
  ended = book.spans.filter(
    span => not span.is_void and not span.is_open and span.week <= book.week.start
  )
  for turn in planned.filter(turn => not turn.is_open) {
    expect ended.all(span => span.place != turn.place or span.end + 60 <= turn.start)
  }
}

// No pipes are filled for a trickle, unless that's all the water that their sector gets this week,
// or its neighbors are staying home for it.
fn check_trickles(book: Logbook, planned: [Span]) {
  for turn in planned.filter(turn => not turn.is_open and not book.may_be_tiny.has(turn)) {
    if not book.is_watered(turn.place, planned.filter(other => other != turn)) { continue }
    expect book.is_worth_a_turn(turn.place, turn.end - turn.start - turn.pipes.fill)
  }
}

// A sector that's owed water and has no turn is told why, and that all of it carries forward.
fn check_notice(edit state: State, book: Logbook, planned: [Span]) {
  notice = send(edit state, "NOTICE")
  for place in book.places() {
    owed = book.owed(place)
    if owed <= 0 or planned.any(turn => turn.place == place) { continue }

    pipes = book.pipes[Int(place)]
    why = if pipes.is_suspended {
      "suspended"
    } else if book.is_watered(place, [])
        and not book.is_worth_a_turn(place, owed.ceil_div(pipes.flow)) {
      "too little for a turn"
    } else {
      "no turn fits"
    }

    expect notice.contains("{place.name}:\n    {why}, so its {owed} L carry forward")
  }
}

// CHANGES has every difference from what's posted, and a revision names the same sectors.
fn check_changes(edit state: State, book: Logbook, reply: Str) {
  count = book.changed().size.with_noun("sector", "sectors")
  expect send(edit state, "CHANGES") == "{book.changes_text()}OK {count}"

  names = book.changed().map(place => place.name).join(", ")
  if reply.contains("revised") and names != "" {
    expect reply.contains("revised.\n  Changed from the notice: {names}.\n")
  } else {
    expect not reply.contains("Changed")
  }
}

// A CLOSE never charges for minutes at an empty tank without saying when they began.
pub fn check_empty_tank(book: Logbook, reply: Str, opened: Int, closed: Int) {
  empty = book.levels().first_where(((at, level)) => {
    level == 0 and (opened <= at < closed or (at == closed and at == book.week.gauge.at))
  })

  warning = reply.lines().first_where(line => line.contains("may have been empty"))
  expect (warning is none) == (empty is none)
  if empty is some((at, _)) { expect (warning else "").ends_with(" {typed(at)}.") }
}

// TURNS lists a week's turns if it's given the week's first day, and refuses any other.
pub fn check_turns_listed(edit state: State, book: Logbook, start: Int) {
  reply = send(edit state, "TURNS {date_of(start)}")
  if start == book.week.start or book.finished.any(week => week.start == start) {
    count = book.spans.count(span => not span.is_void and span.week == start)
    expect reply.contains("OK {count} turn")
  } else {
    expect reply.starts_with("ERR missing")
  }
}

// ## Fairness, from a neighbor's side

// Whether a turn of this length could begin on some hour, beside the others.
fn has_room(book: Logbook, others: List<Span>, place: Place, length: Int, by_day: Bool) -> Bool {
  level = book.level()
  reported = book.spans.filter(span => not span.is_void and span.week <= book.week.start)
  own = (others + reported).filter(turn => turn.place == place)
  for start in book.now().round_up(60)..=book.last_end() - length by 60 {
    turn = book.span(place, start, start + length)
    if by_day and turn.night_minutes() > 0 { continue }
    if own.any(other => turn.start < other.end + 60 and other.start < turn.end + 60) { continue }
    if book.is_safe(others + [turn], level) { return true }
  }

  false
}

// The sectors that could use a turn, and whose valves aren't open already.
fn waiting(book: Logbook) -> List<Place> {
  book.places().filter(place => {
    book.owed(place) > 0
      and not book.pipes[Int(place)].is_suspended
      and book.open_turn(place) is none
  })
}

// Whether a sector is owed less per household than another would be, if that were owed `liters`.
fn needs_less(book: Logbook, place: Place, other: Place, liters: Int) -> Bool {
  book.owed(place) * book.pipes[Int(other)].households < liters * book.pipes[Int(place)].households
}

// If we're left short, it isn't because of a less needy sector's turns.
pub fn check_priority(book: Logbook, planned: [Span]) {
  for place in waiting(book) {
    own = planned.filter(turn => turn.place == place)
    short = book.owed(place) - own.sum(turn => turn.liters())
    if short <= 0 { continue }

    pipes = book.pipes[Int(place)]
    is_watered = book.is_watered(place, planned)
    if is_watered and not book.is_worth_a_turn(place, short.ceil_div(pipes.flow)) { continue }

    worthwhile = pipes.fill + if is_watered { max(pipes.fill, 15) } else { 1 }
    others = planned.filter(turn => turn.is_open or not needs_less(book, turn.place, place, short))
    expect not has_room(book, others, place, worthwhile, by_day: false)
  }
}

// If somebody who's had fewer nights is waiting behind us, none of our new night turns could be by
// day.
pub fn check_nights(book: Logbook, planned: [Span], standing: [Span]) {
  for place in waiting(book) {
    own = planned.filter(turn => turn.place == place)
    smallest = own.map(turn => turn.liters()).min() else continue
    owed_at_last_pick = book.owed(place) - own.sum(turn => turn.liters()) + smallest
    is_spared = waiting(book).any(other => {
      book.nights(other) < book.nights(place) and needs_less(book, other, place, owed_at_last_pick)
    })

    for night in own.filter(turn => is_spared and turn.night_minutes() > 0) {
      if standing.any(posted => night.is_inside(posted)) { continue }
      others = planned.filter(turn => turn != night)
      expect not has_room(book, others, place, night.end - night.start, by_day: true)
    }
  }
}
