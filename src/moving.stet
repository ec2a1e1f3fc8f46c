// Moves a planned turn to a time that the committee has agreed with its sector. Unlike a report,
// that's only a wish, so no other turn gives way to it.
import ./calendar { LocalTime, Minute, week_minutes }
import ./network { Network, SectorId }
import ./plan { Outlook, Turn }
import ./rejection { Rejection }
import ./reply { Reply }
import ./state { spares_last_night, State }
import ./timetable { deadline, rest_minutes }
import ./units { Name }
import ./week { Week }

// Returns the words for the reply's last line.
pub fn move_turn(
  edit state: State,
  edit reply: Reply,
  name: Name,
  from: LocalTime,
  to: LocalTime,
) -> Text {
  // **Moves.** The turn that's named goes to just the time that's asked, and keeps its length.
  claim if succeeds {
    (old state).phase is :running(was) and state.phase is :running(week) and any turn in was.turns {
      (old state).network.find(name) == turn.sector
        and calendar.minute_of(was.first_day, from) == turn.start
        and not turn.is_under_way
        and any moved in week.turns {
          calendar.minute_of(was.first_day, to) == moved.start
            and moved.end - moved.start == turn.end - turn.start
            and moved.sector == turn.sector
            and not moved.is_under_way
            and becomes(was, week, turn, moved, (old state).standing(was))
        }
    }
  }

  // Whatever was agreed, the plan is left safe, and nobody is given hours that have gone by, are
  // outside the week, or are too near their other planned turns for the pipes to drain.
  claim if succeeds and (old state).phase is :running(was) and state.phase is :running(week) {
    plan.is_safe(state.network, (old state).outlook(was), week.turns) and every turn in week.turns {
      was.turns.has(turn) or is_usable(turn, (old state).outlook(was).now, week.turns)
    }
  }

  claim if succeeds and spares_last_night(old state) { spares_last_night(state) }

  // Only the plan and what's posted change.
  claim if succeeds and (old state).phase is :running(was) and state.phase is :running(week) {
    week == Week { ..was, turns: week.turns, posted: week.posted }
  }

  var week = state.running_week()
  sector = state.network.id_of(name)
  turn = planned_turn(week, sector, from)
    else fail Rejection(:missing, "it has no planned turn that starts then and isn't yet open")

  outlook = state.outlook(week)
  moved = starting_at(week, outlook, turn, to)
  if moved.end > deadline(state.network, outlook) {
    fail Rejection(:bad, "it would run into the last night, whose water can wait in the tank")
  }

  if not is_rested(state, week, turn, moved) {
    fail Rejection(:bad, "it would come less than an hour from another of that sector's turns")
  }

  spec before = week
  withdrawn = replace_turn(edit week, turn, moved, state.standing(week))
  prove every other in week.turns {
    other == moved or (before.turns.has(other) and other != turn)
  }

  if not plan.is_safe(state.network, outlook, week.turns) {
    fail Rejection(:bad, why_unsafe(state.network, week, moved))
  }

  for lost in withdrawn {
    reply.add_line("No longer posted: {calendar.span_text(week.first_day, lost.start, lost.end)}.")
  }

  summary = turn_text(state.network, week, moved)
  state.phase = :running(week)
  summary
}

// No other planned turn comes or goes, and no other posted one, unless it's that sector's and
// either overlaps the old hours or is withdrawn.
spec fn becomes(before: Week, after: Week, turn: Turn, moved: Turn, standing: [Turn]) -> Bool {
  every other: Turn {
    is_gone = coincide(other, turn) or withdraws(before, other, turn, standing)
    after.turns.has(other) == (other == moved or (before.turns.has(other) and other != turn))
      and after.posted.has(other) == (other == moved or (before.posted.has(other) and not is_gone))
  }
}

spec fn withdraws(week: Week, other: Turn, turn: Turn, standing: [Turn]) -> Bool {
  standing.has(other)
    and other.sector == turn.sector
    and (every posted in week.posted { not coincide(posted, turn) })
    and (every planned in week.turns { not coincide(planned, other) })
}

spec fn coincide(a: Turn, b: Turn) -> Bool {
  a.sector == b.sector and a.start < b.end and b.start < a.end
}

spec fn is_usable(turn: Turn, now: Int, turns: [Turn]) -> Bool {
  now <= turn.start and turn.end <= 7 * 24 * 60 and every other in turns {
    if other.sector == turn.sector and other != turn {
      other.end + 60 <= turn.start or turn.end + 60 <= other.start
    }
  }
}

fn planned_turn(week: Week, sector: SectorId, when: LocalTime) -> Turn? {
  start = try calendar.minute_of(week.first_day, when)
  week.turns.first_where(turn => {
    turn.sector == sector and turn.start == start and not turn.is_under_way
  })
}

// The same turn at another time, which has to be in what's left of the week.
fn starting_at(week: Week, outlook: Outlook, turn: Turn, when: LocalTime) -> Turn {
  start = week.minute_in(when)
  if start < outlook.now {
    fail Rejection(:bad, "that's before now, which is {calendar.text(week.first_day, outlook.now)}")
  }

  end = start + turn.end - turn.start
  if end > week_minutes {
    last = calendar.text(week.first_day, week_minutes)
    fail Rejection(:bad, "it would end after the week does, on {last}")
  }

  Turn { ..turn, start, end }
}

// Whether the sector's pipes can drain between `moved` and each of its other turns.
fn is_rested(state: State, week: Week, turn: Turn, moved: Turn) -> Bool {
  from = moved.start - rest_minutes
  until = moved.end + rest_minutes
  is_near_planned = week.turns.any(other => {
    other.sector == turn.sector and other != turn and other.overlaps(from, until)
  })

  is_near_earlier = state.recent_runs(week.first_day).any(((_, run)) => {
    run.sector == turn.sector and run.closed_in(week.first_day) is some(closed) and closed > from
  })

  is_near_later = state.next_weeks_runs(week.first_day).any(((_, run)) => {
    run.sector == turn.sector and run.opened_in(week.first_day) < until
  })

  not (is_near_planned or is_near_earlier or is_near_later)
}

// Plans `moved` in place of `turn`, and posts it in place of whatever its sector had posted in the
// old hours. Returns the other posted turns that this withdraws.
fn replace_turn(edit week: Week, turn: Turn, moved: Turn, standing: [Turn]) -> List<Turn> {
  claim becomes(old week, week, turn, moved, standing)
  claim every other: Turn {
    result.has(other) == (other != moved and withdraws(old week, other, turn, standing))
  }

  // The new hours may be those of a turn that the sector lost, which then stays posted.
  withdrawn = turns_to_withdraw(week, turn, standing).filter(other => other != moved)

  week.turns.retain(other => other != turn)
  week.turns.push(moved)
  week.turns.sort_by(other => (other.start, other.sector))

  week.posted.retain(other => not other.shares_hours(turn) and not withdrawn.has(other))
  week.posted.push_unique(moved)
  week.posted.sort_by(other => (other.start, other.sector))
  withdrawn
}

// Moving a turn that overlaps no posted one withdraws the standing turns that its sector has lost.
// If they stayed posted they could come back, and take the water of the one that's agreed.
fn turns_to_withdraw(week: Week, turn: Turn, standing: [Turn]) -> List<Turn> {
  if week.posted.any(posted => posted.shares_hours(turn)) { return [] }
  standing.filter(other => {
    other.sector == turn.sector and not week.turns.any(planned => planned.shares_hours(other))
  })
}

// Explains why a plan with `moved` in it has failed the safety check.
fn why_unsafe(network: Network, week: Week, moved: Turn) -> Text {
  beside = week.turns.filter(other => other != moved and other.overlaps(moved.start, moved.end))
  if beside.first_where(other => network.clash(moved.sector, other.sector)) is some(other) {
    return "it can't run together with {turn_text(network, week, other)}"
  }

  for minute in moved.start..moved.end {
    open = beside.filter(other => other.overlaps(minute, minute + 1))
    if open.size >= network.max_open {
      return "no valve is free beside {open.map(turn => turn_text(network, week, turn)).join(", ")}"
    }
  }

  "the tank would fall below its reserve, in that turn or a later one"
}

fn turn_text(network: Network, week: Week, turn: Turn) -> Text {
  "{network.sectors[turn.sector].name} {calendar.span_text(week.first_day, turn.start, turn.end)}"
}
