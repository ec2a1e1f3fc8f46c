// Takes a week from one phase to the next. A function that returns text returns the words for the
// reply's last line.
import time
import ./calendar { FirstDay }
import ./debts
import ./ledger { balance }
import ./network { Network }
import ./notice
import ./plan { Outlook }
import ./planner
import ./posting { Changes }
import ./rejection { Rejection }
import ./reply { count_text, Reply }
import ./share { Draft }
import ./state { spares_last_night, State }
import ./timetable { deadline }
import ./units { Share }
import ./week { Grant, Reading, Week }

// A draft changes nothing in the ledger, and replaces any earlier draft.
pub fn draft(
  edit state: State,
  edit reply: Reply,
  first_day: FirstDay,
  reading: Reading,
  chosen_share: Share?,
) -> Text {
  // **The notice.** It carries in each sector's whole debt, and adds one share for each household,
  // unless the sector has retired.
  claim if succeeds {
    state.phase is :drafted(drafted)
      and (chosen_share is none or drafted.share == chosen_share)
      and drafted.grants.size == state.network.sectors.size
      and every id, sector in state.network.sectors {
        drafted.grants[id].carried == balance(state.ledger, id)
          and drafted.grants[id].added
            == if sector.status is :retired | :dormant {
              0
            } else {
              drafted.share * sector.households
            }
      }
  }

  network = state.network
  check_no_week_running(state)
  check_week_is_free(state, first_day)

  var week = Week { first_day, share: 0, grants: [], reading, turns: [], posted: [] }
  outlook = state.outlook(week)
  carried = state.needs(first_day)
  week.share = chosen_share else share.fair_share(network, outlook, carried)
  week.grants = carried.map(need => Grant {
    carried: need.owed,
    added: network.sectors[need.sector].grant(week.share),
  })

  Draft { needs, turns } = share.draft(network, outlook, carried, week.share)
  week.turns = turns

  notice.write(edit reply, network, week, needs)
  state.phase = :drafted(week)
  state.last_draft += 1
  "draft {state.last_draft}"
}

fn check_no_week_running(state: State) {
  if state.phase is :running(week) {
    fail Rejection(:state, "the week of {week.first_day} is running, so FINISH it first")
  }
}

// No day gets two shares. Weeks needn't come in order, or one mistyped year would block them all.
fn check_week_is_free(state: State, first_day: FirstDay) {
  for other in state.finished.all().keys() {
    if time.days_between(other, first_day).abs() < 7 {
      fail Rejection(:state, "that overlaps the week of {other}")
    }
  }
}

pub fn approve(edit state: State, number: Int) -> Text {
  claim if succeeds { debts.adds_shares(old state, state) }

  check_no_week_running(state)
  :drafted(drafted) = state.phase else fail Rejection(:stale, "there's no draft, so DRAFT the week")
  if number != state.last_draft {
    fail Rejection(:stale, "the draft is now number {state.last_draft}, which NOTICE shows")
  }

  var week = drafted
  week.post()
  for sector, grant in week.grants {
    if grant.added > 0 {
      state.ledger.post(sector, :share(week.first_day), grant.added)
    }
  }

  summary = "week of {week.first_day}"
  state.phase = :running(week)
  summary
}

pub spec fn has_posted_plan(state: State) -> Bool {
  state.phase is :running(week) and week.posted == week.turns.filter(turn => not turn.is_under_way)
}

pub fn post(edit state: State) -> Text {
  var week = state.running_week()
  week.post()
  summary = "posted {count_text(week.posted.size, "turn")}"
  state.phase = :running(week)
  summary
}

// Plans the turns as if none had been posted, and posts them.
pub fn replan(edit state: State, edit reply: Reply) -> Text {
  claim if succeeds { spares_last_night(state) and has_posted_plan(state) }

  var week = state.running_week()
  week.turns = planner.allot(state.network, state.outlook(week), state.needs(week.first_day))
  notice.write_changes(edit reply, state.network, week, state.changes(week))
  state.phase = :running(week)
  post(edit state)
}

// The ledger is left as it is, so the water of any turn that didn't happen is still owed.
pub fn finish(edit state: State, edit reply: Reply, first_day: FirstDay) -> Text {
  claim succeeds
    == ((old state).phase is :running(week)
      and week.first_day == first_day
      and not week.turns.any(turn => turn.is_under_way))

  week = state.running_week()
  if first_day != week.first_day {
    fail Rejection(:stale, "the week that's running is that of {week.first_day}")
  }

  if week.turns.first_where(turn => turn.is_under_way) is some(turn) {
    fail Rejection(:state, "CLOSE {state.network.sectors[turn.sector].name} first")
  }

  state.finished.insert(first_day, Week { ..week, turns: [] })
  state.phase = :between_weeks
  notice.write_shortfalls(edit reply, state.network, state.owed())
  "between weeks"
}

pub fn reopen(edit state: State, edit reply: Reply, first_day: FirstDay) -> Text {
  check_no_week_running(state)
  week = state.finished.get(first_day)
    else fail Rejection(:missing, "no finished week starts on {first_day}")

  state.finished.remove(first_day)
  state.phase = :running(week)
  revise(edit state, edit reply)
  "week of {first_day}"
}

// Call this after changing anything that a plan depends on. A draft is dropped and not revised,
// so that the committee never approves turns that it hasn't seen.
pub fn revise(edit state: State, edit reply: Reply) {
  claim spares_last_night(state)

  match state.phase {
    :between_weeks => {}
    :drafted(_) => {
      reply.add_line("Draft {state.last_draft} is out of date, and has been dropped.")
      state.phase = :between_weeks
    }
    :running(week) => carry_on(edit state, edit reply, copy week, may_keep_turns: false)
  }
}

// Saves the running week. Neighbors have read the notice, so with `may_keep_turns` its turns stay
// exactly as they are, unless something is wrong with them. Otherwise they're revised, around
// what's posted.
pub fn carry_on(edit state: State, edit reply: Reply, take week: Week, may_keep_turns: Bool) {
  claim spares_last_night(state)  // This holds even if an earlier version saved the plan.

  outlook = state.outlook(week)

  // What overflowed a smaller tank stays lost if the tank is made bigger again.
  week.reading.capacity = outlook.capacity

  if not (may_keep_turns and can_be_followed(state.network, outlook, week)) {
    standing = state.standing(week)
    turns = planner.allot(state.network, outlook, state.needs(week.first_day), standing)
    if turns != week.turns {
      week.turns = turns
      notice.write_revision(edit reply, state.network, Changes(week, standing))
    }
  }

  notice.write_advice(edit reply, state.network, week, outlook)
  state.phase = :running(week)
}

// Turns that an earlier version saved may be unsafe, so that the store would refuse a report along
// with them, or be in a last night that's now spared.
fn can_be_followed(network: Network, outlook: Outlook, week: Week) -> Bool {
  not is_behind(week, outlook)
    and plan.is_safe(network, outlook, week.turns)
    and week.turns.all(turn => turn.is_under_way or turn.end <= deadline(network, outlook))
}

// Whether a valve should have been opened or closed before now, and wasn't.
fn is_behind(week: Week, outlook: Outlook) -> Bool {
  week.turns.any(turn => outlook.now > if turn.is_under_way { turn.end } else { turn.start })
}
