// Takes a week from one phase to the next. A function that returns text returns the words for the
// reply's last line.
import ./calendar { FirstDay }
import ./notice
import ./planner { Need }
import ./reply { Reply }
import ./share
import ./state { State }
import ./units { Share }
import ./week { Grant, Reading, Week }

// A draft changes nothing in the ledger, and replaces any earlier draft.
pub fn draft(
  edit state: State,
  edit reply: Reply,
  first_day: FirstDay,
  reading: Reading,
  chosen_share: Share?,
) -> Text {
  network = state.network
  network.check_level(reading.level)

  var week = Week { first_day, share: 0, grants: [], reading, turns: [] }
  carried = state.needs()
  week.share = chosen_share else share.fair_share(network, week.outlook(), carried)
  week.grants = carried.map(need => Grant {
    carried: need.owed,
    added: network.sectors[need.sector].grant(week.share),
  })

  needs = carried.map(need => Need { ..need, owed: week.grants[need.sector].total() })
  week.turns = planner.allot(network, week.outlook(), needs)

  notice.write(edit reply, network, week, needs.map(need => need.owed))
  state.phase = :drafted(week)
  state.last_draft += 1
  "draft {state.last_draft}"
}

// Call this after changing anything that a plan depends on. A draft is dropped and not revised,
// so that the committee never approves turns that it hasn't seen.
pub fn revise(edit state: State, edit reply: Reply) {
  match state.phase {
    :between_weeks => {}
    :drafted(_) => {
      reply.add_line("Draft {state.last_draft} is out of date, and has been dropped.")
      state.phase = :between_weeks
    }
  }
}
