// The commands that only read.
import ./calendar { FirstDay }
import ./ledger { Cause }
import ./notice
import ./protocol { Query, Verb }
import ./rejection { Rejection }
import ./reply { count_text, Reply }
import ./share
import ./state { State }
import ./units { Name }

const entries_per_page = 100

// Returns the reply.
pub fn run(state: State, query: Query) -> Text {
  match query {
    :help => help()
    :sectors => sectors(state)
    :notice => current_notice(state)
    :plan => remaining_turns(state)
    :changes => changed_turns(state)
    :turns(week) => reported_turns(state, week else state.running_week().first_day)
    :ledger(name, last) => entries(state, name, last)
  }
}

fn help() -> Text {
  var rows = List<List<Text>>(), reply = Reply()
  for verb in Verb.all { rows.push([verb.usage(), verb.purpose]) }

  reply.add_table(rows)
  reply.ok()
}

fn sectors(state: State) -> Text {
  network = state.network
  var reply = Reply()
  reply.add_line("Tank: {network.tank.capacity} L, with a reserve of {network.tank.reserve} L.")
  reply.add_line("Turns: {network.max_open} at a time, up to {network.longest_turn} min of water.")

  var rows: List<List<Text>> = [["sector", "households", "L/min", "fill", "status", "never with"]]
  for id, sector in network.sectors {
    var neighbors = List<Text>()
    for other_id, other in network.sectors {
      if network.clash(id, other_id) { neighbors.push(other.name) }
    }

    rows.push([
      sector.name,
      "{sector.households}",
      "{sector.flow}",
      "{sector.fill}",
      sector.status.name,
      neighbors.join(" "),
    ])
  }

  reply.add_table(rows, [:left, :right, :right, :right])
  reply.ok()
}

fn current_notice(state: State) -> Text {
  var reply = Reply()
  match state.phase {
    :between_weeks => {
      notice.write_shortfalls(edit reply, state.network, state.owed())
      reply.ok("between weeks")
    }
    :drafted(week) => {
      // A draft is dropped if a debt or a sector changes, so these are the needs that it was for.
      needs = share.with_share(state.network, state.needs(week.first_day), week.share)
      notice.write(edit reply, state.network, week, needs)
      reply.ok("draft {state.last_draft}")
    }
    :running(week) => {
      notice.write(edit reply, state.network, week, state.needs(week.first_day))
      reply.ok("approved")
    }
  }
}

fn remaining_turns(state: State) -> Text {
  week = if state.phase is :drafted(draft) { draft } else { state.running_week() }
  outlook = state.outlook(week)
  now = calendar.text(week.first_day, outlook.now)

  var reply = Reply(), rows = List<List<Text>>()
  reply.add_line(
    "As of {now}: about {outlook.level} L in the tank, gaining {outlook.inflow} L/min."
  )
  for turn in week.turns {
    rows.push([state.network.sectors[turn.sector].name, notice.describe(state.network, week, turn)])
  }

  reply.add_table(rows)
  notice.write_advice(edit reply, state.network, week, outlook)
  reply.ok(count_text(week.turns.size, "turn"))
}

fn changed_turns(state: State) -> Text {
  week = state.running_week()
  changes = state.changes(week)
  var reply = Reply()
  notice.write_changes(edit reply, state.network, week, changes)
  reply.ok(count_text(changes.sectors().size, "sector"))
}

fn reported_turns(state: State, first_day: FirstDay) -> Text {
  is_current = state.phase is :drafted(week) | :running(week) and week.first_day == first_day
  if not is_current and not state.finished.has(first_day) {
    fail Rejection(:missing, "no week starts on {first_day}")
  }

  runs = state.runs_in(first_day)
  var reply = Reply(), rows: List<List<Text>> = [["turn", "sector", "liters", "dry", "valve"]]
  for (number, run) in runs {
    times = match run.valve {
      :open(_) => "{calendar.text(first_day, run.opened)}, open now"
      :closed(at) => calendar.span_text(first_day, run.opened, at)
    }

    rows.push(["{number}", run.as_opened.name, "{run.delivered()}", "{run.dry}", times])
  }

  reply.add_table(rows, [:right, :left, :right, :right])
  reply.ok(count_text(runs.size, "turn"))
}

fn entries(state: State, name: Name, last: Int?) -> Text {
  sector = state.network.id_of(name)
  newest_first = state.ledger.entries.all()
    .under(sector)
    .through((sector, last else Int.max_value()))
    .reversed()
    .limit(entries_per_page)
    .to_list()

  var reply = Reply(), rows: List<List<Text>> = [["entry", "change", "owed", "cause"]]
  for ((_, number), entry) in newest_first.reversed() {
    rows.push(["{number}", "{entry.change}", "{entry.owed_after}", explain(entry.cause)])
  }

  reply.add_table(rows, [:right, :right, :right])
  reply.ok("owed {state.ledger.owed(sector)} L")
}

fn explain(cause: Cause) -> Text {
  match cause {
    :share(week) => "share for the week of {week}"
    :delivery(run) => "turn {run}"
    :dry_taps(run) => "dry taps in turn {run}"
    :voided(run) => "turn {run} voided"
    :canceled(reason) => "canceled: {reason}"
  }
}
