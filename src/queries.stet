// The commands that only read.
import ./notice
import ./protocol { Query, Verb }
import ./reply { Reply }
import ./state { State }

// Returns the reply.
pub fn run(state: State, query: Query) -> Text {
  match query {
    :help => help()
    :sectors => sectors(state)
    :notice => current_notice(state)
  }
}

fn help() -> Text {
  var rows = List<List<Text>>(), reply = Reply()
  for verb in Verb.all { rows.push([verb.usage(), verb.purpose]) }

  reply.add_table(rows)
  reply.ok()
}

fn sectors(state: State) -> Text {
  network = state.network
  var reply = Reply()
  reply.add_line("Tank: {network.tank.capacity} L, with a reserve of {network.tank.reserve} L.")
  reply.add_line("Turns: {network.max_open} at a time, up to {network.longest_turn} min of water.")

  var rows: List<List<Text>> = [["sector", "households", "L/min", "fill", "status", "never with"]]
  for id, sector in network.sectors {
    var neighbors = List<Text>()
    for other_id, other in network.sectors {
      if network.clash(id, other_id) { neighbors.push(other.name) }
    }

    rows.push([
      sector.name,
      "{sector.households}",
      "{sector.flow}",
      "{sector.fill}",
      sector.status.name,
      neighbors.join(" "),
    ])
  }

  reply.add_table(rows, [:left, :right, :right, :right])
  reply.ok()
}

fn current_notice(state: State) -> Text {
  var reply = Reply()
  match state.phase {
    :between_weeks => {
      notice.write_shortfalls(edit reply, state.network, state.owed())
      reply.ok("between weeks")
    }
    :drafted(week) => {
      notice.write(edit reply, state.network, week, week.grants.map(grant => grant.total()))
      reply.ok("draft {state.last_draft}")
    }
  }
}
