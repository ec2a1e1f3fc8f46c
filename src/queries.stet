// The commands that only read.
import ./protocol { Query, Verb }
import ./reply { Reply }
import ./state { State }

// Returns the reply.
pub fn run(state: State, query: Query) -> Text {
  match query {
    :help => help()
    :sectors => sectors(state)
  }
}

fn help() -> Text {
  var reply = Reply()
  reply.add_table(Verb.all.map(verb => row([verb.usage(), verb.purpose])))
  reply.ok()
}

fn sectors(state: State) -> Text {
  var rows: List<List<Text>> = [["sector", "households", "L/min", "fill"]]
  for sector in state.network.sectors {
    rows.push([sector.name, "{sector.households}", "{sector.flow}", "{sector.fill}"])
  }

  var reply = Reply()
  reply.add_table(rows, [:left, :right, :right, :right])
  reply.ok()
}

fn row(take cells: List<Text>) -> List<Text> { cells }
