// The commands that write. Each one edits a copy of the State, which is discarded if the command is
// rejected, so a command doesn't have to undo its earlier edits.
import ./protocol { Command }
import ./reply { Reply }
import ./state { State }

// Returns the reply.
pub fn run(edit state: State, command: Command) -> Text {
  edit network = state.network
  match command {
    :tank(tank) => network.tank = tank
    :valves(count) => network.max_open = count
    :longest(minutes) => network.longest_turn = minutes
    :sector(sector) => network.describe(sector)
    :clash(a, b, is_clash) => network.set_clash(network.id_of(a), network.id_of(b), is_clash)
    :status(name, status) => network.sectors[network.id_of(name)].status = status
  }

  Reply().ok()
}
