// The commands that write. Each one edits a copy of the State, which is discarded if the command is
// rejected, so a command doesn't have to undo its earlier edits.
import ./protocol { Command }
import ./reply { Reply }
import ./state { State }

// Returns the reply.
pub fn run(edit state: State, command: Command) -> Text {
  match command {
    :sector(sector) => state.network.describe(sector)
  }

  Reply().ok()
}
