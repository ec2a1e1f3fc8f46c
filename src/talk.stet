// Handles one connection. A write gets its reply only once it's safely on disk, and a read sees
// only what's on disk.
import error
import net
import server/listener
import server/rules
import ./commands
import ./protocol { Command }
import ./queries
import ./reply
import ./state { database }

const max_line_size = 1_024

// An operator may leave the console open while a valve keeper walks up the hill.
pub const options: listener.Options = listener.Options { idle_timeout: 1h, shutdown_timeout: 4s }

pub fn handle_connection(edit connection: listener.Connection) {
  var is_stranger = true
  loop {
    connection.mark_idle()  // A shutdown doesn't wait for a connection that is between requests.
    line = connection.read_line(max_line_size)
    if line.trim().is_empty() { continue }

    request = protocol.parse(line) catch rejection {
      connection.send("{reply.refusal(rejection)}\n")

      // The client may be speaking another protocol, so its later lines mustn't run as commands.
      // Once it has shown that it speaks this one, an unknown word is just a slip of the finger.
      // A web page's request begins with one of this protocol's words.
      if is_stranger and (rejection.code is :unknown or line.starts_with("POST /")) { return }
      continue
    }

    is_stranger = false
    answer = match request {
      :query(query) => queries.run(database.state(), query) catch rejection {
        reply.refusal(rejection)
      }
      :command(command) => save(command) catch rejection { reply.refusal(rejection) }
      :quit => return connection.send("OK bye\n")
    }

    connection.send("{answer}\n")
  }
}

// Runs a command as one change to the store, and returns its reply.
fn save(command: Command) -> Text {
  database.change(
    rules.no_caller(),
    (state, _) => commands.run(edit state, command),
  ) catch error.Error(failure) {
    Log.line("can't save a change: {failure}")
    outcome = if failure.had_no_effect() { "nothing was saved" } else { "it may have been saved" }
    "ERR down {outcome}"
  }
}

pub fn send_goodbye(socket: net.Conn, reason: listener.EndReason) {
  match reason {
    :full => _ = Net.write(socket, "ERR down the server is full\n")
    :too_long => _ = Net.write(socket, "ERR bad a line has at most {max_line_size} bytes\n")
    :draining | :idle | :stopped(_) | :closed | :aborted => {}
  }
}
