// Why a request was refused. A request that's refused changes nothing.

pub type Code =
  | unknown  // There's no such command.
  | usage    // The command has the wrong words after it.
  | bad      // A value is malformed or out of range.
  | missing  // What the command names doesn't exist.
  | state    // The week or the valve isn't in a state for this command.
  | stale    // The command was written for a draft or a balance that has since changed.
  | full     // A quota has been reached.

// The code is for scripts, and the message is for the operator.
pub data Rejection { code: Code, message: Text }

pub fn Rejection.new(code: Code, take message: Text) -> Rejection { Rejection { code, message } }
