// Which closing error a connection is sent as its last line, on either port.
import net
import server/listener
import ./protocol { Problem }

// A port's handler finds the first three, and sends their errors. It passes the listener's own
// reasons on, and their errors are sent by `send_goodbye`, since a full port runs no handler.
pub type Ending =
  | cant_save
  | not_a_command    // From an analyst, or from a connection that isn't known to be a tape.
  | unfinished_line  // A tape ended its side in the middle of a line.
  | by_listener(listener.EndReason)

table closing_error(ending: Ending) -> Problem? {
  :cant_save              => :down
  :not_a_command          => :unknown_command
  :unfinished_line        => :unfinished
  :by_listener(:too_long) => :too_long
  :by_listener(:full)     => :busy
  :by_listener(:draining | :idle | :stopped(_) | :closed | :aborted) => none
}

// It's empty if that ending has no closing error.
pub fn last_line(ending: Ending) -> Text {
  protocol.error_line(closing_error(ending) else return "")
}

pub fn send_goodbye(socket: net.Conn, reason: listener.EndReason) {
  line = last_line(:by_listener(reason))
  if not line.is_empty() { _ = Net.write(socket, line) }
}
