// Decides when a tape is sent its replies.
//
// If a tape closes its connection with a reply unread, its own system resets the connection, and
// drops the prints that it had yet to transmit. So a tape that may not be reading is left
// unanswered for as long as it's busy sending.
import server/listener
import ./burst

const pause = 100ms  // A tape that's silent for this long is taken to have no backlog.
const max_held_size = 64 << 10

pub type Replies {
  held: Text = "",
  is_tape_reading: Bool = false,
  // Why they can't be sent any more. It's kept, so that the lines that were read are still saved.
  pub readonly failure: listener.EndReason? = none,
}

pub fn Replies.new() -> Replies { Replies {} }

// From now on, nothing is held back.
pub fn Replies.expect_reading(edit self) { @is_tape_reading = true }

pub fn Replies.add(edit self, edit connection: listener.Connection, lines: Str) {
  @held.add(lines)
  if @is_tape_reading or @held.size > max_held_size { @send_held(edit connection) }
}

// Waits until the next line can be read. If the tape pauses first, it sends what's held instead.
pub fn Replies.send_if_paused(edit self, edit connection: listener.Connection) {
  if @held.is_empty() or burst.has_line_within(edit connection, pause) { return }
  @send_held(edit connection)
}

pub fn Replies.send_held(edit self, edit connection: listener.Connection) {
  lines = replace(edit @held, "")
  if lines.is_empty() or @failure is not none { return }
  {
    connection.send(lines)
    connection.flush()  // Otherwise they may wait until later messages are saved.
  } catch reason {
    @failure = reason
  }
}
