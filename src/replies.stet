// Decides when a tape is sent its replies.
//
// If a tape closes its connection with a reply unread, its own system resets the connection, and
// drops the prints that it had yet to transmit. So a tape that may not be reading is left
// unanswered for as long as it's busy sending.
import tasks
import server/listener
import ./protocol { has_whole_line, max_line_size }

const pause = 100ms  // A tape that's silent for this long is taken to have no backlog.
const max_held_size = 64 << 10

pub type Replies {
  held: Text = "",
  is_tape_reading: Bool = false,
  // Why they can't be sent any more. It's kept, so that the lines that were read are still saved.
  pub readonly failure: listener.EndReason? = none,
}

pub fn Replies.new() -> Replies { Replies {} }

// From now on, nothing is held back.
pub fn Replies.expect_reading(edit self) { @is_tape_reading = true }

pub fn Replies.add(edit self, edit connection: listener.Connection, lines: Str) {
  @held.add(lines)
  if @is_tape_reading or @held.size > max_held_size { @send_held(edit connection) }
}

// Waits until the next line can be read. If the tape pauses first, it sends what's held instead.
pub fn Replies.send_if_paused(edit self, edit connection: listener.Connection) {
  while not @held.is_empty()
      and not has_whole_line(connection.buffered())
      and connection.buffered_size() < max_line_size {
    if connection.wait_for_more_input_or(tasks.Notify.new(), pause, () => false) is :timed_out {
      @send_held(edit connection)
    }
  }
}

pub fn Replies.send_held(edit self, edit connection: listener.Connection) {
  lines = replace(edit @held, "")
  if lines.is_empty() or @failure is not none { return }
  {
    connection.send(lines)
    connection.flush()  // Otherwise they may wait until later messages are saved.
  } catch reason {
    @failure = reason
  }
}
