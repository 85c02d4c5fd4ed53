// Decides when a tape is sent its replies.
//
// If a tape closes its connection with a reply unread, its own system resets the connection, and
// drops the prints that it had yet to transmit. So a tape is sent nothing until it shows by a SYNC
// that it reads, or until no more of its lines will be read.
import server/listener
import ./protocol

const max_held_refusals = 1000

pub type Replies {
  pub readonly is_holding: Bool = true,
  held: List<Text> = [],
  only_counted: Int = 0,  // The refusals that came after those that are held.
  // Why they can't be sent any more. It's kept, so that the lines that were read are still saved.
  pub readonly failure: listener.EndReason? = none,
}

pub fn Replies.new() -> Replies { Replies {} }

pub fn Replies.add_refusals(
  edit self,
  edit connection: listener.Connection,
  take lines: List<Text>,
) {
  claim @is_holding == old @is_holding
  claim if old @is_holding { listener.Connection.send never called }

  if not @is_holding { return @send(edit connection, lines.join("")) }
  for line in take lines {
    if @held.size < max_held_refusals { @held.push(line) } else { @only_counted += 1 }
  }
}

// Sends what was held back, and then `last`. From now on, nothing is held back.
pub fn Replies.release(edit self, edit connection: listener.Connection, last: Str) {
  held = replace(edit @held, []).join("")
  more = if @only_counted > 0 { protocol.more_refusals_line(@only_counted) } else { "" }
  @only_counted = 0
  @is_holding = false
  @send(edit connection, "{held}{more}{last}")
}

fn Replies.send(edit self, edit connection: listener.Connection, lines: Str) {
  if lines.is_empty() or @failure is not none { return }
  {
    connection.send(lines)
    connection.flush()  // Otherwise they may wait until later messages are saved.
  } catch reason {
    @failure = reason
  }
}
