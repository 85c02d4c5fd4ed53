// Reads the lines of a tape that have arrived together, so that they can be saved together.
import tasks
import server/listener
import ./protocol { TapeLine, can_read_line, max_line_size }

const max_burst_size = 64 << 10  // In bytes. Analysts wait while a burst is applied.
const logged_size = 80           // How much of a line that's too long is kept for the log.

pub type Line = whole(List<u8>) | too_long(start: List<u8>)

pub fn Line.parse(self) -> TapeLine {
  match self {
    :whole(bytes) => protocol.parse_tape_line(bytes)
    :too_long(_) => :too_long
  }
}

// For the log.
pub fn Line.text(self) -> Text {
  match self {
    :whole(bytes) | :too_long(bytes) => bytes.utf8_lossy()
  }
}

// If the connection failed after these lines, `ending` says why.
pub data Burst { lines: List<Line>, ending: listener.EndReason? = none }

// A line is reported as soon as it's too long, since its end may be a long time coming. The rest of
// it is dropped as it arrives.
pub type Reader { pub readonly is_skipping: Bool = false }

pub fn Reader.new() -> Reader { Reader {} }

// Waits for one line, or for more of the one that's being skipped, and takes the lines behind it
// that needn't be waited for.
pub fn Reader.read(edit self, edit connection: listener.Connection) -> Burst {
  spec was_in_step = (old self).is_in_step(old connection)
  claim if was_in_step { @is_in_step(connection) }
  claim before listener.Connection.read_line(reading, _) {
    if was_in_step { is_between_lines(reading.consumed) }
  }

  var lines = List<Line>(), size = 0
  if not @is_skipping {
    lines.push(@read_line(edit connection))
  } else if connection.buffered_size() == 0 {
    connection.fill_buffer()  // If `skip_line` failed here, no held reply could be sent after it.
  }

  {
    while size < max_burst_size {
      invariant if was_in_step { @is_in_step(connection) }

      if @is_skipping and connection.buffered_size() > 0 {
        size += @skip_buffered(edit connection)
      } else if can_read_line(connection.buffered()) {
        line = @read_line(edit connection)
        if line is :whole(text) { size += text.size + 1 }
        lines.push(line)
      } else if connection.wait_for_more_input_or(tasks.Notify.new(), 0s, () => false)
          is :timed_out {
        break
      }
    }
  } catch reason {
    return Burst { lines, ending: reason }
  }

  Burst { lines }
}

fn Reader.read_line(edit self, edit connection: listener.Connection) -> Line {
  text = connection.read_line(max_line_size) catch :too_long {
    @is_skipping = true
    return :too_long(connection.buffered().first_items(logged_size))
  }

  :whole(text)
}

// Drops what has arrived of the line that's being skipped, and returns its size.
fn Reader.skip_buffered(edit self, edit connection: listener.Connection) -> Size {
  end = connection.buffered().find('\n')
  size = end.map(at => at + 1) else connection.buffered().size
  connection.skip(size)
  @is_skipping = end is none
  size
}

// Once a read has failed with :closed, says whether the tape ended its side in a line that's still
// owed a refusal.
pub fn Reader.has_unfinished_line(self, edit connection: listener.Connection) -> Bool {
  if @is_skipping { return false }

  // This fails if nothing is left, or if it was the listener that closed, at another protocol.
  rest = connection.read_some(max_burst_size) catch _ { return false }
  protocol.parse_tape_line(rest) is not :blank
}

pub spec fn is_between_lines(consumed: [u8]) -> Bool {
  consumed.is_empty() or consumed.last() == '\n'
}

// Says that the reader won't take the rest of a line for the start of one.
pub spec fn Reader.is_in_step(self, connection: listener.Connection) -> Bool {
  @is_skipping or is_between_lines(connection.consumed)
}
