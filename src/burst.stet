// Reads the lines of a tape that have arrived together, so that they can be saved together.
import tasks
import server/listener
import ./protocol { has_whole_line, max_line_size }

const max_burst_size = 64 << 10  // In bytes. Analysts wait while a burst is applied.

// If the connection failed after these lines, `ending` says why.
pub data Burst { lines: List<List<u8>>, ending: listener.EndReason? = none }

// Waits for one line, and takes those behind it that needn't be waited for.
pub fn read(edit connection: listener.Connection) -> Burst {
  var lines: List<List<u8>> = [connection.read_line(max_line_size)], size = 0
  {
    while size < max_burst_size and has_line(edit connection) {
      line = connection.read_line(max_line_size)
      size += line.size + 1
      lines.push(line)
    }
  } catch reason {
    return Burst { lines, ending: reason }
  }

  Burst { lines }
}

// Returns false if the next line hasn't all arrived, or is too long.
fn has_line(edit connection: listener.Connection) -> Bool {
  while not has_whole_line(connection.buffered()) {
    if connection.buffered_size() >= max_line_size + "\r\n".size { return false }
    if connection.wait_for_more_input_or(tasks.Notify.new(), 0s, () => false) is :timed_out {
      return false
    }
  }

  true
}
