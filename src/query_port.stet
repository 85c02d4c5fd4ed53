// Handles a connection from an analyst, who can only read.
import error
import server/listener
import ./closing
import ./engine
import ./protocol
import ./saving { Saving }

pub const options: listener.Options = listener.Options {
  idle_timeout: 1h,
  request_read_timeout: 1m,
  shutdown_timeout: 4s,
}

pub fn handle_connection(edit connection: listener.Connection) {
  // The engine is asked just what the analyst asked, and the reply is made from what it found.
  claim before engine.ask(query) {
    last protocol.parse_analyst_line returned line and line == :query(query)
  }

  claim before protocol.finding_lines(finding, _) {
    last engine.ask returned found and found == finding
  }

  loop {
    connection.mark_idle()
    reply = match protocol.parse_analyst_line(connection.read_line(protocol.max_line_size)) {
      :query(query) => {
        finding = engine.ask(query)  // This may wait for a save, which then decides STATUS's mark.
        protocol.finding_lines(finding, Saving.has_failed())
      }
      :blank => continue
      :malformed => protocol.error_line(:malformed)
      :foreign => return connection.send(closing.last_line(:not_a_command))
    } catch error.Error(failure) {
      Log.line("can't answer an analyst: {failure}")
      return connection.send(closing.last_line(:cant_save))
    }

    connection.send(reply)
    connection.flush()  // The next query may have to wait for the disk.
  }
}
