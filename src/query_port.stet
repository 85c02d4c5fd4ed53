// Handles a connection from an analyst, who can only read.
import error
import server/listener
import ./engine
import ./protocol
import ./saving { Saving }

pub const options: listener.Options = listener.Options {
  idle_timeout: 1h,
  request_read_timeout: 1m,
  shutdown_timeout: 4s,
}

pub fn handle_connection(edit connection: listener.Connection) {
  // The engine is asked just what the analyst asked.
  claim before engine.statistics(symbol) {
    last protocol.parse_analyst_line returned line and line == :get(symbol)
  }

  claim before engine.page(start) {
    last protocol.parse_analyst_line returned line and line == :list(start)
  }

  claim before engine.gap_page(start) {
    last protocol.parse_analyst_line returned line and line == :gaps(start)
  }

  loop {
    connection.mark_idle()
    reply = match protocol.parse_analyst_line(connection.read_line(protocol.max_line_size)) {
      :get(symbol) => protocol.statistics_line(symbol, engine.statistics(symbol))
      :list(start) => protocol.page_lines(engine.page(start))
      :gaps(start) => protocol.gap_lines(engine.gap_page(start))
      :status => {
        status = engine.status()  // This may wait for a save, which then decides the mark.
        protocol.status_line(status, Saving.has_failed())
      }
      :blank => continue
      :malformed => "ERR malformed\n"
      :foreign => return connection.send("ERR unknown_command\n")
    } catch error.Error(failure) {
      Log.line("can't answer an analyst: {failure}")
      return connection.send("ERR down\n")
    }

    connection.send(reply)
    connection.flush()  // The next query may have to wait for the disk.
  }
}
