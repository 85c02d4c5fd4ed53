// Handles a connection from the tape. A message that's applied gets no reply, so a tape doesn't
// have to read.
import error
import server/listener
import ./engine
import ./matrix { Matrix }
import ./protocol
import ./tape { Entry, Refusal }

pub const options: listener.Options = listener.Options {
  idle_timeout: forever,  // A market can be quiet for any length of time.
  shutdown_timeout: 4s,
}

pub fn handle_connection(edit connection: listener.Connection, matrix: Matrix) {
  loop {
    connection.mark_idle()
    match protocol.parse_tape_line(connection.read_line(protocol.max_line_size)) {
      :message(message) => engine.record(Entry.of(message, matrix)) catch Refusal(refusal) {
        connection.send(protocol.refusal_line(message.seq, refusal))
      }
      :sync => connection.send(protocol.saved_line(engine.highest_seq()))
      :malformed => connection.send("ERR malformed\n")
      :foreign => return connection.send("ERR unknown_command\n")
    } catch error.Error(failure) {
      Log.line("can't save the tape: {failure}")
      return connection.send("ERR down\n")
    }
  }
}
