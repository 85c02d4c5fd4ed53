// Handles a connection from the tape. A message that's applied gets no reply, so a tape that wants
// to know what's saved sends SYNC.
import error
import server/listener
import ./engine
import ./matrix { Matrix }
import ./message { Code, Seq }
import ./protocol { TapeLine, has_whole_line, max_line_size }
import ./replies { Replies }
import ./tape { Entry }

const max_burst_size = 4096

pub const options: listener.Options = listener.Options {
  idle_timeout: forever,  // A market can be quiet for any length of time.
  shutdown_timeout: 4s,
}

type Session {
  replies: Replies = Replies.new(),
  last_seq: Seq? = none,  // The latest message of this connection that was applied or refused.
}

// The connection is closed once something can't be saved. If it went on, a later message could be
// saved without that one, and SYNC would tell the tape to carry on from beyond the gap.
pub fn handle_connection(edit connection: listener.Connection, matrix: Matrix) {
  claim before engine.record(_) { engine.record never failed }
  claim before engine.highest_seq() { engine.record never failed }

  // SYNC is answered with the engine's number, once every message that was read has been saved.
  claim before engine.highest_seq() {
    after Entry.of(_, _) returned _ { engine.record returned _ }
  }

  claim before protocol.saved_line(seq) {
    last engine.highest_seq returned highest and highest == seq
  }

  var session = Session {}
  session.serve(edit connection, matrix) catch failure {
    match failure {
      error.Error(cause) => {
        Log.line("can't save the tape: {cause}")
        session.replies.add(edit connection, "ERR down\n")
      }
      listener.EndReason(reason) => {
        is_complete = reason is :closed and connection.buffered_size() == 0
        if not is_complete { session.log_cut_off(reason) }
        if reason is not :aborted {
          session.replies.send_held(edit connection)
          connection.mark_idle()  // Otherwise the listener takes them for half a reply, and resets.
        }

        fail reason
      }
    }
  }

  session.replies.send_held(edit connection)
}

// There's no telling how much was lost, since a reset also drops what the tape had yet to transmit.
fn Session.log_cut_off(self, reason: listener.EndReason) {
  if @last_seq is some(seq) {
    Log.line("the tape was cut off ({reason}), and nothing after its message {seq} was counted")
  } else {
    Log.line("the tape was cut off ({reason}) before its first message")
  }
}

// Messages that arrive together are saved together, so that they share one wait for the disk.
fn Session.serve(edit self, edit connection: listener.Connection, matrix: Matrix) {
  loop {
    connection.mark_idle()
    @replies.send_if_paused(edit connection)
    if @replies.failure is some(reason) { fail reason }
    var batch = List<Entry>()
    for text in read_burst(edit connection) {
      line = protocol.parse_tape_line(text)
      if line is :message(message) {
        batch.push(Entry.of(message, matrix))
        continue
      }

      if not batch.is_empty() { @save(edit connection, replace(edit batch, []), matrix) }
      match line {
        :message(_) | :blank => {}
        :sync => {
          @replies.expect_reading()
          @replies.add(edit connection, protocol.saved_line(engine.highest_seq()))
        }
        :malformed => {
          Log.line("skipped a malformed line from the tape: {text.utf8_lossy()}")
          @replies.add(edit connection, "ERR malformed\n")
        }
        :foreign => {
          Log.line(
            "closed the tape's connection at a line that isn't a command: {text.utf8_lossy()}"
          )
          return @replies.add(edit connection, "ERR unknown_command\n")
        }
      }
    }

    if not batch.is_empty() { @save(edit connection, batch, matrix) }
  }
}

// Waits for a line, and returns it with those that came with it. They're all taken before any is
// answered, since nothing more can be read once a reply has failed.
fn read_burst(edit connection: listener.Connection) -> List<List<u8>> {
  var lines: List<List<u8>> = [connection.read_line(max_line_size)]
  while lines.size < max_burst_size and has_whole_line(connection.buffered()) {
    lines.push(connection.read_line(max_line_size))
  }

  lines
}

fn Session.save(
  edit self,
  edit connection: listener.Connection,
  take batch: List<Entry>,
  matrix: Matrix,
) {
  log_unlisted_codes(batch, matrix)
  last_seq = batch.last()?.message.seq
  refusals = engine.record(batch)
  @last_seq = last_seq
  var lines = ""
  for refused in refusals {
    Log.line("refused message {refused.seq} from the tape: {refused.reason.name}")
    lines.add(protocol.refusal_line(refused.seq, refused.reason))
  }

  @replies.add(edit connection, lines)
}

fn log_unlisted_codes(batch: [Entry], matrix: Matrix) {
  var logged = Set<Code>()
  for entry in batch {
    for code in entry.message.codes() {
      if not matrix.has(code) and logged.add(code) {
        Log.line(
          "code {code} of message {entry.message.seq} isn't in the matrix, and grants nothing"
        )
      }
    }
  }
}
