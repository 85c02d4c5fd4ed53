// Handles a connection from the tape. A message that's accepted gets no reply, so a tape that wants
// to know what's saved sends SYNC.
import error
import server/listener
import ./burst { Burst, Line, Reader }
import ./closing { Ending }
import ./engine
import ./entry { Entry }
import ./matrix { Matrix }
import ./message { Seq }
import ./pending { Pending, Skip, replies_in_order }
import ./protocol { TapeLine }
import ./replies { Replies }
import ./tape_log

pub const options: listener.Options = listener.Options {
  idle_timeout: forever,  // A market can be quiet for any length of time.
  shutdown_timeout: 4s,
}

type Session {
  reader: Reader = Reader.new(),
  replies: Replies = Replies.new(),
  is_known_tape: Bool = false,
  last_seq: Seq? = none,  // The latest message of this connection that was accepted or refused.
}

type NotATape {}  // Its sender may be speaking some other protocol.

// The connection is closed once something can't be saved. If it went on, a later message could be
// saved without that one, and SYNC would tell the tape to carry on from beyond the gap.
pub fn handle_connection(edit connection: listener.Connection, matrix: Matrix) {
  claim before engine.record(_) { engine.record never failed }
  claim before engine.highest_seq() { engine.record never failed }

  // SYNC is answered with the engine's number, once every message that was read has been saved,
  // and every UNUSED.
  claim before engine.highest_seq() {
    after Entry.of(_, _) returned _ { engine.record returned _ }
  }

  claim before engine.highest_seq() {
    after protocol.parse_tape_line(_) returned :unused(_) { engine.record returned _ }
  }

  claim before protocol.saved_line(seq) {
    last engine.highest_seq returned highest and highest == seq
  }

  var session = Session {}
  session.serve(edit connection, matrix) catch failure {
    match failure {
      error.Error(cause) => {
        tape_log.cant_save(cause)
        session.send_last(edit connection, :cant_save)
      }
      NotATape(_) => session.send_last(edit connection, :not_a_command)
      listener.EndReason(reason) => {
        session.wind_up(edit connection, reason)
        fail reason
      }
    }
  }
}

// ## Its lines

// Reads one burst of lines after another, until it fails with why the connection ends.
fn Session.serve(edit self, edit connection: listener.Connection, matrix: Matrix) {
  proved require identical(self, Session {})

  // For as long as a tape's lines are read, it's sent nothing unless it has sent SYNC.
  claim before listener.Connection.send(_, _) { protocol.parse_tape_line returned :sync }

  // Each line is read from its start, so no part of one that's skipped becomes a line of its own.
  spec is_new = (old connection).consumed.is_empty()
  claim before listener.Connection.read_line(reading, _) {
    if is_new { burst.is_between_lines(reading.consumed) }
  }

  loop {
    invariant if is_new { @reader.is_in_step(connection) }
    invariant @replies.is_holding or protocol.parse_tape_line returned :sync
    invariant after Entry.of(_, _) returned _ { engine.record returned _ }
    invariant after protocol.parse_tape_line(_) returned :unused(_) { engine.record returned _ }

    connection.mark_idle()
    if @replies.failure is some(reason) { fail reason }

    // All of them are read before any is answered, since reads fail once a reply has.
    Burst { lines, ending } = @reader.read(edit connection)
    @take_burst(edit connection, lines, matrix)
    if ending is some(reason) { fail reason }
  }
}

// Messages that arrive together are saved together, so that they share one wait for the disk. Only
// a SYNC between them makes another.
fn Session.take_burst(
  edit self,
  edit connection: listener.Connection,
  lines: [Line],
  matrix: Matrix,
) {
  var pending = Pending {}
  for line in lines {
    invariant @replies.is_holding == old @replies.is_holding
      or protocol.parse_tape_line returned :sync
    invariant if pending.batch.entries.is_empty() {
      after Entry.of(_, _) returned _ { engine.record returned _ }
    }

    invariant if pending.batch.unused.is_empty() {
      after protocol.parse_tape_line(_) returned :unused(_) { engine.record returned _ }
    }

    parsed = line.parse()
    @admit(line, parsed)
    match parsed {
      :message(message) => pending.batch.entries.push(Entry.of(message, matrix))
      :unused(span) => pending.batch.unused.push(span)
      :blank => {}
      :malformed => skip(edit pending, line, :malformed)
      :foreign => skip(edit pending, line, :unknown_command)
      :too_long => skip(edit pending, line, :too_long)
      :sync => {
        @save(edit connection, replace(edit pending, Pending {}), matrix)
        @replies.release(edit connection, protocol.saved_line(engine.highest_seq()))
      }
    }
  }

  @save(edit connection, pending, matrix)
}

// A connection is known to be a tape once one of its lines has started with a command. Until then,
// any other line but a blank one ends it, so that another protocol's request can't report trades.
fn Session.admit(edit self, line: Line, parsed: TapeLine) {
  if @is_known_tape { return }
  match parsed {
    :message(_) | :unused(_) | :sync | :malformed => @is_known_tape = true
    :blank => {}
    :too_long => fail listener.EndReason.too_long
    :foreign => {
      tape_log.not_a_tape(line)
      fail NotATape {}
    }
  }
}

fn skip(edit pending: Pending, line: Line, why: Skip) {
  tape_log.skipped(line, why)
  pending.skip(why)
}

// Saves what's pending, and then answers the lines that weren't accepted.
fn Session.save(
  edit self,
  edit connection: listener.Connection,
  take pending: Pending,
  matrix: Matrix,
) {
  Pending { batch, skipped } = take pending
  if batch.is_empty() {
    return @replies.add_refusals(edit connection, replies_in_order(skipped, []))
  }

  last_seq = batch.entries.last()?.message.seq else @last_seq
  tape_log.unlisted_codes(batch.entries, matrix)
  outcome = engine.record(batch) catch failure {
    @replies.add_refusals(edit connection, replies_in_order(skipped, []))
    fail failure
  }

  @last_seq = last_seq
  tape_log.messages_without_effect(outcome)
  @replies.add_refusals(edit connection, replies_in_order(skipped, outcome.refused))
}

// ## Its end

// Sends the refusals that were held back, and then the closing error.
fn Session.send_last(edit self, edit connection: listener.Connection, ending: Ending) {
  @replies.release(edit connection, closing.last_line(ending))
}

// Does what's left to do before one of the listener's reasons is passed on to it.
fn Session.wind_up(edit self, edit connection: listener.Connection, reason: listener.EndReason) {
  is_mid_line = connection.buffered_size() > 0 or @reader.is_skipping
  if reason is not :closed or is_mid_line { tape_log.cut_off(reason, @last_seq) }
  match reason {
    :aborted => return  // Nothing can be sent.
    :closed if @reader.has_unfinished_line(edit connection) => {
      @send_last(edit connection, :unfinished_line)
    }
    else => @replies.release(edit connection, "")  // Any closing error follows, as the goodbye.
  }

  connection.mark_idle()  // Otherwise the listener takes those lines for half a reply, and resets.
}
