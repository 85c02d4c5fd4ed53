// What the log says about a tape. One that never reads its replies has no other record.
import error
import server/listener
import ./burst { Line }
import ./entry { Entry }
import ./matrix { Matrix }
import ./message { Code, Seq }
import ./pending { Skip }
import ./state { Outcome }

pub fn skipped(line: Line, skip: Skip) {
  match skip {
    :malformed => Log.line("skipped a malformed line from the tape: {line.text()}")
    :unknown_command => Log.line("skipped a line from the tape that isn't a command: {line.text()}")
    :too_long => Log.line("skipped a line from the tape that's too long, and starts: {line.text()}")
  }
}

pub fn unlisted_codes(entries: [Entry], matrix: Matrix) {
  var logged = Set<Code>()
  for entry in entries {
    for code in entry.message.codes() {
      if not matrix.has(code) and logged.add(code) {
        Log.line(
          "code {code} of message {entry.message.seq} isn't in the matrix, and grants nothing"
        )
      }
    }
  }
}

pub fn messages_without_effect(outcome: Outcome) {
  for refused in outcome.refused {
    Log.line("refused message {refused.seq} from the tape: {refused.reason.name}")
  }

  for dropped in outcome.dropped {
    Log.line("message {dropped.seq} had no effect, after waiting: {dropped.reason.name}")
  }
}

pub fn cant_save(cause: error.Error) { Log.line("can't save the tape: {cause}") }

pub fn not_a_tape(line: Line) {
  Log.line("closed the tape's connection at a line that isn't a command: {line.text()}")
}

// There's no telling how much was lost, since a reset also drops what the tape had yet to transmit.
pub fn cut_off(reason: listener.EndReason, last_seq: Seq?) {
  if last_seq is some(seq) {
    Log.line("the tape was cut off ({reason}), and nothing after its message {seq} was counted")
  } else {
    Log.line("the tape was cut off ({reason}) before its first message")
  }
}
