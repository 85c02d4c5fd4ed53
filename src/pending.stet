// The lines of a tape that have been read, and are still to be saved and answered.
import ./protocol { Problem }
import ./state { Batch, Refused }

pub data Pending { batch: Batch = Batch { entries: [] }, skipped: List<Reply> = [] }

// The reply to a line that wasn't accepted. Its position is how many entries came before that line.
pub data Reply { position: Size, line: Text }

// Why a line is skipped, and what it's then told.
pub table Skip    | problem: Problem {
  malformed       | :malformed
  unknown_command | :unknown_command
  too_long        | :too_long
}

pub fn Pending.skip(edit self, skip: Skip) {
  @skipped.push(Reply { position: @batch.entries.size, line: protocol.error_line(skip.problem) })
}

// The replies to the lines that were skipped and the messages that were refused, as they came.
pub fn replies_in_order(take skipped: List<Reply>, refused: [Refused]) -> List<Text> {
  var replies = skipped
  for Refused { position, seq, reason } in refused {
    replies.push(Reply { position, line: protocol.refusal_line(seq, reason) })
  }

  // The sort is stable, so a skipped line stays ahead of the entry that came next.
  replies.sort_by(reply => reply.position)
  replies.map(reply => reply.line)
}
