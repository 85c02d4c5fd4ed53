// All that the server keeps of the day: the Tape, and which sequence numbers are accounted for.
import bytes { Bytes }
import server/state_machine
import ./entry { Entry, Refusal }
import ./gaps { Gaps }
import ./history { refusal_after, with_entries }
import ./message { Seq, Span }
import ./tape { Dropped, Tape }

part batch, snapshot

pub type State {
  pub readonly tape: Tape,
  pub readonly gaps: Gaps = Gaps.new(),
  // The numbers that an UNUSED or a refused message accounted for. The journal has no record of
  // them.
  pub readonly unused_or_refused: List<Span> = [],
  // The snapshot that's being written has this many entries, and then this many of those spans.
  pub readonly snapshot_entries: Size = 0,
  pub readonly snapshot_spans: Size = 0,
  pub readonly snapshot_position: Size = 0,  // Its next row.
}
  claim @snapshot_entries <= @tape.journal.size and @snapshot_spans <= @unused_or_refused.size
  claim @snapshot_position <= @snapshot_entries + @snapshot_spans

  // So the gaps follow from what a snapshot holds.
  claim every number: Seq {
    @gaps.is_accounted_for(number)
      == (number == 0
        or @tape.journal.has(number)
        or any span in @unused_or_refused { span.has(number) })
  }

pub fn State.new() -> State { State { tape: Tape.new() } }

// A message accounts for its number, even if it's refused.
fn State.receive(edit self, entry: Entry) -> List<Dropped> fails Refusal {
  number = Span { first: entry.message.seq, last: entry.message.seq }
  dropped = @tape.apply(entry) catch reason {
    @account_for(number)
    fail reason
  }

  @gaps.account_for(number)
  dropped
}

fn State.account_for(edit self, span: Span) {
  if @gaps.covers(span) { return }
  @gaps.account_for(span)
  @unused_or_refused.push(span)
}
