// The one command that changes the State, which is a batch of the tape's lines.
part of state

// A batch is one command, so a crash or a full disk keeps all of it or none. Its unused numbers
// are kept apart, since it makes no difference where they came among the entries.
pub data Batch { entries: List<Entry>, unused: List<Span> = [] }
pub Batch is Bytes { is_saved = true }

pub fn Batch.is_empty(self) -> Bool { @entries.is_empty() and @unused.is_empty() }

pub data Refused { position: Size, seq: Seq, reason: Refusal }  // Its position is in the batch.
pub data Outcome { refused: List<Refused> = [], dropped: List<Dropped> = [] }

pub fn execute(edit state: State, batch: Batch) -> Outcome {
  spec before = (old state).tape.journal.values()
  claim state.tape.journal.values() == with_entries(before, batch.entries)

  // The batch accounts for the numbers of its messages and its unused ones, and for no other.
  claim every number: Seq {
    state.gaps.is_accounted_for(number)
      == ((old state).gaps.is_accounted_for(number)
        or (any entry in batch.entries { entry.message.seq == number })
        or any span in batch.unused { span.has(number) })
  }

  claim (old state).unused_or_refused.is_prefix_of(state.unused_or_refused)
  claim result.refused == refusals(before, batch.entries)
  claim identical(state, State {
    ..old state,
    tape: state.tape,
    gaps: state.gaps,
    unused_or_refused: state.unused_or_refused,
  })

  var outcome = Outcome {}
  for position, entry in batch.entries {
    dropped = state.receive(entry) catch reason {
      outcome.refused.push(Refused { position, seq: entry.message.seq, reason })
      continue
    }

    outcome.dropped.append(dropped)
  }

  for span in batch.unused { state.account_for(span) }

  outcome
}

// Those of the entries that are refused when their turn comes, in order.
spec fn refusals(history: [Entry], entries: [Entry]) -> [Refused] {
  last = entries.last() else return []
  earlier = entries[..entries.size - 1]
  reason =
    refusal_after(with_entries(history, earlier), last) else return refusals(history, earlier)
  refusals(history, earlier) + [Refused { position: earlier.size, seq: last.message.seq, reason }]
}
