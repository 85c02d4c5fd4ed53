// Keeps the Tape and its gaps on disk, and shares them among the connections. A call returns only
// when what it changed or saw is saved.
import bytes { Bytes }
import error
import server/config
import server/state_machine
import ./gaps { GapPage, Gaps }
import ./history { refusal_after, with_entries, with_entry }
import ./instrument { Statistics }
import ./market { Page }
import ./message { Seq, Span, Symbol }
import ./query { Finding, Query, Status, look_up }
import ./saving { Saving }
import ./tape { Dropped, Entry, Refusal, Tape }

pub type State {
  pub readonly tape: Tape,
  pub readonly gaps: Gaps = Gaps.new(),
  // What was accounted for with no message to show for it in the journal.
  pub readonly spans: List<Span> = [],
  // The snapshot that's being written has this many entries, and then this many spans.
  pub readonly snapshot_entries: Size = 0,
  pub readonly snapshot_spans: Size = 0,
  pub readonly snapshot_position: Size = 0,  // Its next row.
}
  claim @snapshot_entries <= @tape.journal.size and @snapshot_spans <= @spans.size
  claim @snapshot_position <= @snapshot_entries + @snapshot_spans

  // So the gaps follow from what a snapshot holds.
  claim every number: Seq {
    @gaps.is_accounted_for(number)
      == (number == 0 or @tape.journal.has(number) or any span in @spans { span.has(number) })
  }

pub fn State.new() -> State { State { tape: Tape.new() } }

// A message accounts for its number, even if it's refused.
fn State.receive(edit self, entry: Entry) -> List<Dropped> fails Refusal {
  number = Span { first: entry.message.seq, last: entry.message.seq }
  dropped = @tape.apply(entry) catch reason {
    @account_for(number)
    fail reason
  }

  @gaps.account_for(number)
  dropped
}

fn State.account_for(edit self, span: Span) {
  if @gaps.covers(span) { return }
  @gaps.account_for(span)
  @spans.push(span)
}

pub data Row { content: RowContent }
pub type RowContent = entry(Entry) | span(Span)

// Before there were gaps to save, a row was just an Entry.
pub Row is Bytes {
  is_saved = true
  version = 2
  fn upgrade(take old: Entry) -> Row { Row { content: :entry(old) } }
}

// A snapshot is just the journal and the spans, from which everything else is rebuilt. They only
// grow at their ends, so they can be written a little at a time while the tape goes on.
pub State is state_machine.InRows {
  Row = Row

  fn each_row(self, _save: fn(take Row)) {}

  fn begin_rows(edit self) {
    @snapshot_position = 0
    @snapshot_entries = @tape.journal.size
    @snapshot_spans = @spans.size
  }

  fn next_row(edit self) -> Row? {
    at = @snapshot_position
    if at >= @snapshot_entries + @snapshot_spans { return none }
    @snapshot_position += 1
    if at < @snapshot_entries { return Row { content: :entry(@tape.journal.value_at(at)) } }
    Row { content: :span(@spans[at - @snapshot_entries]) }
  }

  fn restore(edit self, row: Row) {
    // No saved message is passed over, which would give other figures.
    claim if row.content is :entry(entry) {
      @tape.journal.get(entry.message.seq)?.message == entry.message
    }

    match row.content {
      :entry(entry) => _ = @receive(entry) catch _ { refused_on_restore() }
      :span(span) => @account_for(span)
    }
  }
}

// An older build could save a cancel with a lower number than its print. Starting without that
// would change the figures, so such a folder doesn't open.
pub fn refused_on_restore() -> never {
  panic("the data folder has a message that the rules refuse")
}

// A batch is one command, so a crash or a full disk keeps all of it or none. Its unused numbers
// are kept apart, since it makes no difference where they came among the entries.
pub data Batch { entries: List<Entry>, unused: List<Span> = [] }
pub Batch is Bytes { is_saved = true }

pub data Refused { position: Size, seq: Seq, reason: Refusal }  // Its position is in the batch.
pub data Outcome { refused: List<Refused> = [], dropped: List<Dropped> = [] }
pub data NoRefusal {}  // A batch as a whole is never refused.

pub shared port Engine = state_machine.Machine<State, Batch, Query, Outcome, NoRefusal, Finding>

// Restores what's in the folder, and then keeps it up to date for as long as `serve` runs. It only
// succeeds if it has left the folder ready for another build.
pub fn run(folder: Path, serve: concurrent fn() fails error.Error) {
  // When its `serve` returns, the library takes a last snapshot, but only logs that it failed or
  // ran out of time. So that's taken here, and `stopped` keeps the library from writing the day
  // again.
  stopped = config.exit_error(1, "the last snapshot is saved")
  state_machine.run(Engine, folder, State.new, execute: execute, look_up: look_up, serve: () => {
    serve()
    save_last_snapshot()
    fail stopped
  }) catch failure {
    if failure.reason != stopped.reason { fail failure }
  }
}

fn save_last_snapshot() {
  if state_machine.snapshot_now(Engine) { return }
  fail config.exit_error(
    1,
    "couldn't save a last snapshot, so another build may refuse the data folder. Mend the cause, start this build again, and stop it with SIGTERM",
  )
}

pub fn execute(edit state: State, batch: Batch) -> Outcome {
  spec before = (old state).tape.journal.values()
  claim state.tape.journal.values() == with_entries(before, batch.entries)

  // The batch accounts for the numbers of its messages and its unused ones, and for no other.
  claim every number: Seq {
    state.gaps.is_accounted_for(number)
      == ((old state).gaps.is_accounted_for(number)
        or (any entry in batch.entries { entry.message.seq == number })
        or any span in batch.unused { span.has(number) })
  }

  claim (old state).spans.is_prefix_of(state.spans)
  claim result.refused == refusals(before, batch.entries)
  claim identical(state, State {
    ..old state,
    tape: state.tape,
    gaps: state.gaps,
    spans: state.spans,
  })

  var outcome = Outcome {}
  for position, entry in batch.entries {
    dropped = state.receive(entry) catch reason {
      outcome.refused.push(Refused { position, seq: entry.message.seq, reason })
      continue
    }

    outcome.dropped.append(dropped)
  }

  for span in batch.unused { state.account_for(span) }

  outcome
}

// Those of the entries that are refused when their turn comes, in order.
spec fn refusals(history: [Entry], entries: [Entry]) -> [Refused] {
  last = entries.last() else return []
  earlier = entries[..entries.size - 1]
  reason =
    refusal_after(with_entries(history, earlier), last) else return refusals(history, earlier)
  refusals(history, earlier) + [Refused { position: earlier.size, seq: last.message.seq, reason }]
}

// Applies the batch's entries in order, and accounts for its numbers.
pub fn record(take batch: Batch) -> Outcome {
  claim if fails { Saving.note_failure called } else { Saving.note_success called }

  attempt = Saving.begin()
  outcome = state_machine.execute(Engine, batch) catch failure {
    error.Error(cause) = failure else panic("a batch is never refused")
    Saving.note_failure(attempt)
    fail cause
  }

  Saving.note_success(attempt)
  outcome
}

pub fn statistics(symbol: Symbol) -> Statistics {
  claim if succeeds {
    last ask(:statistics(symbol)) returned found and found == :statistics(result)
  }

  :statistics(found) = ask(:statistics(symbol)) else wrong_finding()
  found
}

pub fn page(start: Symbol?) -> Page {
  claim if succeeds {
    last ask(:page(start)) returned found and found == :page(result)
  }

  :page(found) = ask(:page(start)) else wrong_finding()
  found
}

pub fn highest_seq() -> Seq? {
  claim if succeeds {
    last ask(Query.highest_seq) returned found and found == :highest_seq(result)
  }

  :highest_seq(found) = ask(:highest_seq) else wrong_finding()
  found
}

pub fn status() -> Status {
  claim if succeeds {
    last ask(Query.status) returned found and found == :status(result)
  }

  :status(found) = ask(:status) else wrong_finding()
  found
}

pub fn gap_page(start: Seq) -> GapPage {
  claim if succeeds {
    last ask(:gaps(start)) returned found and found == :gaps(result)
  }

  :gaps(found) = ask(:gaps(start)) else wrong_finding()
  found
}

fn ask(query: Query) -> Finding { state_machine.look_up(Engine, query) }

fn wrong_finding() -> never { panic("a query's finding has the same case as the query") }
