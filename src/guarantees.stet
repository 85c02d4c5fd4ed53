// What must never go wrong for an analyst, stated on the statistics that they're shown. The server
// doesn't call these functions. Each is proved to return true for every tape and every instrument.
import ./engine { Batch, State }
import ./history { is_accepted_after, is_cancelled }
import ./instrument { Sale, Statistics, are_official, eligible_volume, is_last, sets_last }
import ./message { Seq, Symbol }
import ./tape { Entry, Tape }

// A new print and its later cancel leave every statistic as it was. Both are accepted, unless
// another cancel was waiting for that print.
pub fn cancel_undoes_print(take tape: Tape, print: Entry, cancel: Entry, symbol: Symbol) -> Bool {
  require print.message.report is :print(_) and cancel.message.report == :cancel(print.message.seq)
  require not tape.journal.has(print.message.seq) and not tape.journal.has(cancel.message.seq)
  require cancel.message.seq > print.message.seq
  claim succeeds and result
  claim Tape.apply never failed or is_cancelled((old tape).journal.values(), print.message.seq)

  spec sales_before = tape.market.standing(symbol)
  before = tape.market.statistics(symbol)
  _ = tape.apply(print)
  _ = tape.apply(cancel) catch _ {}
  after = tape.market.statistics(symbol)
  proof same_statistics(before, sales_before, after, tape.market.standing(symbol))
  after == before
}

// A print that's out of sequence doesn't change last, and nor does its cancel or its correction.
pub fn out_of_sequence_keeps_last(take tape: Tape, entry: Entry, symbol: Symbol) -> Bool {
  proved require concerns_out_of_sequence_print(tape, entry)
  claim result

  spec sales_before = tape.market.standing(symbol)
  before = tape.market.statistics(symbol)
  _ = tape.apply(entry) catch _ {}
  after = tape.market.statistics(symbol)
  proof same_last(before, sales_before, after, tape.market.standing(symbol))
  after.last == before.last
}

spec fn concerns_out_of_sequence_print(tape: Tape, entry: Entry) -> Bool {
  match entry.message.report {
    :print(print) => print.is_out_of_sequence
    :cancel(target) | :correct(target, _) => {
      tape.journal.get(target) is some(earlier)
        and earlier.message.report is :print(print)
        and print.is_out_of_sequence
    }
  }
}

// A tape whose numbers rise can go back as far as it likes. Whether a message was accepted or
// refused the first time, it changes nothing when it comes again, even under another matrix.
pub fn resending_changes_nothing(
  take tape: Tape,
  first: Entry,
  later: [Entry],
  again: Entry,
) -> Bool {
  proved require again.message == first.message
  proved require every entry in later { entry.message.seq > first.message.seq }
  claim result

  _ = tape.apply(first) catch _ {}
  for entry in later {
    invariant not is_accepted_after(tape.journal.values(), again)

    _ = tape.apply(entry) catch _ {}
  }

  before = tape.journal.values()
  _ = tape.apply(again) catch _ {}
  tape.journal.values() == before
}

// Entries with different numbers leave the same statistics, in whatever order they come.
pub fn order_changes_no_figure(one: [Entry], other: [Entry], symbol: Symbol) -> Bool {
  proved require is_permutation(one, other) and have_different_numbers(one)
  claim result

  tape_after(one).market.statistics(symbol) == tape_after(other).market.statistics(symbol)
}

spec fn have_different_numbers(entries: [Entry]) -> Bool {
  every j in 0..entries.size {
    every i in 0..j { entries[i].message.seq != entries[j].message.seq }
  }
}

fn tape_after(entries: [Entry]) -> Tape {
  var tape = Tape.new()
  for entry in entries {
    _ = tape.apply(entry) catch _ {}
  }

  tape
}

// A snapshot restores the journal, the statistics and SYNC's number as they were at its start,
// whatever batches come between its rows. None of its rows is refused.
pub fn snapshot_restores_tape(take state: State, batches: [Batch], symbol: Symbol) -> Bool {
  claim engine.refused_on_restore never called
  claim result

  original = copy state.tape
  spec saved = original.journal.values()
  var restored = State.new()
  state.begin_rows()
  while state.next_row() is some(row) {
    invariant state.snapshot_entries == saved.size
    invariant saved.is_prefix_of(state.tape.journal.values())
    invariant restored.tape.journal.values() == saved[..min(state.snapshot_position, saved.size)]

    if batches.get(state.snapshot_position - 1) is some(batch) {
      _ = engine.execute(edit state, batch)
    }

    restored.restore(row)
  }

  before = original.market.statistics(symbol)
  after = restored.tape.market.statistics(symbol)
  proof same_statistics(
    before,
    original.market.standing(symbol),
    after,
    restored.tape.market.standing(symbol),
  )
  after == before
    and restored.tape.highest_seq == original.highest_seq
    and restored.tape.journal.values() == original.journal.values()
}

// ## Lemmas

proof fn same_last(a: Statistics, a_sales: Map<Seq, Sale>, b: Statistics, b_sales: Map<Seq, Sale>) {
  require is_last(a.last, a_sales) and is_last(b.last, b_sales)
  require every seq, sale in a_sales {
    if sets_last(sale) { b_sales.get(seq) == sale }
  }

  require every seq, sale in b_sales {
    if sets_last(sale) { a_sales.get(seq) == sale }
  }

  claim a.last == b.last
}

proof fn same_statistics(
  a: Statistics,
  a_sales: Map<Seq, Sale>,
  b: Statistics,
  b_sales: Map<Seq, Sale>,
) {
  require are_official(a, a_sales) and are_official(b, b_sales)
  require every seq: Seq { a_sales.get(seq) == b_sales.get(seq) }
  claim a == b

  permutation_of_equal_maps(a_sales, b_sales)
  prove a.high == b.high
  prove a.low == b.low
}
