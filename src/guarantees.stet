// What must never go wrong for an analyst, stated on the statistics that they're shown. The server
// doesn't call these functions. Each one's claims are proved for every tape and every instrument.
// Most of them play something out, and claim that they return true.
import ./entry { Entry }
import ./history {
  amended_by, is_accepted_after, is_cancelled, latest_amendment, numbered, sale_after, with_entry,
}
import ./instrument {
  Sale, Statistics, are_official, is_last, is_regular, is_regular_last, is_stand_in,
}
import ./matrix { Matrix }
import ./message { Message, Seq, Symbol }
import ./state { Batch, State, execute, refused_on_restore }
import ./tape { Tape }

// A new print and its later cancel leave every statistic as it was. Both are accepted, unless
// another cancel was waiting for that print.
pub fn cancel_undoes_print(take tape: Tape, print: Entry, cancel: Entry, symbol: Symbol) -> Bool {
  require print.message.report is :print(_) and cancel.message.report == :cancel(print.message.seq)
  require not tape.journal.has(print.message.seq) and not tape.journal.has(cancel.message.seq)
  require cancel.message.seq > print.message.seq
  claim succeeds and result
  claim Tape.apply never failed or is_cancelled((old tape).journal.values(), print.message.seq)

  spec sales_before = tape.market.standing(symbol)
  before = tape.market.statistics(symbol)
  _ = tape.apply(print)
  _ = tape.apply(cancel) catch _ {}
  after = tape.market.statistics(symbol)
  proof same_statistics(before, sales_before, after, tape.market.standing(symbol))
  after == before
}

// A print that's out of sequence doesn't change last, and nor does its cancel or its correction.
pub fn out_of_sequence_keeps_last(take tape: Tape, entry: Entry, symbol: Symbol) -> Bool {
  proved require concerns_out_of_sequence_print(tape, entry)
  claim result

  spec sales_before = tape.market.standing(symbol)
  before = tape.market.statistics(symbol)
  _ = tape.apply(entry) catch _ {}
  after = tape.market.statistics(symbol)
  proof same_last(before, sales_before, after, tape.market.standing(symbol))
  after.last == before.last
}

spec fn concerns_out_of_sequence_print(tape: Tape, entry: Entry) -> Bool {
  match entry.message.report {
    :print(print) => print.is_out_of_sequence
    :cancel(target) | :correct(target, _) => {
      tape.journal.get(target) is some(earlier)
        and earlier.message.report is :print(print)
        and print.is_out_of_sequence
    }
  }
}

// Stand-ins never take last away. If it could be the print `seq`, since that's in sequence and its
// codes all say yes, then it's the price of such a print with that number or a higher one.
pub proof fn stand_ins_never_take_last(tape: Tape, symbol: Symbol, seq: Seq) {
  require tape.market.sale(symbol, seq) is some(sale)
    and sale.rights.last is :yes
    and not sale.is_out_of_sequence

  claim any number, sale in tape.market.standing(symbol) {
    number >= seq
      and sale.rights.last is :yes
      and not sale.is_out_of_sequence
      and tape.market.statistics(symbol).last == sale.price
  }
}

// If none of the day's matrices says `first`, last is what it was before there were stand-ins. Each
// message comes with the matrix that was loaded then.
pub fn no_stand_ins_without_first(day: [(Message, Matrix)], symbol: Symbol) -> ProofOnly<Bool> {
  proved require every arrival in day {
    every _, row in arrival.1.rows { row.last is not :first }
  }

  claim result

  var tape = Tape.new()
  for (message, matrix) in day {
    invariant every entry in tape.journal.values() { entry.rights.last is not :first }

    _ = tape.apply(Entry.of(message, matrix)) catch _ {}
  }

  last = tape.market.statistics(symbol).last
  proof_only(is_regular_last(last, tape.market.standing(symbol)))
}

// A tape can go back as far as it likes. Whether a message was accepted or refused the first time,
// it changes nothing when it comes again, even under another matrix.
pub fn resending_changes_nothing(
  take tape: Tape,
  first: Entry,
  later: [Entry],
  again: Entry,
) -> Bool {
  proved require again.message == first.message
  claim result

  _ = tape.apply(first) catch _ {}
  for entry in later {
    invariant not is_accepted_after(tape.journal.values(), again)

    _ = tape.apply(entry) catch _ {}
  }

  before = tape.journal.values()
  _ = tape.apply(again) catch _ {}
  tape.journal.values() == before
}

// Entries with different numbers leave the same statistics, in whatever order they come, and
// however often each does.
pub fn order_changes_no_figure(one: [Entry], other: [Entry], symbol: Symbol) -> Bool {
  proved require have_different_numbers(one)
  proved require (every entry in one { other.has(entry) })
    and every entry in other { one.has(entry) }
  claim result

  first = tape_after(one)
  second = tape_after(other)
  prove every seq: Seq {
    first.market.standing(symbol).get(seq) == second.market.standing(symbol).get(seq)
  } by {
    refusals_change_no_sale(first.journal.values(), one, symbol, seq)
    refusals_change_no_sale(second.journal.values(), one, symbol, seq)
  }

  a = first.market.statistics(symbol)
  b = second.market.statistics(symbol)
  proof same_statistics(a, first.market.standing(symbol), b, second.market.standing(symbol))
  a == b
}

spec fn have_different_numbers(entries: [Entry]) -> Bool {
  every a in entries {
    every b in entries { a.message.seq != b.message.seq or a == b }
  }
}

fn tape_after(entries: [Entry]) -> Tape {
  proved require have_different_numbers(entries)
  claim keeps_what_matters(result.journal.values(), entries)

  var tape = Tape.new()
  for at, entry in entries {
    invariant keeps_what_matters(tape.journal.values(), entries[..at])

    proof still_keeps_what_matters(tape.journal.values(), entries[..at], entry)
    _ = tape.apply(entry) catch _ {}
  }

  tape
}

// A snapshot restores the journal, the statistics, SYNC's number, the gaps and the waiting messages
// as they were at its start, whatever batches come between its rows. None of its rows is refused.
pub fn snapshot_restores_tape(
  take state: State,
  batches: [Batch],
  symbol: Symbol,
) -> ProofOnly<Bool> {
  claim refused_on_restore never called
  claim result

  original = copy state.tape
  spec saved = original.journal.values()
  spec spans = state.unused_or_refused
  spec gaps = state.gaps
  var restored = State.new()
  state.begin_rows()
  while state.next_row() is some(row) {
    invariant state.snapshot_entries == saved.size
    invariant saved.is_prefix_of(state.tape.journal.values())
    invariant restored.tape.journal.values() == saved[..min(state.snapshot_position, saved.size)]
    invariant state.snapshot_spans == spans.size and spans.is_prefix_of(state.unused_or_refused)
    invariant every number: Seq {
      if restored.gaps.is_accounted_for(number) { gaps.is_accounted_for(number) }
    }

    invariant every i in 0..state.snapshot_position - saved.size {
      every number: Seq {
        if spans[i].has(number) { restored.gaps.is_accounted_for(number) }
      }
    }

    if batches.get(state.snapshot_position - 1) is some(batch) { _ = execute(edit state, batch) }

    restored.restore(row)
  }

  before = original.market.statistics(symbol)
  after = restored.tape.market.statistics(symbol)
  proof same_statistics(
    before,
    original.market.standing(symbol),
    after,
    restored.tape.market.standing(symbol),
  )
  proof_only(
    after == before
      and restored.tape.highest_seq == original.highest_seq
      and restored.tape.journal.values() == original.journal.values()
      and every number: Seq {
        restored.gaps.is_accounted_for(number) == gaps.is_accounted_for(number)
          and every target: Seq {
            restored.tape.waiting.has(target, number) == original.waiting.has(target, number)
          }
      }
  )
}

// ## Lemmas

proof fn same_last(a: Statistics, a_sales: Map<Seq, Sale>, b: Statistics, b_sales: Map<Seq, Sale>) {
  require is_last(a.last, a_sales) and is_last(b.last, b_sales)
  require every seq, sale in a_sales {
    if is_regular(sale) or is_stand_in(sale) { b_sales.get(seq) == sale }
  }

  require every seq, sale in b_sales {
    if is_regular(sale) or is_stand_in(sale) { a_sales.get(seq) == sale }
  }

  claim a.last == b.last
}

proof fn same_statistics(
  a: Statistics,
  a_sales: Map<Seq, Sale>,
  b: Statistics,
  b_sales: Map<Seq, Sale>,
) {
  require are_official(a, a_sales) and are_official(b, b_sales)
  require every seq: Seq { a_sales.get(seq) == b_sales.get(seq) }
  claim a == b

  permutation_of_equal_maps(a_sales, b_sales)
  prove a.high == b.high
  prove a.low == b.low
}

// Says that the history has only entries that were sent, and lacks none that could change a print.
spec fn keeps_what_matters(history: [Entry], sent: [Entry]) -> Bool {
  (every entry in history { sent.has(entry) })
    and every entry in sent { history.has(entry) or is_moot(history, entry) }
}

// Says that it's a cancel or a correction that can't change its print, whatever comes next.
spec fn is_moot(history: [Entry], entry: Entry) -> Bool {
  target = amended_by(entry) else return entry.message.report is not :print(_)
  (numbered(history, target) is some(named) and named.message.report is not :print(_))
    or is_cancelled(history, target)
    or (entry.message.report is :correct(_, _)
      and latest_amendment(history, target) is some(latest)
      and entry.message.seq < latest.message.seq)
}

proof fn still_keeps_what_matters(history: [Entry], sent: [Entry], entry: Entry) {
  require keeps_what_matters(history, sent)
  require every earlier in sent { earlier.message.seq != entry.message.seq or earlier == entry }
  claim keeps_what_matters(with_entry(history, entry), sent + [entry])

  if is_accepted_after(history, entry) {
    prove (history + [entry])[..history.size] == history
    prove every earlier in sent {
      if is_moot(history, earlier) { is_moot(history + [entry], earlier) }
    }
  } else {
    prove history.has(entry) or is_moot(history, entry)
  }
}

proof fn refusals_change_no_sale(history: [Entry], sent: [Entry], symbol: Symbol, seq: Seq) {
  require keeps_what_matters(history, sent) and have_different_numbers(sent)
  claim sale_after(history, symbol, seq) == sale_after(sent, symbol, seq)

  if numbered(sent, seq) is some(entry) and entry.message.report is :print(_) {
    prove numbered(history, seq) == entry
    prove is_cancelled(history, seq) == is_cancelled(sent, seq)
    if not is_cancelled(sent, seq) {
      prove latest_amendment(history, seq) == latest_amendment(sent, seq)
    }
  }
}
