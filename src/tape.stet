// Everything that the tape has reported, and the rules for taking in one more message.
import ./entry { Entry, Refusal }
import ./history {
  amended_by, can_be_replayed, follows_step, is_cancelled, latest_amendment, numbered, one_more,
  refusal_after, sale_after, takes_effect, with_entry,
}
import ./instrument { Sale }
import ./market { Market }
import ./message { Message, Print, Seq, Symbol }
import ./waiting { Waiting }

pub type Tape {
  // The messages that were accepted, in the order they came.
  pub readonly journal: Map<Seq, Entry> = Map(),
  pub readonly market: Market = Market.new(),
  pub readonly waiting: Waiting = Waiting.new(),
  pub readonly highest_seq: Seq? = none,
}
  // A tape resumes after this number, so it's always that of a message that was accepted.
  claim if @highest_seq is some(highest) { @journal.has(highest) }
  claim every seq, _ in @journal { @highest_seq is some(highest) and seq <= highest }

  // The prints that stand follow from the journal alone.
  claim every seq: Seq { @journal.get(seq) == numbered(@journal.values(), seq) }
  claim every symbol: Symbol {
    every seq: Seq {
      @market.standing(symbol).get(seq) == sale_after(@journal.values(), symbol, seq)
    }
  }

  claim can_be_replayed(@journal.values())
  claim every seq, entry in @journal { entry.message.seq == seq }

  // A message waits for just as long as no accepted one has the number that it refers to.
  claim every target: Seq {
    every seq: Seq {
      @waiting.has(target, seq)
        == (@journal.get(seq) is some(entry)
          and amended_by(entry) == target
          and not @journal.has(target))
    }
  }

  // Whatever counts toward an instrument was printed for it, and still has the flag it came with.
  // No correction is numbered before its print.
  claim every symbol: Symbol {
    every seq: Seq {
      if @market.standing(symbol).get(seq) is some(sale) {
        @journal.get(seq) is some(entry)
          and entry.message.report is :print(print)
          and print.symbol == symbol
          and print.is_out_of_sequence == sale.is_out_of_sequence
          and sale.as_of >= seq
      }
    }
  }

// A message that stopped waiting, and couldn't apply. It keeps its number.
pub data Dropped { seq: Seq, reason: Refusal }

pub fn Tape.new() -> Tape {
  claim result.journal.is_empty()

  Tape {}
}

// A message that's refused changes nothing, and leaves its number free. One that was accepted
// before is ignored, so a tape that isn't sure what arrived can send it again. The result is the
// messages that waited for this one's number in vain.
pub fn Tape.apply(edit self, entry: Entry) -> List<Dropped> fails Refusal {
  spec number = entry.message.seq

  // A message that's refused or repeated changes nothing.
  claim if fails or (old @journal).has(number) { identical(self, old self) }

  // One with a new number changes only the print that it's about, and no figure while it waits.
  claim if not (old @journal).has(number) {
    takes_effect(old @journal, old @market, @market, entry, succeeds)
  }

  // A number that's in use is only accepted again with the same message.
  claim if (old @journal).get(number) is some(earlier) {
    succeeds == (earlier.message == entry.message)
  }

  // An accepted message is kept under its number.
  claim if succeeds { @journal.get(number)?.message == entry.message }

  // No other number's message is added, changed or lost.
  claim every other: Seq {
    other == number or @journal.get(other) == (old @journal).get(other)
  }

  // The journal keeps the order in which messages were accepted, which a restart replays.
  claim @journal.values() == with_entry((old @journal).values(), entry)

  // A message is refused just when README.md's table says so, and for that reason.
  claim if refusal_after((old @journal).values(), entry) is some(reason) {
    fails e and e == reason
  } else {
    succeeds
  }

  seq = entry.message.seq
  if @journal.get(seq) is some(earlier) {
    // The rights aren't compared, since the matrix may have been edited in between.
    if earlier.message == entry.message { return [] }
    fail Refusal.number_in_use
  }

  spec history = @journal.values()
  prove every symbol: Symbol {
    every other: Seq { follows_step(history, entry, symbol, other) }
  } by {
    one_more(history, entry, symbol, other)
  }

  dropped = match entry.message.report {
    :print(print) => {
      waited = @waiting.release(seq)
      (sale, after_cancel) = settle(entry, print, waited, @journal)
      @market.set(print.symbol, seq, sale)
      after_cancel.map(waiter => Dropped { seq: waiter, reason: :already_cancelled })
    }
    :cancel(target) | :correct(target, _) => {
      if target < seq and not @journal.has(target) {
        @waiting.add(target, seq)
      } else {
        print = @print_to_amend(entry.message, target)
        @market.set(print.symbol, target, entry.sale(print))
      }

      @waiting.release(seq).map(waiter => Dropped { seq: waiter, reason: :no_such_print })
    }
  }

  prove every symbol: Symbol {
    every other: Seq {
      @market.standing(symbol).get(other) == sale_after(history + [entry], symbol, other)
    }
  }

  @journal[seq] = entry
  prove @journal.values() == history + [entry]
  @highest_seq = max(seq, @highest_seq else seq)
  dropped
}

// Takes a new print through the messages that waited for it, which are in rising order. Returns how
// it then counts, and those that follow a cancel.
fn settle(entry: Entry, print: Print, waited: [Seq], journal: Map<Seq, Entry>) -> (Sale?, [Seq]) {
  proved require entry.message.report == :print(print)
  proved require every seq, saved in journal { saved.message.seq == seq }
  proved require not journal.has(entry.message.seq)
  proved require every seq: Seq {
    waited.has(seq) == (journal.get(seq) is some(saved) and amended_by(saved) == entry.message.seq)
  }

  proved require every j in 0..waited.size {
    every i in 0..j { waited[i] < waited[j] }
  }

  claim result.0 == sale_after(journal.values() + [entry], print.symbol, entry.message.seq)

  spec number = entry.message.seq
  spec history = journal.values() + [entry]
  prove every seq in waited {
    journal.get(seq) is some(saved) and history.has(saved) and amended_by(saved) == number
  }

  // The messages that waited are all of this print's cancels and corrections.
  prove is_cancelled(history, number)
    == any seq in waited { journal[seq].message.report is :cancel(_) }
  prove latest_amendment(history, number)
    == if waited.last() is some(seq) { journal.get(seq) } else { none }

  var sale = entry.sale(print)
  for at, seq in waited {
    invariant sale == if at == 0 { entry.sale(print) } else { journal[waited[at - 1]].sale(print) }
    invariant every i in 0..at - 1 { journal[waited[i]].message.report is not :cancel(_) }

    if sale is none { return (none, waited[at..]) }
    sale = journal[seq].sale(print)
  }

  (sale, [])
}

// Finds the print that a cancel or a correction refers to, if the message may change it.
fn Tape.print_to_amend(self, message: Message, target: Seq) -> Print fails Refusal {
  entry = @journal.get(target) else fail Refusal.no_such_print
  :print(print) = entry.message.report else fail Refusal.no_such_print
  sale = @market.sale(print.symbol, target) else fail Refusal.already_cancelled
  lowest = if message.report is :cancel(_) { target } else { sale.as_of }
  if message.seq < lowest { fail Refusal.outdated }
  print
}
