// Everything that the tape has reported, and the rules for taking in one more message.
import bytes { Bytes }
import ./history {
  amended_by, can_be_replayed, follows_step, is_cancelled, latest_amendment, numbered, one_more,
  refusal_after, sale_after, with_entry,
}
import ./instrument { Sale }
import ./market { Market, differs_only_by }
import ./matrix { Matrix, Rights }
import ./message { Message, Print, Seq, Symbol, Trade }
import ./waiting { Waiting }

// A message, with the rights that its codes had when it arrived. They're saved with it, so that an
// edit to the matrix can't change what a restart restores.
pub data Entry { message: Message, rights: Rights }
pub Entry is Bytes { is_saved = true }

pub fn Entry.of(take message: Message, matrix: Matrix) -> Entry {
  claim result.message == old message
  claim if result.message.report is :print(Print { trade, .. }) | :correct(_, trade) {
    result.rights == matrix.rights(trade.codes)
  }

  rights = matrix.rights(message.codes())
  Entry { message, rights }
}

// How `print` counts after this entry, which is that print, its cancel or its correction.
fn Entry.sale(self, print: Print) -> Sale? {
  trade = match @message.report {
    :print(Print { trade, .. }) | :correct(_, trade) => trade
    :cancel(_) => return none
  }

  Sale {
    price: trade.price,
    size: trade.size,
    rights: @rights,
    is_out_of_sequence: print.is_out_of_sequence,
    as_of: @message.seq,
  }
}

pub type Tape {
  // The messages that were accepted, in the order they came.
  pub readonly journal: Map<Seq, Entry> = Map(),
  pub readonly market: Market = Market.new(),
  pub readonly waiting: Waiting = Waiting.new(),
  pub readonly highest_seq: Seq? = none,
}
  // A tape resumes after this number, so it's always that of a message that was accepted.
  claim if @highest_seq is some(highest) { @journal.has(highest) }
  claim every seq, _ in @journal { @highest_seq is some(highest) and seq <= highest }

  // The prints that stand follow from the journal alone.
  claim every seq: Seq { @journal.get(seq) == numbered(@journal.values(), seq) }
  claim every symbol: Symbol {
    every seq: Seq {
      @market.standing(symbol).get(seq) == sale_after(@journal.values(), symbol, seq)
    }
  }

  claim can_be_replayed(@journal.values())
  claim every seq, entry in @journal { entry.message.seq == seq }

  // A message waits for just as long as no accepted one has the number that it refers to.
  claim every target: Seq {
    every seq: Seq {
      @waiting.has(target, seq)
        == (@journal.get(seq) is some(entry)
          and amended_by(entry) == target
          and not @journal.has(target))
    }
  }

  // Whatever counts toward an instrument was printed for it, and still has the flag it came with.
  // No correction is numbered before its print.
  claim every symbol: Symbol {
    every seq: Seq {
      if @market.standing(symbol).get(seq) is some(sale) {
        @journal.get(seq) is some(entry)
          and entry.message.report is :print(print)
          and print.symbol == symbol
          and print.is_out_of_sequence == sale.is_out_of_sequence
          and sale.as_of >= seq
      }
    }
  }

// Why a message was refused.
pub type Refusal =
  | number_in_use
  | no_such_print
  | already_cancelled
  | outdated  // It has a lower number than its print, or than the correction that it would replace.

// A message that stopped waiting, and couldn't apply. It keeps its number.
pub data Dropped { seq: Seq, reason: Refusal }

pub fn Tape.new() -> Tape {
  claim result.journal.is_empty()

  Tape {}
}

// A message that's refused changes nothing, and leaves its number free. One that was accepted
// before is ignored, so a tape that isn't sure what arrived can send it again. The result is the
// messages that waited for this one's number in vain.
pub fn Tape.apply(edit self, entry: Entry) -> List<Dropped> fails Refusal {
  spec number = entry.message.seq
  claim if fails or (old @journal).has(number) { identical(self, old self) }
  claim if not (old @journal).has(number) { takes_effect(old self, self, entry, succeeds) }
  claim if (old @journal).get(number) is some(earlier) {
    succeeds == (earlier.message == entry.message)
  }

  claim if succeeds { @journal.get(number)?.message == entry.message }
  claim every other: Seq {
    other == number or @journal.get(other) == (old @journal).get(other)
  }

  claim @journal.values() == with_entry((old @journal).values(), entry)
  claim if refusal_after((old @journal).values(), entry) is some(reason) {
    fails e and e == reason
  } else {
    succeeds
  }

  seq = entry.message.seq
  if @journal.get(seq) is some(earlier) {
    // The rights aren't compared, since the matrix may have been edited in between.
    if earlier.message == entry.message { return [] }
    fail Refusal.number_in_use
  }

  spec history = @journal.values()
  prove every symbol: Symbol {
    every other: Seq { follows_step(history, entry, symbol, other) }
  } by {
    one_more(history, entry, symbol, other)
  }

  dropped = match entry.message.report {
    :print(print) => {
      waited = @waiting.release(seq)
      (sale, after_cancel) = settle(entry, print, waited, @journal)
      @market.set(print.symbol, seq, sale)
      after_cancel.map(waiter => Dropped { seq: waiter, reason: :already_cancelled })
    }
    :cancel(target) | :correct(target, _) => {
      if target < seq and not @journal.has(target) {
        @waiting.add(target, seq)
      } else {
        print = @print_to_amend(entry.message, target)
        @market.set(print.symbol, target, entry.sale(print))
      }

      @waiting.release(seq).map(waiter => Dropped { seq: waiter, reason: :no_such_print })
    }
  }

  prove every symbol: Symbol {
    every other: Seq {
      @market.standing(symbol).get(other) == sale_after(history + [entry], symbol, other)
    }
  }

  @journal[seq] = entry
  prove @journal.values() == history + [entry]
  @highest_seq = max(seq, @highest_seq else seq)
  dropped
}

// Takes a new print through the messages that waited for it, which are in rising order. Returns how
// it then counts, and those that follow a cancel.
fn settle(entry: Entry, print: Print, waited: [Seq], journal: Map<Seq, Entry>) -> (Sale?, [Seq]) {
  proved require entry.message.report == :print(print)
  proved require every seq, saved in journal { saved.message.seq == seq }
  proved require not journal.has(entry.message.seq)
  proved require every seq: Seq {
    waited.has(seq) == (journal.get(seq) is some(saved) and amended_by(saved) == entry.message.seq)
  }

  proved require every j in 0..waited.size {
    every i in 0..j { waited[i] < waited[j] }
  }

  claim result.0 == sale_after(journal.values() + [entry], print.symbol, entry.message.seq)

  spec number = entry.message.seq
  spec history = journal.values() + [entry]
  prove every seq in waited {
    journal.get(seq) is some(saved) and history.has(saved) and amended_by(saved) == number
  }

  // The messages that waited are all of this print's cancels and corrections.
  prove is_cancelled(history, number)
    == any seq in waited { journal[seq].message.report is :cancel(_) }
  prove latest_amendment(history, number)
    == if waited.last() is some(seq) { journal.get(seq) } else { none }

  var sale = entry.sale(print)
  for at, seq in waited {
    invariant sale == if at == 0 { entry.sale(print) } else { journal[waited[at - 1]].sale(print) }
    invariant every i in 0..at - 1 { journal[waited[i]].message.report is not :cancel(_) }

    if sale is none { return (none, waited[at..]) }
    sale = journal[seq].sale(print)
  }

  (sale, [])
}

// Finds the print that a cancel or a correction refers to, if the message may change it.
fn Tape.print_to_amend(self, message: Message, target: Seq) -> Print fails Refusal {
  entry = @journal.get(target) else fail Refusal.no_such_print
  :print(print) = entry.message.report else fail Refusal.no_such_print
  sale = @market.sale(print.symbol, target) else fail Refusal.already_cancelled
  lowest = if message.report is :cancel(_) { target } else { sale.as_of }
  if message.seq < lowest { fail Refusal.outdated }
  print
}

// ## What a message means

// Says when a message with a new number is accepted, and what it then does.
pub spec fn takes_effect(before: Tape, after: Tape, entry: Entry, is_accepted: Bool) -> Bool {
  seq = entry.message.seq
  if amended_by(entry) is some(target) and not before.journal.has(target) {
    return is_accepted and identical(after.market, before.market)
  }

  match entry.message.report {
    :print(print) => {
      sale = sale_after(before.journal.values() + [entry], print.symbol, seq)
      is_accepted and differs_only_by(before.market, after.market, print.symbol, seq, sale)
    }
    :cancel(target) => {
      (symbol, _) = standing_print(before, target) else return not is_accepted
      if seq < target { return not is_accepted }
      is_accepted and differs_only_by(before.market, after.market, symbol, target, none)
    }
    :correct(target, trade) => {
      (symbol, earlier) = standing_print(before, target) else return not is_accepted
      if seq < earlier.as_of { return not is_accepted }
      sale = sale_of(entry, trade, earlier.is_out_of_sequence)
      is_accepted and differs_only_by(before.market, after.market, symbol, target, sale)
    }
  }
}

pub spec fn sale_of(entry: Entry, trade: Trade, is_out_of_sequence: Bool) -> Sale {
  Sale {
    price: trade.price,
    size: trade.size,
    rights: entry.rights,
    is_out_of_sequence,
    as_of: entry.message.seq,
  }
}

spec fn standing_print(tape: Tape, seq: Seq) -> (Symbol, Sale)? {
  :print(print) = (try tape.journal.get(seq)).message.report else return none
  (print.symbol, try tape.market.standing(print.symbol).get(seq))
}
