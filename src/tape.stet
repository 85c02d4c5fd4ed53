// Everything that the tape has reported, and the rules for taking in one more message.
import bytes { Bytes }
import ./history { can_be_replayed, numbered, refusal_after, sale_after, with_entry }
import ./instrument { Sale }
import ./market { Market, differs_only_by }
import ./matrix { Matrix, Rights }
import ./message { Message, Print, Seq, Symbol, Trade }

// A message, with the rights that its codes had when it arrived. They're saved with it, so that an
// edit to the matrix can't change what a restart restores.
pub data Entry is Bytes { message: Message, rights: Rights }

pub fn Entry.of(take message: Message, matrix: Matrix) -> Entry {
  claim result.message == old message
  claim if result.message.report is :print(Print { trade, .. }) | :correct(_, trade) {
    result.rights == matrix.rights(trade.codes)
  }

  rights = matrix.rights(message.codes())
  Entry { message, rights }
}

fn Entry.sale(self, trade: Trade, is_out_of_sequence: Bool) -> Sale {
  Sale {
    price: trade.price,
    size: trade.size,
    rights: @rights,
    is_out_of_sequence,
    as_of: @message.seq,
  }
}

pub type Tape {
  // The messages that were applied, in the order they came.
  pub readonly journal: Map<Seq, Entry> = Map(),
  pub readonly market: Market = Market.new(),
  pub readonly highest_seq: Seq? = none,
}
  // A tape resumes after this number, so it's always that of a message that was applied.
  claim if @highest_seq is some(highest) { @journal.has(highest) }
  claim every seq, _ in @journal { @highest_seq is some(highest) and seq <= highest }

  // The prints that stand follow from the journal alone.
  claim every seq: Seq { @journal.get(seq) == numbered(@journal.values(), seq) }
  claim every symbol: Symbol {
    every seq: Seq {
      @market.standing(symbol).get(seq) == sale_after(@journal.values(), symbol, seq)
    }
  }

  claim can_be_replayed(@journal.values())

  // Whatever counts toward an instrument was printed for it, and still has the flag it came with.
  // No correction is numbered before its print.
  claim every symbol: Symbol {
    every seq: Seq {
      if @market.standing(symbol).get(seq) is some(sale) {
        @journal.get(seq) is some(entry)
          and entry.message.report is :print(print)
          and print.symbol == symbol
          and print.is_out_of_sequence == sale.is_out_of_sequence
          and sale.as_of >= seq
      }
    }
  }

// Why a message was refused.
pub type Refusal =
  | number_in_use
  | no_such_print
  | already_cancelled
  | outdated  // It has a lower number than its print, or than the correction that it would replace.

pub fn Tape.new() -> Tape {
  claim result.journal.is_empty()

  Tape {}
}

// A message that's refused changes nothing, and leaves its number free. One that was applied before
// is ignored, so a tape that isn't sure what arrived can send it again.
pub fn Tape.apply(edit self, entry: Entry) fails Refusal {
  spec number = entry.message.seq
  claim if fails or (old @journal).has(number) { identical(self, old self) }
  claim if not (old @journal).has(number) { takes_effect(old self, self, entry, succeeds) }
  claim if (old @journal).get(number) is some(earlier) {
    succeeds == (earlier.message == entry.message)
  }

  claim if succeeds { @journal.get(number)?.message == entry.message }
  claim every other: Seq {
    other == number or @journal.get(other) == (old @journal).get(other)
  }

  claim @journal.values() == with_entry((old @journal).values(), entry)
  claim if refusal_after((old @journal).values(), entry) is some(reason) {
    fails e and e == reason
  } else {
    succeeds
  }

  seq = entry.message.seq
  if @journal.get(seq) is some(earlier) {
    // The rights aren't compared, since the matrix may have been edited in between.
    if earlier.message == entry.message { return }
    fail Refusal.number_in_use
  }

  change = @change_for(entry)
  @market.set(change.symbol, change.print, change.sale)
  @journal[seq] = entry
  @highest_seq = max(seq, @highest_seq else seq)
}

// Each message changes one print, which counts as `sale` from then on.
data Change { symbol: Symbol, print: Seq, sale: Sale? }

fn Tape.change_for(self, entry: Entry) -> Change fails Refusal {
  Message { seq, report } = entry.message
  match report {
    :print(Print { symbol, is_out_of_sequence, trade }) => {
      Change { symbol, print: seq, sale: entry.sale(trade, is_out_of_sequence) }
    }
    :cancel(target) => {
      (symbol, _) = @find_standing(target)
      if seq < target { fail Refusal.outdated }
      Change { symbol, print: target, sale: none }
    }
    :correct(target, trade) => {
      (symbol, sale) = @find_standing(target)
      if seq < sale.as_of { fail Refusal.outdated }
      Change { symbol, print: target, sale: entry.sale(trade, sale.is_out_of_sequence) }
    }
  }
}

// Finds the print that a cancel or a correction refers to.
fn Tape.find_standing(self, target: Seq) -> (Symbol, Sale) fails Refusal {
  entry = @journal.get(target) else fail Refusal.no_such_print
  :print(print) = entry.message.report else fail Refusal.no_such_print
  sale = @market.sale(print.symbol, target) else fail Refusal.already_cancelled
  (print.symbol, sale)
}

// ## What a message means

// Says when a message with a new number is accepted, and what it then does.
pub spec fn takes_effect(before: Tape, after: Tape, entry: Entry, is_accepted: Bool) -> Bool {
  match entry.message.report {
    :print(print) => {
      sale = sale_of(entry, print.trade, print.is_out_of_sequence)
      is_accepted
        and differs_only_by(before.market, after.market, print.symbol, entry.message.seq, sale)
    }
    :cancel(target) => {
      (symbol, _) = standing_print(before, target) else return not is_accepted
      if entry.message.seq < target { return not is_accepted }
      is_accepted and differs_only_by(before.market, after.market, symbol, target, none)
    }
    :correct(target, trade) => {
      (symbol, earlier) = standing_print(before, target) else return not is_accepted
      if entry.message.seq < earlier.as_of { return not is_accepted }
      sale = sale_of(entry, trade, earlier.is_out_of_sequence)
      is_accepted and differs_only_by(before.market, after.market, symbol, target, sale)
    }
  }
}

pub spec fn sale_of(entry: Entry, trade: Trade, is_out_of_sequence: Bool) -> Sale {
  Sale {
    price: trade.price,
    size: trade.size,
    rights: entry.rights,
    is_out_of_sequence,
    as_of: entry.message.seq,
  }
}

spec fn standing_print(tape: Tape, seq: Seq) -> (Symbol, Sale)? {
  :print(print) = (try tape.journal.get(seq)).message.report else return none
  (print.symbol, try tape.market.standing(print.symbol).get(seq))
}
