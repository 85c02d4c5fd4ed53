// Everything that the tape has reported, and the rules for taking in one more message.
import bytes { Bytes }
import ./instrument { Sale }
import ./market { Market }
import ./matrix { Matrix, Rights }
import ./message { Message, Print, Seq, Symbol, Trade }

// A message, with the rights that its codes had when it arrived. They're saved with it, so that an
// edit to the matrix can't change what a restart restores.
pub data Entry is Bytes { message: Message, rights: Rights }

pub fn Entry.of(take message: Message, matrix: Matrix) -> Entry {
  rights = matrix.rights(message.codes())
  Entry { message, rights }
}

fn Entry.sale(self, trade: Trade, is_out_of_sequence: Bool) -> Sale {
  Sale {
    price: trade.price,
    size: trade.size,
    rights: @rights,
    is_out_of_sequence,
    as_of: @message.seq,
  }
}

pub type Tape {
  // The messages that were applied, in the order they came.
  pub readonly journal: Map<Seq, Entry> = Map(),
  pub readonly market: Market = Market.new(),
  pub readonly highest_seq: Seq? = none,
}

// Why a message was refused.
pub type Refusal =
  | number_in_use
  | no_such_print
  | already_cancelled
  | outdated  // The correction has a lower number than what it would replace.

pub fn Tape.new() -> Tape { Tape {} }

// A message that's refused changes nothing, and leaves its number free. One that was applied before
// is ignored, so a tape that isn't sure what arrived can send it again.
pub fn Tape.apply(edit self, entry: Entry) fails Refusal {
  seq = entry.message.seq
  if @journal.get(seq) is some(earlier) {
    // The rights aren't compared, since the matrix may have been edited in between.
    if earlier.message == entry.message { return }
    fail Refusal.number_in_use
  }

  change = @change_for(entry)
  @market.set(change.symbol, change.print, change.sale)
  @journal[seq] = entry
  @highest_seq = max(seq, @highest_seq else seq)
}

// Each message changes one print, which counts as `sale` from then on.
data Change { symbol: Symbol, print: Seq, sale: Sale? }

fn Tape.change_for(self, entry: Entry) -> Change fails Refusal {
  Message { seq, report } = entry.message
  match report {
    :print(Print { symbol, is_out_of_sequence, trade }) => {
      Change { symbol, print: seq, sale: entry.sale(trade, is_out_of_sequence) }
    }
    :cancel(target) => {
      (symbol, _) = @find_standing(target)
      Change { symbol, print: target, sale: none }
    }
    :correct(target, trade) => {
      (symbol, sale) = @find_standing(target)
      if seq < sale.as_of { fail Refusal.outdated }
      Change { symbol, print: target, sale: entry.sale(trade, sale.is_out_of_sequence) }
    }
  }
}

// Finds the print that a cancel or a correction refers to.
fn Tape.find_standing(self, target: Seq) -> (Symbol, Sale) fails Refusal {
  entry = @journal.get(target) else fail Refusal.no_such_print
  :print(print) = entry.message.report else fail Refusal.no_such_print
  sale = @market.sale(print.symbol, target) else fail Refusal.already_cancelled
  (print.symbol, sale)
}
