// Everything that the tape has reported, and the rules for taking in one more message.
import bytes { Bytes }
import sorted { SortedMap }
import ./instrument { Instrument, Sale, Statistics }
import ./matrix { Matrix, Rights }
import ./message { Message, Seq, Symbol }

// A message, with the rights that its codes had when it arrived. They're saved with it, so that an
// edit to the matrix can't change what a restart restores.
pub data Entry { message: Message, rights: Rights }

pub Entry is Bytes

pub fn Entry.of(take message: Message, matrix: Matrix) -> Entry {
  rights = matrix.rights(message.print.trade.codes)
  Entry { message, rights }
}

pub type Tape {
  journal: Map<Seq, Entry> = Map(),  // The messages that were applied, in the order they came.
  instruments: SortedMap<Symbol, Instrument> = SortedMap.new(),
}

pub Tape is Bytes

// Why a message was refused.
pub type Refusal = number_in_use

pub fn Tape.new() -> Tape { Tape {} }

pub fn Tape.statistics(self, symbol: Symbol) -> Statistics {
  @instruments.get(symbol)?.statistics() else Statistics {}
}

pub fn Tape.apply(edit self, entry: Entry) fails Refusal {
  Message { seq, print } = entry.message
  if @journal.has(seq) { fail Refusal.number_in_use }
  sale = Sale {
    price: print.trade.price,
    size: print.trade.size,
    rights: entry.rights,
    is_out_of_sequence: print.is_out_of_sequence,
  }

  @instruments.get_or_insert(print.symbol, Instrument.new()).add(seq, sale)
  @journal[seq] = entry
}
