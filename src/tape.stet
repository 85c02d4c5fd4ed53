// Everything that the tape has reported, and the rules for taking in one more message.
import bytes { Bytes }
import sorted { SortedMap }
import ./instrument { Instrument, Sale, Statistics }
import ./message { Message, Seq, Symbol }

pub type Tape {
  journal: Map<Seq, Message> = Map(),  // The messages that were applied, in the order they came.
  instruments: SortedMap<Symbol, Instrument> = SortedMap.new(),
}

pub Tape is Bytes

// Why a message was refused.
pub type Refusal = number_in_use

pub fn Tape.new() -> Tape { Tape {} }

pub fn Tape.statistics(self, symbol: Symbol) -> Statistics {
  @instruments.get(symbol)?.statistics() else Statistics {}
}

pub fn Tape.apply(edit self, message: Message) fails Refusal {
  Message { seq, print } = message
  if @journal.has(seq) { fail Refusal.number_in_use }
  sale = Sale { price: print.price, size: print.size }
  @instruments.get_or_insert(print.symbol, Instrument.new()).add(seq, sale)
  @journal[seq] = message
}
