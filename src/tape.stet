// Everything that the tape has reported, and the rules for taking in one more message.
import bytes { Bytes }
import sorted { SortedMap }
import ./instrument { Instrument, Sale, Statistics }
import ./matrix { Matrix, Rights }
import ./message { Message, Seq, Symbol }

// A message, with the rights that its codes had when it arrived. They're saved with it, so that an
// edit to the matrix can't change what a restart restores.
pub data Entry { message: Message, rights: Rights }

pub Entry is Bytes

pub fn Entry.of(take message: Message, matrix: Matrix) -> Entry {
  rights = matrix.rights(message.codes())
  Entry { message, rights }
}

pub type Tape {
  journal: Map<Seq, Entry> = Map(),  // The messages that were applied, in the order they came.
  instruments: SortedMap<Symbol, Instrument> = SortedMap.new(),
}

pub Tape is Bytes

// Why a message was refused.
pub type Refusal = number_in_use | no_such_print | already_cancelled

pub fn Tape.new() -> Tape { Tape {} }

pub fn Tape.statistics(self, symbol: Symbol) -> Statistics {
  @instruments.get(symbol)?.statistics() else Statistics {}
}

// A message that's refused changes nothing, and leaves its number free.
pub fn Tape.apply(edit self, entry: Entry) fails Refusal {
  Message { seq, report } = entry.message
  if @journal.has(seq) { fail Refusal.number_in_use }
  match report {
    :print(print) => {
      sale = Sale {
        price: print.trade.price,
        size: print.trade.size,
        rights: entry.rights,
        is_out_of_sequence: print.is_out_of_sequence,
      }

      @instruments.get_or_insert(print.symbol, Instrument.new()).add(seq, sale)
    }
    :cancel(target) => {
      symbol = @symbol_of(target) else fail Refusal.no_such_print
      edit instrument = @instruments.get(symbol) else panic("a print's instrument is kept")
      if instrument.remove(target) is none { fail Refusal.already_cancelled }
    }
  }

  @journal[seq] = entry
}

// Returns none unless `seq` is the number of a print, which may have been cancelled.
fn Tape.symbol_of(self, seq: Seq) -> Symbol? {
  :print(print) = (try @journal.get(seq)).message.report else return none
  print.symbol
}
