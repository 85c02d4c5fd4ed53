// All of the instruments, by symbol.
import sorted { SortedMap }
import ./instrument { Instrument, Sale, Statistics, are_official }
import ./message { Seq, Symbol }

pub type Market { instruments: SortedMap<Symbol, Instrument> = SortedMap.new() }
  claim @instruments.is_valid()

pub fn Market.new() -> Market {
  claim every symbol: Symbol {
    every seq: Seq { result.sale(symbol, seq) is none }
  }

  Market {}
}

// An instrument's prints that haven't been cancelled, as last corrected.
pub spec fn Market.standing(self, symbol: Symbol) -> Map<Seq, Sale> {
  if @instruments.get(symbol) is some(found) { found.sales } else { Map<Seq, Sale>() }
}

// Returns none unless that print is of this instrument, and hasn't been cancelled.
pub fn Market.sale(self, symbol: Symbol, seq: Seq) -> Sale? {
  claim result == @standing(symbol).get(seq)

  (try @instruments.get(symbol)).sales.get(seq)
}

pub fn Market.statistics(self, symbol: Symbol) -> Statistics {
  claim are_official(result, @standing(symbol))

  @instruments.get(symbol)?.statistics() else Statistics {}
}

// Adds the print `seq` or replaces it, or takes it out if `sale` is none.
pub fn Market.set(edit self, symbol: Symbol, seq: Seq, sale: Sale?) {
  claim differs_only_by(old self, self, symbol, seq, sale)

  @instruments.get_or_insert(symbol, Instrument.new()).set(seq, sale)
}

// Says that the print `seq` of `symbol` became `sale`, and that no other print changed.
pub spec fn differs_only_by(
  before: Market,
  after: Market,
  symbol: Symbol,
  seq: Seq,
  sale: Sale?,
) -> Bool {
  after.standing(symbol).get(seq) == sale and every name: Symbol {
    every number: Seq {
      (name == symbol and number == seq)
        or after.standing(name).get(number) == before.standing(name).get(number)
    }
  }
}

// Part of the list of instruments. If there are more, `next` is the symbol that they start at.
pub data Page { rows: List<(Symbol, Statistics)>, next: Symbol? }

// Lists the instruments in order, from `start` on. One whose prints were all cancelled is left out,
// as it was before they came.
pub fn Market.page(self, start: Symbol?, max_rows: Size) -> Page {
  var rows = List<(Symbol, Statistics)>(), remaining = @instruments.iter()
  if start is some(symbol) { remaining = remaining.at_least(symbol) }
  for (symbol, instrument) in remaining.pairs() {
    if instrument.sales.is_empty() { continue }
    if rows.size == max_rows { return Page { rows, next: symbol } }
    rows.push((symbol, instrument.statistics()))
  }

  Page { rows, next: none }
}
