// All of the instruments, by symbol.
import sorted { Iter, SortedMap }
import ./instrument { Instrument, Sale, Statistics, are_official }
import ./message { Seq, Symbol }

pub type Market { instruments: SortedMap<Symbol, Instrument> = SortedMap.new() }
  claim @instruments.is_valid()

pub fn Market.new() -> Market {
  claim every symbol: Symbol {
    every seq: Seq { result.sale(symbol, seq) is none }
  }

  Market {}
}

// An instrument's prints that haven't been cancelled, as last corrected.
pub spec fn Market.standing(self, symbol: Symbol) -> Map<Seq, Sale> {
  if @instruments.get(symbol) is some(found) { found.sales } else { Map<Seq, Sale>() }
}

// Returns none unless that print is of this instrument, and hasn't been cancelled.
pub fn Market.sale(self, symbol: Symbol, seq: Seq) -> Sale? {
  claim result == @standing(symbol).get(seq)

  (try @instruments.get(symbol)).sales.get(seq)
}

pub fn Market.statistics(self, symbol: Symbol) -> Statistics {
  claim are_official(result, @standing(symbol))

  @instruments.get(symbol)?.statistics() else Statistics {}
}

// Adds the print `seq` or replaces it, or takes it out if `sale` is none.
pub fn Market.set(edit self, symbol: Symbol, seq: Seq, sale: Sale?) {
  claim differs_only_by(old self, self, symbol, seq, sale)

  @instruments.get_or_insert(symbol, Instrument.new()).set(seq, sale)
}

// Says that the print `seq` of `symbol` became `sale`, and that no other print changed.
pub spec fn differs_only_by(
  before: Market,
  after: Market,
  symbol: Symbol,
  seq: Seq,
  sale: Sale?,
) -> Bool {
  after.standing(symbol).get(seq) == sale and every name: Symbol {
    every number: Seq {
      (name == symbol and number == seq)
        or after.standing(name).get(number) == before.standing(name).get(number)
    }
  }
}

// Part of the list of instruments. If there are more, `next` is the symbol that they start at.
pub data Page { rows: List<(Symbol, Statistics)>, next: Symbol? }

// One whose prints were all cancelled is left out, as it was before they came.
pub spec fn Market.is_listed(self, symbol: Symbol, start: Symbol?) -> Bool {
  not @standing(symbol).is_empty() and if start is some(first) { first <= symbol }
}

// Says that the page has every instrument from `start` up to its `next`, in order, and no other.
pub spec fn Market.is_page(self, page: Page, start: Symbol?, max_rows: Size) -> Bool {
  (every row in page.rows {
    @is_listed(row.0, start)
      and are_official(row.1, @standing(row.0))
      and if page.next is some(next) { row.0 < next }
  })
    and (every symbol: Symbol {
      if @is_listed(symbol, start) {
        (page.next is some(next) and next <= symbol) or any row in page.rows { row.0 == symbol }
      }
    })
    and (every j in 0..page.rows.size {
      every i in 0..j { page.rows[i].0 < page.rows[j].0 }
    })
    and page.rows.size <= max_rows
    and if page.next is some(next) { @is_listed(next, start) and page.rows.size == max_rows }
}

// Lists the instruments in order, from `start` on.
pub fn Market.page(self, start: Symbol?, max_rows: Size) -> Page {
  claim @is_page(result, start, max_rows)
  claim every row in result.rows { row.1 == @statistics(row.0) }

  var rows = List<(Symbol, Statistics)>(), remaining = @instruments.iter()
  if start is some(symbol) { remaining = remaining.at_least(symbol) }
  spec all = remaining.entries()
  proof entries_to_list(self, start, remaining)
  for at, (symbol, instrument) in remaining.pairs() {
    // These two, and the step below, aren't essential, but they make the proof quick and steady.
    invariant _rest.is_valid()
    invariant every row in rows { are_official(row.1, @standing(row.0)) }

    invariant identical(_rest.remaining(), all[at..].map(entry => (entry.key, entry.value)))
    invariant every row in rows { @is_listed(row.0, start) and row.1 == @statistics(row.0) }
    invariant at == all.size or every row in rows { row.0 < all[at].key }
    invariant every j in 0..rows.size {
      every i in 0..j { rows[i].0 < rows[j].0 }
    }

    invariant every i in 0..at {
      all[i].value.sales.is_empty() or any row in rows { row.0 == all[i].key }
    }

    // The pair is the entry at this position.
    prove symbol == all[at].key and identical(instrument, all[at].value)
    if instrument.sales.is_empty() { continue }
    if rows.size == max_rows { return Page { rows, next: symbol } }
    rows.push((symbol, instrument.statistics()))
  }

  Page { rows, next: none }
}

// What a page's loop needs to know of the instruments that it goes through.
proof fn entries_to_list(market: Market, start: Symbol?, remaining: Iter<Symbol, Instrument>) {
  spec whole = market.instruments.iter()
  spec all = remaining.entries()

  require identical(remaining, if start is some(first) { whole.at_least(first) } else { whole })

  claim every j in 0..all.size {
    every i in 0..j { all[i].key < all[j].key }
  }

  claim every entry in all {
    if start is some(first) { first <= entry.key }
  }

  claim every entry in all {
    identical(market.instruments.get(entry.key), some(entry.value))
  }

  claim every name: Symbol {
    if market.is_listed(name, start) {
      any entry in all { entry.key == name }
    }
  }

  remaining.is_ascending_when_valid()  // Without this, the search takes over a minute.
}
