// One instrument's prints, and the statistics that follow from them.
import sorted { SortedMap }
import ./matrix { Rights }
import ./message { Price, Quantity, Seq }

// A print, as it counts toward the statistics.
pub data Sale {
  price: Price,
  size: Quantity,
  rights: Rights,
  is_out_of_sequence: Bool,
  as_of: Seq,  // The print's own number, or that of its latest correction.
}

fn Sale.may_be_last(self) -> Bool { @rights.last and not @is_out_of_sequence }

// A price is none if no print is eligible to set it.
pub data Statistics {
  last: Price? = none,
  high: Price? = none,
  low: Price? = none,
  volume: i128 = 0,
}

// It keeps every price that could be last, high or low, in order, and not just the current ones.
// That's what lets any print be taken out again without going through the others.
pub type Instrument {
  pub readonly sales: Map<Seq, Sale> = Map(),  // The prints that still stand.
  last_prices: SortedMap<Seq, Price> = SortedMap.new(),
  range_prices: SortedMap<(Price, Seq), ()> = SortedMap.new(),
  volume: i128 = 0,
}

pub fn Instrument.new() -> Instrument { Instrument {} }

pub fn Instrument.statistics(self) -> Statistics {
  Statistics {
    last: @last_prices.last().map(entry => entry.value),
    high: @range_prices.last().map(entry => entry.key.0),
    low: @range_prices.first().map(entry => entry.key.0),
    volume: @volume,
  }
}

pub fn Instrument.add(edit self, seq: Seq, sale: Sale) {
  require not @sales.has(seq)

  @sales[seq] = sale
  if sale.may_be_last() { _ = @last_prices.put(seq, sale.price) }
  if sale.rights.high_low { _ = @range_prices.put((sale.price, seq), ()) }
  if sale.rights.volume { @volume += sale.size }
}

pub fn Instrument.remove(edit self, seq: Seq) {
  require @sales.has(seq)

  sale = @sales.swap_remove(seq) else never
  _ = @last_prices.remove(seq)
  _ = @range_prices.remove((sale.price, seq))
  if sale.rights.volume { @volume -= sale.size }
}
