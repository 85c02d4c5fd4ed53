// One instrument's prints, and the statistics that follow from them.
import sorted { SortedMap }
import ./matrix { Rights }
import ./message { Price, Quantity, Seq }

// A print, as it counts toward the statistics.
pub data Sale {
  price: Price,
  size: Quantity,
  rights: Rights,
  is_out_of_sequence: Bool,
  as_of: Seq,  // The print's own number, or that of its latest correction.
}

// Either kind can set last, but a stand-in only while its instrument has no regular print. The spec
// functions below say this again on purpose, so that one slip can't change both code and claims.
fn Sale.is_regular(self) -> Bool { @rights.last is :yes and not @is_out_of_sequence }
fn Sale.is_stand_in(self) -> Bool { @rights.last is :first and not @is_out_of_sequence }

// A price is none if no print is eligible to set it.
pub data Statistics {
  last: Price? = none,
  high: Price? = none,
  low: Price? = none,
  volume: i128 = 0,
}

// ## What the statistics mean

pub spec fn are_official(statistics: Statistics, sales: Map<Seq, Sale>) -> Bool {
  is_last(statistics.last, sales)
    and is_high(statistics.high, sales)
    and is_low(statistics.low, sales)
    and statistics.volume == eligible_volume(sales)
}

pub spec fn is_regular(sale: Sale) -> Bool {
  sale.rights.last is :yes and not sale.is_out_of_sequence
}

pub spec fn is_stand_in(sale: Sale) -> Bool {
  sale.rights.last is :first and not sale.is_out_of_sequence
}

pub spec fn is_last(last: Price?, sales: Map<Seq, Sale>) -> Bool {
  if any _, sale in sales { is_regular(sale) } {
    is_regular_last(last, sales)
  } else {
    is_first_stand_in(last, sales)
  }
}

// What last would be if there were no stand-ins.
pub spec fn is_regular_last(last: Price?, sales: Map<Seq, Sale>) -> Bool {
  price = last else return every _, sale in sales { not is_regular(sale) }
  any seq, sale in sales {
    is_regular(sale)
      and sale.price == price
      and every later, other in sales { later <= seq or not is_regular(other) }
  }
}

spec fn is_first_stand_in(last: Price?, sales: Map<Seq, Sale>) -> Bool {
  price = last else return every _, sale in sales { not is_stand_in(sale) }
  any seq, sale in sales {
    is_stand_in(sale)
      and sale.price == price
      and every earlier, other in sales { earlier >= seq or not is_stand_in(other) }
  }
}

pub spec fn is_high(high: Price?, sales: Map<Seq, Sale>) -> Bool {
  price = high else return every _, sale in sales { not sale.rights.high_low }
  (any _, sale in sales { sale.rights.high_low and sale.price == price })
    and every _, sale in sales {
      if sale.rights.high_low { sale.price <= price }
    }
}

pub spec fn is_low(low: Price?, sales: Map<Seq, Sale>) -> Bool {
  price = low else return every _, sale in sales { not sale.rights.high_low }
  (any _, sale in sales { sale.rights.high_low and sale.price == price })
    and every _, sale in sales {
      if sale.rights.high_low { sale.price >= price }
    }
}

pub spec fn eligible_volume(sales: Map<Seq, Sale>) -> Int {
  sales.values().sum(sale => if sale.rights.volume { Int(sale.size) } else { 0 })
}

// ## Keeping them up to date

// It keeps every price that could be last, high or low, in order, and not just the current ones.
// That's what lets any print be taken out again without going through the others.
pub type Instrument {
  pub readonly sales: Map<Seq, Sale> = Map(),  // The prints that still stand.
  regular_prices: SortedMap<Seq, Price> = SortedMap.new(),
  stand_in_prices: SortedMap<Seq, Price> = SortedMap.new(),
  range_prices: SortedMap<(Price, Seq), ()> = SortedMap.new(),
  volume: i128 = 0,
}
  claim @regular_prices.is_valid() and @stand_in_prices.is_valid() and @range_prices.is_valid()
  claim every seq, sale in @sales {
    if is_regular(sale) { @regular_prices.get(seq) == sale.price }
  }
  claim every entry in @regular_prices.entries() {
    @sales.get(entry.key) is some(sale) and is_regular(sale)
  }
  claim every seq, sale in @sales {
    if is_stand_in(sale) { @stand_in_prices.get(seq) == sale.price }
  }
  claim every entry in @stand_in_prices.entries() {
    @sales.get(entry.key) is some(sale) and is_stand_in(sale)
  }
  claim every seq, sale in @sales {
    if sale.rights.high_low { @range_prices.has((sale.price, seq)) }
  }
  claim every entry in @range_prices.entries() {
    @sales.get(entry.key.1) is some(sale) and sale.rights.high_low and sale.price == entry.key.0
  }
  claim @volume == eligible_volume(@sales)

pub fn Instrument.new() -> Instrument {
  claim result.sales.is_empty()

  Instrument {}
}

pub fn Instrument.statistics(self) -> Statistics {
  claim are_official(result, @sales)

  Statistics {
    last: @regular_prices.last()?.value else @stand_in_prices.first()?.value,
    high: @range_prices.last().map(entry => entry.key.0),
    low: @range_prices.first().map(entry => entry.key.0),
    volume: @volume,
  }
}

// Adds the print `seq` or replaces it, or takes it out if `sale` is none.
pub fn Instrument.set(edit self, seq: Seq, sale: Sale?) {
  claim @sales.get(seq) == sale
  claim every other: Seq { other == seq or @sales.get(other) == (old @sales).get(other) }

  @remove(seq)
  if sale is some(added) { @add(seq, added) }
}

fn Instrument.add(edit self, seq: Seq, sale: Sale) {
  proved require not @sales.has(seq)

  @sales[seq] = sale
  if sale.is_regular() { _ = @regular_prices.put(seq, sale.price) }
  if sale.is_stand_in() { _ = @stand_in_prices.put(seq, sale.price) }
  if sale.rights.high_low { _ = @range_prices.put((sale.price, seq), ()) }
  if sale.rights.volume { @volume += sale.size }
}

fn Instrument.remove(edit self, seq: Seq) {
  sale = @sales.swap_remove(seq) else return
  _ = @regular_prices.remove(seq)
  _ = @stand_in_prices.remove(seq)
  _ = @range_prices.remove((sale.price, seq))
  if sale.rights.volume { @volume -= sale.size }
}
