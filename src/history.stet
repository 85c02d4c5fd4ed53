// What messages mean, for the claims to refer to. A history is the list of the messages that were
// accepted, in the order they came. None of this is built into the server, and it restates the code
// in tape.stet on purpose, so that one slip can't change both.
import ./entry { Entry, Refusal }
import ./instrument { Sale }
import ./market { Market, differs_only_by }
import ./message { Seq, Symbol, Trade }

// ## The prints that a history leaves

pub spec fn numbered(history: [Entry], seq: Seq) -> Entry? {
  claim if result is some(found) { found.message.seq == seq and history.has(found) }
  claim if result is none {
    every entry in history { entry.message.seq != seq }
  }

  last = history.last() else return none
  if last.message.seq == seq { last } else { numbered(history[..history.size - 1], seq) }
}

// The number of the print that a cancel or a correction can apply to, which is below its own.
pub spec fn amended_by(entry: Entry) -> Seq? {
  match entry.message.report {
    :cancel(target) | :correct(target, _) if target < entry.message.seq => target
    else => none
  }
}

pub spec fn is_cancelled(history: [Entry], seq: Seq) -> Bool {
  any entry in history {
    amended_by(entry) == seq and entry.message.report is :cancel(_)
  }
}

// Of the cancels and corrections of the print `seq`, the one with the highest number.
pub spec fn latest_amendment(history: [Entry], seq: Seq) -> Entry? {
  claim if result is some(found) { amended_by(found) == seq and history.has(found) }
  claim every entry in history {
    if amended_by(entry) == seq {
      result is some(found) and entry.message.seq <= found.message.seq
    }
  }

  last = history.last() else return none
  before = latest_amendment(history[..history.size - 1], seq)
  if amended_by(last) != seq { return before }
  if before is some(earlier) and earlier.message.seq > last.message.seq { before } else { last }
}

// How the print `seq` counts toward `symbol`. It's none unless it's of that symbol, and still
// stands. Its cancels and corrections count wherever they are in the history, even ahead of it.
pub spec fn sale_after(history: [Entry], symbol: Symbol, seq: Seq) -> Sale? {
  entry = try numbered(history, seq)
  :print(print) = entry.message.report else return none
  if print.symbol != symbol or is_cancelled(history, seq) { return none }
  if latest_amendment(history, seq) is some(latest)
      and latest.message.report is :correct(_, trade) {
    sale_of(latest, trade, print.is_out_of_sequence)
  } else {
    sale_of(entry, print.trade, print.is_out_of_sequence)
  }
}

spec fn sale_of(entry: Entry, trade: Trade, is_out_of_sequence: Bool) -> Sale {
  Sale {
    price: trade.price,
    size: trade.size,
    rights: entry.rights,
    is_out_of_sequence,
    as_of: entry.message.seq,
  }
}

// ## What the next message does

// Why the entry is refused if it comes next, or none if it's accepted or is a repeat.
pub spec fn refusal_after(history: [Entry], entry: Entry) -> Refusal? {
  if numbered(history, entry.message.seq) is some(earlier) {
    return if earlier.message == entry.message { none } else { :number_in_use }
  }

  match entry.message.report {
    :print(_) => none
    :cancel(target) | :correct(target, _) => {
      named = numbered(history, target) else {
        return if target < entry.message.seq { none } else { :no_such_print }
      }

      :print(print) = named.message.report else return :no_such_print
      sale = sale_after(history, print.symbol, target) else return :already_cancelled
      lowest = if entry.message.report is :correct(_, _) { sale.as_of } else { target }
      if entry.message.seq < lowest { :outdated } else { none }
    }
  }
}

pub spec fn is_accepted_after(history: [Entry], entry: Entry) -> Bool {
  numbered(history, entry.message.seq) is none and refusal_after(history, entry) is none
}

pub spec fn with_entry(history: [Entry], entry: Entry) -> [Entry] {
  if is_accepted_after(history, entry) { history + [entry] } else { history }
}

// The history once each of the entries has come, in order.
pub spec fn with_entries(history: [Entry], entries: [Entry]) -> [Entry] {
  claim history.is_prefix_of(result)

  last = entries.last() else return history
  with_entry(with_entries(history, entries[..entries.size - 1]), last)
}

// Says that each message would be accepted again, if they all came again in the same order.
pub spec fn can_be_replayed(history: [Entry]) -> Bool {
  every at in 0..history.size { is_accepted_after(history[..at], history[at]) }
}

// Says when a message with a new number is accepted, and what it then does to the market. The
// journal is the history before it, by number.
pub spec fn takes_effect(
  journal: Map<Seq, Entry>,
  before: Market,
  after: Market,
  entry: Entry,
  is_accepted: Bool,
) -> Bool {
  seq = entry.message.seq
  if amended_by(entry) is some(target) and not journal.has(target) {
    return is_accepted and identical(after, before)
  }

  match entry.message.report {
    :print(print) => {
      sale = sale_after(journal.values() + [entry], print.symbol, seq)
      is_accepted and differs_only_by(before, after, print.symbol, seq, sale)
    }
    :cancel(target) => {
      (symbol, _) = standing_print(journal, before, target) else return not is_accepted
      if seq < target { return not is_accepted }
      is_accepted and differs_only_by(before, after, symbol, target, none)
    }
    :correct(target, trade) => {
      (symbol, earlier) = standing_print(journal, before, target) else return not is_accepted
      if seq < earlier.as_of { return not is_accepted }
      sale = sale_of(entry, trade, earlier.is_out_of_sequence)
      is_accepted and differs_only_by(before, after, symbol, target, sale)
    }
  }
}

spec fn standing_print(journal: Map<Seq, Entry>, market: Market, seq: Seq) -> (Symbol, Sale)? {
  :print(print) = (try journal.get(seq)).message.report else return none
  (print.symbol, try market.standing(print.symbol).get(seq))
}

// ## Lemmas

// Says how a message with a new number changes a print that came before it.
pub spec fn follows_step(history: [Entry], entry: Entry, symbol: Symbol, seq: Seq) -> Bool {
  before = sale_after(history, symbol, seq)
  after = sale_after(history + [entry], symbol, seq)
  if seq == entry.message.seq {
    after is none or (entry.message.report is :print(print) and print.symbol == symbol)
  } else if amended_by(entry) != seq or before is none {
    after == before
  } else if entry.message.report is :correct(_, trade) and before is some(sale) {
    after
      == if entry.message.seq < sale.as_of {
        sale
      } else {
        sale_of(entry, trade, sale.is_out_of_sequence)
      }
  } else {
    after is none
  }
}

pub proof fn one_more(history: [Entry], entry: Entry, symbol: Symbol, seq: Seq) {
  require numbered(history, entry.message.seq) is none
  claim follows_step(history, entry, symbol, seq)
}
