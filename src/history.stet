// What a history means, for the claims to refer to. A history is the list of the messages that were
// applied, in the order they came. None of this is built into the server.
import ./instrument { Sale }
import ./message { Seq, Symbol }
import ./tape { Entry, Refusal, sale_of }

pub spec fn numbered(history: [Entry], seq: Seq) -> Entry? {
  last = history.last() else return none
  if last.message.seq == seq { last } else { numbered(history[..history.size - 1], seq) }
}

// How the print `seq` counts toward `symbol`. It's none unless it's of that symbol, and still
// stands.
pub spec fn sale_after(history: [Entry], symbol: Symbol, seq: Seq) -> Sale? {
  last = history.last() else return none
  before = sale_after(history[..history.size - 1], symbol, seq)
  match last.message.report {
    :print(print) if last.message.seq == seq and print.symbol == symbol => {
      sale_of(last, print.trade, print.is_out_of_sequence)
    }
    :cancel(target) if target == seq => none
    :correct(target, trade) if target == seq =>
      sale_of(last, trade, (try before).is_out_of_sequence)
    else => before
  }
}

// Why the entry is refused if it comes next, or none if it's applied or is a repeat.
pub spec fn refusal_after(history: [Entry], entry: Entry) -> Refusal? {
  if numbered(history, entry.message.seq) is some(earlier) {
    return if earlier.message == entry.message { none } else { :number_in_use }
  }

  match entry.message.report {
    :print(_) => none
    :cancel(target) | :correct(target, _) => {
      named = numbered(history, target) else return :no_such_print
      :print(print) = named.message.report else return :no_such_print
      sale = sale_after(history, print.symbol, target) else return :already_cancelled
      lowest = if entry.message.report is :correct(_, _) { sale.as_of } else { target }
      if entry.message.seq < lowest { :outdated } else { none }
    }
  }
}

pub spec fn is_applied_after(history: [Entry], entry: Entry) -> Bool {
  numbered(history, entry.message.seq) is none and refusal_after(history, entry) is none
}

pub spec fn with_entry(history: [Entry], entry: Entry) -> [Entry] {
  if is_applied_after(history, entry) { history + [entry] } else { history }
}

// The history once each of the entries has come, in order.
pub spec fn with_entries(history: [Entry], entries: [Entry]) -> [Entry] {
  claim history.is_prefix_of(result)

  last = entries.last() else return history
  with_entry(with_entries(history, entries[..entries.size - 1]), last)
}

// Says that each message would be applied again, if they all came again in the same order.
pub spec fn can_be_replayed(history: [Entry]) -> Bool {
  every at in 0..history.size { is_applied_after(history[..at], history[at]) }
}
