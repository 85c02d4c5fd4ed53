import random
import ./guarantees
import ./instrument { Statistics }
import ./matrix
import ./message { Price }
import ./model { Model, Step }
import ./protocol

fn entry(line: Str) -> Entry {
  :message(message) = protocol.parse_tape_line(line) else panic("the test's line is malformed")
  rows = "T,no,no,yes\n9,yes,yes,no\nP,first,yes,yes\nX,first,no,no\n"
  Entry.of(message, matrix.parse("code,last,high_low,volume\n{rows}"))
}

fn tape_after(lines: [Str]) -> Tape {
  var tape = Tape.new()
  for line in lines { _ = tape.apply(entry(line)) }

  tape
}

test "cancelling an instrument's only print leaves it with no statistics" {
  expect tape_after(["PRINT 1 A 10 5 in", "CANCEL 2 1"]).market.statistics("A") == Statistics {}
}

test "when last is cancelled, it goes back past every print that couldn't be last" {
  tape = tape_after([
    "PRINT 1 A 10 1 in",
    "PRINT 2 A 11 10 in",
    "PRINT 3 A 12 100 out",
    "PRINT 4 A 13 1000 in T",
    "PRINT 5 A 14 10000 in",
    "CANCEL 6 2",
    "CANCEL 7 5",
  ])
  expect tape.market.statistics("A") == Statistics { last: 10, high: 12, low: 10, volume: 1101 }
}

test "a high that two prints share stays until both are cancelled" {
  var tape =
    tape_after(["PRINT 1 A 20 1 in", "PRINT 2 A 20 1 in", "PRINT 3 A 5 1 in", "CANCEL 4 1"])
  expect tape.market.statistics("A").high == 20
  _ = tape.apply(entry("CANCEL 5 2"))
  expect tape.market.statistics("A").high == 5
}

test "cancelling a print that added no volume takes none away" {
  tape = tape_after(["PRINT 1 A 10 5 in", "PRINT 2 A 11 3 in 9", "CANCEL 3 2"])
  expect tape.market.statistics("A").volume == 5
}

test "a print that arrives after one with a higher number is counted, but isn't last" {
  tape = tape_after(["PRINT 5 A 10 1 in", "PRINT 4 A 11 1 in"])
  expect tape.market.statistics("A") == Statistics { last: 10, high: 11, low: 10, volume: 2 }
  expect tape.highest_seq == 5
}

test "volume doesn't overflow at the largest sizes" {
  tape = tape_after(["PRINT 1 A 1 {Int.max_value()} in", "PRINT 2 A 1 {Int.max_value()} in"])
  expect tape.market.statistics("A").volume == i128(Int.max_value()) * 2
}

test "a corrected print keeps its place on the tape" {
  var tape = tape_after(["PRINT 1 A 100 1 in", "PRINT 2 A 11 10 in", "CORRECT 3 1 12 2"])
  expect tape.market.statistics("A") == Statistics { last: 11, high: 12, low: 11, volume: 12 }
  _ = tape.apply(entry("CANCEL 4 2"))
  expect tape.market.statistics("A") == Statistics { last: 12, high: 12, low: 12, volume: 2 }
  _ = tape.apply(entry("CANCEL 5 1"))
  expect tape.market.statistics("A") == Statistics {}
}

test "a correction's codes can take rights away and give them back" {
  var tape = tape_after(["PRINT 1 A 10 1 in", "PRINT 2 A 11 10 in", "CORRECT 3 2 11 10 T"])
  expect tape.market.statistics("A") == Statistics { last: 10, high: 10, low: 10, volume: 11 }
  _ = tape.apply(entry("CORRECT 4 2 11 10 9"))
  expect tape.market.statistics("A") == Statistics { last: 11, high: 11, low: 10, volume: 1 }
}

test "a print that's out of sequence stays so when it's corrected" {
  tape = tape_after(["PRINT 1 A 10 1 in", "PRINT 2 A 11 1 out", "CORRECT 3 2 12 1"])
  expect tape.market.statistics("A") == Statistics { last: 10, high: 12, low: 10, volume: 2 }
}

test "a stand-in gives way to a regular print, whatever their numbers, until that's cancelled" {
  var tape = tape_after(["PRINT {Int.max_value()} A 30 1 in P", "PRINT 5 A 20 1 in P"])
  expect tape.market.statistics("A").last == 20
  seq = each(0, 4, 6)
  _ = tape.apply(entry("PRINT {seq} A 10 1 in"))
  expect tape.market.statistics("A").last == 10
  _ = tape.apply(entry("CANCEL 7 {seq}"))
  expect tape.market.statistics("A").last == 20
  _ = tape.apply(entry("CANCEL 8 5"))
  expect tape.market.statistics("A").last == 30
}

test "a correction can make a print a stand-in, at its own number, or stop it being one" {
  var tape = tape_after(["PRINT 1 A 10 1 in T", "PRINT 2 A 20 1 in P", "PRINT 3 A 30 1 in"])
  steps: List<(Text, Price)> = [
    ("CORRECT 4 3 31 1 P", 20),
    ("CORRECT 5 1 11 1 P", 11),
    ("CORRECT 6 2 21 1", 21),
    ("CORRECT 7 2 22 1 T", 11),
    ("CORRECT 8 1 12 1 P T", 31),
  ]
  for (line, last) in steps {
    _ = tape.apply(entry(line))
    expect tape.market.statistics("A").last == last
  }
}

test "a print that's out of sequence is never a stand-in, even once it's corrected" {
  var tape = tape_after(["PRINT 1 A 10 1 out P", "PRINT 2 A 11 1 out", "CORRECT 3 2 12 1 P"])
  expect tape.market.statistics("A") == Statistics { high: 12, low: 10, volume: 2 }
  _ = tape.apply(entry("PRINT 4 A 11 1 in P"))
  expect tape.market.statistics("A").last == 11
}

test "a stand-in needs no right to high, low or volume, and gains none" {
  expect tape_after(["PRINT 1 A 10 1 in X"]).market.statistics("A") == Statistics { last: 10 }
}

test "a tape that's sent again from any point changes nothing" {
  lines = [
    "PRINT 1 A 10 1 in", "PRINT 2 A 11 10 in", "CORRECT 3 1 7 2", "CORRECT 4 1 8 3", "CANCEL 5 2",
  ]
  var tape = tape_after(lines)
  for line in lines[each(0..lines.size)..] {
    _ = tape.apply(entry(line))
    expect tape.market.statistics("A") == Statistics { last: 8, high: 8, low: 8, volume: 3 }
    expect tape.highest_seq == 5
  }
}

test "a message that's refused is told why" {
  var tape =
    tape_after(["PRINT 1 A 10 5 in", "PRINT 2 A 11 5 in", "CANCEL 3 2", "CORRECT 7 1 10 5"])
  (line, refusal) = each(
    ("PRINT 1 B 10 5 in", Refusal.number_in_use),
    ("CANCEL 1 1", Refusal.number_in_use),
    ("CANCEL 4 9", Refusal.no_such_print),
    ("CANCEL 4 4", Refusal.no_such_print),
    ("CANCEL 4 3", Refusal.no_such_print),
    ("CANCEL 4 2", Refusal.already_cancelled),
    ("CORRECT 8 2 1 1", Refusal.already_cancelled),
    ("CORRECT 8 7 1 1", Refusal.no_such_print),
    ("CORRECT 6 1 1 1", Refusal.outdated),
  )
  expect tape.apply(entry(line)) fails e and e == refusal
  expect tape.market.statistics("A") == Statistics { last: 10, high: 10, low: 10, volume: 5 }
}

test "a cancel has to be numbered after its print, but not after the print's corrections" {
  var tape = tape_after(["PRINT 5 A 10 5 in", "CORRECT 7 5 11 5"])
  expect tape.apply(entry("CANCEL 4 5")) fails :outdated
  _ = tape.apply(entry("CANCEL 6 5"))
  expect tape.market.statistics("A") == Statistics {}
}

test "a print whose number is far too high stays last, until a still higher number cancels it" {
  var tape = tape_after(["PRINT 900000000 A 99 1 in", "PRINT 2 A 10 1 in"])
  expect tape.market.statistics("A").last == 99
  expect tape.apply(entry("CANCEL 3 900000000")) fails :outdated
  _ = tape.apply(entry("CANCEL 900000001 900000000"))
  expect tape.market.statistics("A") == Statistics { last: 10, high: 10, low: 10, volume: 1 }
  expect tape.highest_seq == 900_000_001
}

test "cancels and corrections that come early take effect with their print, in rising order" {
  var tape = tape_after(["PRINT 1 A 10 1 in", "CORRECT 9 2 12 50", "CORRECT 7 2 20 70 T"])
  _ = tape.apply(entry("CANCEL 6 3"))
  expect tape.market.statistics("A") == Statistics { last: 10, high: 10, low: 10, volume: 1 }
  expect tape.waiting.size() == 3 and tape.highest_seq == 9

  for line in ["PRINT 3 A 99 500 in", "PRINT 2 A 5 10 out"] {
    expect tape.apply(entry(line)).is_empty()
  }

  expect tape.market.statistics("A") == Statistics { last: 10, high: 12, low: 10, volume: 51 }
  expect tape.waiting.size() == 0
}

test "a waiting message that can't apply is dropped, and keeps its number" {
  var tape = tape_after(["PRINT 1 A 10 1 in", "CORRECT 8 3 7 7", "CANCEL 7 3", "CANCEL 6 3"])
  (line, numbers, reason): (Text, List<Seq>, Refusal) = each(
    ("PRINT 3 A 99 1 in", [7, 8], :already_cancelled),
    ("CORRECT 3 1 10 1", [6, 7, 8], :no_such_print),
    ("CANCEL 3 2", [6, 7, 8], :no_such_print),  // This one waits too.
  )
  expect tape.apply(entry(line)) == numbers.map(seq => Dropped { seq, reason })
  expect tape.apply(entry("CORRECT 8 3 7 7")).is_empty()
  expect tape.apply(entry("PRINT 8 A 1 1 in")) fails :number_in_use
  expect tape.market.statistics("A") == Statistics { last: 10, high: 10, low: 10, volume: 1 }
}

test "a message goes on waiting if one that's refused has its print's number" {
  var tape = tape_after(["CANCEL 1 0"])
  expect tape.apply(entry("CANCEL 0 5")) fails :no_such_print
  expect tape.waiting.size() == 1
  _ = tape.apply(entry("PRINT 0 A 10 1 in"))
  expect tape.market.statistics("A") == Statistics {}
}

test "the tape agrees with a plain model after every message" (steps: List<Step>) {
  var tape = Tape.new(), model = Model.new(), without_effect = List<Int>()
  for step in steps {
    (line, expected_reply) = model.take_step(step)
    if line.is_empty() or step is :unused(_, _) { continue }

    :message(message) = protocol.parse_tape_line(line) else panic("the line is malformed")
    eligibility = matrix.parse(model.matrix_csv())
    var reply = ""
    dropped = tape.apply(Entry.of(message, eligibility)) catch reason {
      reply = protocol.refusal_line(message.seq, reason)
      []
    }

    for waiter in dropped { without_effect.push(waiter.seq) }

    expect reply == expected_reply and without_effect == model.without_effect
    expect protocol.saved_line(tape.highest_seq) == model.reply_to_sync()
    expect protocol.page_lines(tape.market.page(none, 2)) == model.reply_to_list()
    for symbol in ["A", "B"] {
      expect protocol.statistics_line(symbol, tape.market.statistics(symbol))
        == model.reply_to_get(symbol)
    }
  }
}

test "messages with different numbers leave the same figures in any order" (
  steps: List<Step>,
  seed: u64,
) {
  var model = Model.new(), by_number = Map<Seq, Entry>(), rng = random.new(seed)
  eligibility = matrix.parse(model.matrix_csv())
  for step in steps {
    if protocol.parse_tape_line(model.take_step(step).0) is :message(message) {
      by_number[message.seq] = Entry.of(message, eligibility)
    }
  }

  in_order = by_number.values().sorted_by(sent => sent.message.seq)
  var shuffled = copy in_order
  rng.shuffle(edit shuffled)
  for symbol in ["A", "B"] {
    expect guarantees.order_changes_no_figure(in_order, shuffled, symbol)
    expect guarantees.order_changes_no_figure(in_order, in_order.reversed(), symbol)
  }
}
