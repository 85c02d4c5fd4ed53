import ./matrix
import ./protocol

fn entry(line: Str) -> Entry {
  :message(message) = protocol.parse_tape_line(line) else panic("the test's line is malformed")
  Entry.of(message, matrix.parse("code,last,high_low,volume\nT,no,no,yes\n9,yes,yes,no\n"))
}

fn tape_after(lines: [Str]) -> Tape {
  var tape = Tape.new()
  for line in lines { tape.apply(entry(line)) }

  tape
}

test "cancelling an instrument's only print leaves it with no statistics" {
  expect tape_after(["PRINT 1 A 10 5 in", "CANCEL 2 1"]).statistics("A") == Statistics {}
}

test "when last is cancelled, it goes back past every print that couldn't be last" {
  tape = tape_after([
    "PRINT 1 A 10 1 in",
    "PRINT 2 A 11 10 in",
    "PRINT 3 A 12 100 out",
    "PRINT 4 A 13 1000 in T",
    "PRINT 5 A 14 10000 in",
    "CANCEL 6 2",
    "CANCEL 7 5",
  ])
  expect tape.statistics("A") == Statistics { last: 10, high: 12, low: 10, volume: 1101 }
}

test "a high that two prints share stays until both are cancelled" {
  var tape =
    tape_after(["PRINT 1 A 20 1 in", "PRINT 2 A 20 1 in", "PRINT 3 A 5 1 in", "CANCEL 4 1"])
  expect tape.statistics("A").high == 20
  tape.apply(entry("CANCEL 5 2"))
  expect tape.statistics("A").high == 5
}

test "cancelling a print that added no volume takes none away" {
  tape = tape_after(["PRINT 1 A 10 5 in", "PRINT 2 A 11 3 in 9", "CANCEL 3 2"])
  expect tape.statistics("A").volume == 5
}

test "a print that arrives after one with a higher number is counted, but isn't last" {
  tape = tape_after(["PRINT 5 A 10 1 in", "PRINT 4 A 11 1 in"])
  expect tape.statistics("A") == Statistics { last: 10, high: 11, low: 10, volume: 2 }
}

test "volume doesn't overflow at the largest sizes" {
  tape = tape_after(["PRINT 1 A 1 {Int.max_value()} in", "PRINT 2 A 1 {Int.max_value()} in"])
  expect tape.statistics("A").volume == i128(Int.max_value()) * 2
}

test "a message that's refused is told why" {
  var tape = tape_after(["PRINT 1 A 10 5 in", "PRINT 2 A 11 5 in", "CANCEL 3 2"])
  (line, refusal) = each(
    ("PRINT 1 B 10 5 in", Refusal.number_in_use),
    ("CANCEL 1 1", Refusal.number_in_use),
    ("CANCEL 4 9", Refusal.no_such_print),
    ("CANCEL 4 4", Refusal.no_such_print),
    ("CANCEL 4 3", Refusal.no_such_print),
    ("CANCEL 4 2", Refusal.already_cancelled),
  )
  expect tape.apply(entry(line)) fails e and e == refusal
  expect tape.statistics("A") == Statistics { last: 10, high: 10, low: 10, volume: 5 }
}
