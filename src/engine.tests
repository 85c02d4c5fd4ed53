import ./matrix
import ./protocol

fn batch(lines: [Str]) -> Batch {
  entries = lines.map(line => {
    :message(message) = protocol.parse_tape_line(line) else panic("the test's line is malformed")
    Entry { message, rights: matrix.all_rights }
  })

  Batch { entries }
}

test "a snapshot holds the tape as it was at its start, though messages come while it's written" {
  var state = State.new(), restored = State.new()
  _ = execute(edit state, batch(["PRINT 5 A 10 1 in", "PRINT 2 A 11 10 in", "CORRECT 6 5 9 2"]))
  state.begin_rows()
  while state.next_row() is some(row) {
    restored.restore(row)
    expect execute(edit state, batch(["CANCEL 7 2", "PRINT 1 A 99 100 in"])).is_empty()
  }

  expect restored.tape.market.statistics("A")
    == Statistics { last: 9, high: 11, low: 9, volume: 12 }
  expect restored.tape.highest_seq == 6
}

test "a saved cancel still counts, though it has a lower number than its print" {
  var restored = State.new()
  for row in batch(["PRINT 1 A 10 1 in", "PRINT 3 A 99 100 in", "CANCEL 2 3"]).entries {
    restored.restore(row)
  }

  expect restored.tape.market.statistics("A")
    == Statistics { last: 10, high: 10, low: 10, volume: 1 }
}
