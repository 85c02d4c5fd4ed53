import sim
import tasks
import ./instrument { Statistics }
import ./matrix
import ./protocol
import ./query { Status, look_up }

fn batch(lines: [Str]) -> Batch {
  entries = lines.map(line => {
    :message(message) = protocol.parse_tape_line(line) else panic("the test's line is malformed")
    Entry { message, rights: matrix.all_rights }
  })

  Batch { entries }
}

test "a snapshot holds the tape as it was at its start, though messages come while it's written" {
  var state = State.new(), restored = State.new()
  _ = execute(edit state, batch(["PRINT 5 A 10 1 in", "PRINT 2 A 11 10 in", "CORRECT 6 5 9 2"]))
  state.begin_rows()
  while state.next_row() is some(row) {
    restored.restore(row)
    expect execute(edit state, batch(["CANCEL 7 2", "PRINT 1 A 99 100 in"])).refused.is_empty()
  }

  expect restored.tape.market.statistics("A")
    == Statistics { last: 9, high: 11, low: 9, volume: 12 }
  expect restored.tape.highest_seq == 6
}

test "a snapshot holds the gaps and the waiting messages as they were at its start" {
  var state = State.new(), restored = State.new()
  _ = execute(edit state, batch(["CANCEL 3 2", "CANCEL 5 5", "CANCEL 5 5", "CANCEL 7 7"]))
  expect state.unused_or_refused.size == 2  // A refusal that's repeated adds nothing to save.
  state.begin_rows()
  while state.next_row() is some(row) {
    restored.restore(row)
    _ = execute(edit state, batch(["PRINT 2 A 10 1 in", "CANCEL 1 1", "CANCEL 6 6"]))
  }

  expect look_up(restored, :status) == :status(Status { complete: 0, missing: 4, waiting: 1 })
  expect look_up(state, :status) == :status(Status { complete: 3, missing: 1, waiting: 0 })
}

// Returns A's statistics once the lines are restored as a snapshot's rows, or none if that stops.
fn statistics_on_restoring(lines: [Str]) -> Statistics? {
  tasks.isolated(() => {
    var restored = State.new()
    for entry in batch(lines).entries { restored.restore(Row { content: :entry(entry) }) }

    restored.tape.market.statistics("A")
  }) catch _ {
    return none
  }
}

test "a snapshot isn't restored if it has a cancel with a lower number than its print" {
  sim.allow_panics(1)
  prints: List<Str> = ["PRINT 1 A 10 1 in", "PRINT 3 A 99 100 in"]
  expect statistics_on_restoring(prints + ["CANCEL 2 3"]) is none
  expect statistics_on_restoring(prints + ["CANCEL 4 3"])
    == Statistics { last: 10, high: 10, low: 10, volume: 1 }
}
