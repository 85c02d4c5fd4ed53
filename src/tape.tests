import ./instrument { Statistics }
import ./matrix
import ./protocol

fn entry(line: Str) -> Entry {
  :message(message) = protocol.parse_tape_line(line) else panic("the test's line is malformed")
  Entry.of(message, matrix.parse("code,last,high_low,volume\nT,no,no,yes\n9,yes,yes,no\n"))
}

fn tape_after(lines: [Str]) -> Tape {
  var tape = Tape.new()
  for line in lines { tape.apply(entry(line)) }

  tape
}

test "cancelling an instrument's only print leaves it with no statistics" {
  expect tape_after(["PRINT 1 A 10 5 in", "CANCEL 2 1"]).market.statistics("A") == Statistics {}
}

test "when last is cancelled, it goes back past every print that couldn't be last" {
  tape = tape_after([
    "PRINT 1 A 10 1 in",
    "PRINT 2 A 11 10 in",
    "PRINT 3 A 12 100 out",
    "PRINT 4 A 13 1000 in T",
    "PRINT 5 A 14 10000 in",
    "CANCEL 6 2",
    "CANCEL 7 5",
  ])
  expect tape.market.statistics("A") == Statistics { last: 10, high: 12, low: 10, volume: 1101 }
}

test "a high that two prints share stays until both are cancelled" {
  var tape =
    tape_after(["PRINT 1 A 20 1 in", "PRINT 2 A 20 1 in", "PRINT 3 A 5 1 in", "CANCEL 4 1"])
  expect tape.market.statistics("A").high == 20
  tape.apply(entry("CANCEL 5 2"))
  expect tape.market.statistics("A").high == 5
}

test "cancelling a print that added no volume takes none away" {
  tape = tape_after(["PRINT 1 A 10 5 in", "PRINT 2 A 11 3 in 9", "CANCEL 3 2"])
  expect tape.market.statistics("A").volume == 5
}

test "a print that arrives after one with a higher number is counted, but isn't last" {
  tape = tape_after(["PRINT 5 A 10 1 in", "PRINT 4 A 11 1 in"])
  expect tape.market.statistics("A") == Statistics { last: 10, high: 11, low: 10, volume: 2 }
  expect tape.highest_seq == 5
}

test "volume doesn't overflow at the largest sizes" {
  tape = tape_after(["PRINT 1 A 1 {Int.max_value()} in", "PRINT 2 A 1 {Int.max_value()} in"])
  expect tape.market.statistics("A").volume == i128(Int.max_value()) * 2
}

test "a corrected print keeps its place on the tape" {
  var tape = tape_after(["PRINT 1 A 100 1 in", "PRINT 2 A 11 10 in", "CORRECT 3 1 12 2"])
  expect tape.market.statistics("A") == Statistics { last: 11, high: 12, low: 11, volume: 12 }
  tape.apply(entry("CANCEL 4 2"))
  expect tape.market.statistics("A") == Statistics { last: 12, high: 12, low: 12, volume: 2 }
  tape.apply(entry("CANCEL 5 1"))
  expect tape.market.statistics("A") == Statistics {}
}

test "a correction's codes can take rights away and give them back" {
  var tape = tape_after(["PRINT 1 A 10 1 in", "PRINT 2 A 11 10 in", "CORRECT 3 2 11 10 T"])
  expect tape.market.statistics("A") == Statistics { last: 10, high: 10, low: 10, volume: 11 }
  tape.apply(entry("CORRECT 4 2 11 10 9"))
  expect tape.market.statistics("A") == Statistics { last: 11, high: 11, low: 10, volume: 1 }
}

test "a print that's out of sequence stays so when it's corrected" {
  tape = tape_after(["PRINT 1 A 10 1 in", "PRINT 2 A 11 1 out", "CORRECT 3 2 12 1"])
  expect tape.market.statistics("A") == Statistics { last: 10, high: 12, low: 10, volume: 2 }
}

test "a tape that's sent again from any point changes nothing" {
  lines = [
    "PRINT 1 A 10 1 in", "PRINT 2 A 11 10 in", "CORRECT 3 1 7 2", "CORRECT 4 1 8 3", "CANCEL 5 2",
  ]
  var tape = tape_after(lines)
  for line in lines[each(0..lines.size)..] {
    tape.apply(entry(line))
    expect tape.market.statistics("A") == Statistics { last: 8, high: 8, low: 8, volume: 3 }
    expect tape.highest_seq == 5
  }
}

test "a message that's refused is told why" {
  var tape =
    tape_after(["PRINT 1 A 10 5 in", "PRINT 2 A 11 5 in", "CANCEL 3 2", "CORRECT 7 1 10 5"])
  (line, refusal) = each(
    ("PRINT 1 B 10 5 in", Refusal.number_in_use),
    ("CANCEL 1 1", Refusal.number_in_use),
    ("CANCEL 4 9", Refusal.no_such_print),
    ("CANCEL 4 4", Refusal.no_such_print),
    ("CANCEL 4 3", Refusal.no_such_print),
    ("CANCEL 4 2", Refusal.already_cancelled),
    ("CORRECT 8 2 1 1", Refusal.already_cancelled),
    ("CORRECT 8 7 1 1", Refusal.no_such_print),
    ("CORRECT 6 1 1 1", Refusal.outdated),
  )
  expect tape.apply(entry(line)) fails e and e == refusal
  expect tape.market.statistics("A") == Statistics { last: 10, high: 10, low: 10, volume: 5 }
}

// ## A plain model
// It's written from the spec's words, and works every statistic out again from a list of prints.

type Few = Int where 0 <= it <= 3  // With so few values, prices tie and cancels find their prints.
type ModelCode = regular | no_last | no_high_low | no_volume | unlisted
type ModelCodes = List<ModelCode> where it.size <= 4
data Terms { price: Few, size: Few, codes: ModelCodes }
data ModelPrint { seq: Int, symbol: Text, is_late: Bool, terms: Terms }

type Step =
  | print(is_a: Bool, is_late: Bool, terms: Terms)
  | cancel(back: Few)
  | correct(back: Few, terms: Terms)

const model_matrix = """
  code,last,high_low,volume
  regular,yes,yes,yes
  no_last,no,yes,yes
  no_high_low,yes,no,yes
  no_volume,yes,yes,no
  """

fn ModelPrint.lacks(self, code: ModelCode) -> Bool {
  not @terms.codes.has(code) and not @terms.codes.has(:unlisted)
}

fn model_line(prints: [ModelPrint], symbol: Str) -> Text {
  own = prints.filter(print => print.symbol == symbol)
  lasts = own.filter(print => print.lacks(:no_last) and not print.is_late)
  prices = own.filter(print => print.lacks(:no_high_low)).map(print => Int(print.terms.price))
  volume = own.filter(print => print.lacks(:no_volume)).sum(print => print.terms.size + 1)
  last = lasts.last().map(print => "{print.terms.price}") else "-"
  high = prices.max().map(price => "{price}") else "-"
  low = prices.min().map(price => "{price}") else "-"
  "STAT {symbol} last={last} high={high} low={low} volume={volume}\n"
}

// Takes the step in the model, and returns its line and whether that should be applied.
fn model_step(edit prints: List<ModelPrint>, seq: Int, step: Step) -> (Text, Bool) {
  match step {
    :print(is_a, is_late, terms) => {
      symbol: Text = if is_a { "A" } else { "B" }
      prints.push(ModelPrint { seq, symbol, is_late, terms })
      ("PRINT {seq} {symbol} {terms.words(if is_late { "out" } else { "in" })}", true)
    }
    :cancel(back) => {
      target = seq - 1 - back
      line = "CANCEL {seq} {target}"
      _ = prints.remove(prints.find_where(print => print.seq == target) else return (line, false))
      (line, true)
    }
    :correct(back, terms) => {
      target = seq - 1 - back
      line = "CORRECT {seq} {target} {terms.words("")}"
      at = prints.find_where(print => print.seq == target) else return (line, false)
      prints[at].terms = terms
      (line, true)
    }
  }
}

fn Terms.words(self, flag: Str) -> Text {
  "{@price} {@size + 1} {flag} {@codes.map(code => code.name).join(" ")}"
}

test "the statistics agree with a plain model after every message" (steps: List<Step>) {
  eligibility = matrix.parse(model_matrix)
  var tape = Tape.new(), prints = List<ModelPrint>()
  for index, step in steps {
    (line, should_apply) = model_step(edit prints, index + 10, step)
    :message(message) = protocol.parse_tape_line(line) else panic("the line is malformed")
    if should_apply {
      tape.apply(Entry.of(message, eligibility))
    } else {
      expect tape.apply(Entry.of(message, eligibility)) fails _
    }

    for symbol in ["A", "B"] {
      expect protocol.statistics_line(symbol, tape.market.statistics(symbol))
        == model_line(prints, symbol)
    }
  }
}
