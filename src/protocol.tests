test "a print's fields are read exactly" {
  trade = Trade { price: 10.00000001, size: 300, codes: ["@", "F", "T", "I"] }
  print = Print { symbol: "BRK.A", is_out_of_sequence: true, trade }
  expect parse_tape_line("PRINT 7 BRK.A 10.00000001 300 out @ F T I")
    == :message(Message { seq: 7, report: :print(print) })
}

test "a tape line with a bad field is malformed" {
  line = each(
    "CANCEL 2",
    "CANCEL 2 one",
    "CANCEL 2 1 1",
    "CORRECT 2 1 10",
    "CORRECT 2 1 10 0",
    "CORRECT 2 1 10 5 A B C D E",
    "SYNC 1",
    "UNUSED",
    "UNUSED 1",
    "UNUSED 1 2 3",
    "UNUSED 2 1",
    "UNUSED -1 1",
    "UNUSED 1 9223372036854775808",
    "PRINT",
    "PRINT 1 ACME 10 100",
    "PRINT 1 ACME 10 100 T",
    "PRINT 1 ACME 10 100 in A B C D E",
    "PRINT 1 ACME 10 100 in é",
    "PRINT -1 ACME 10 100 in",
    "PRINT 9223372036854775808 ACME 10 100 in",
    "PRINT 1 É 10 100 in",
    "PRINT 1 ACME 1,000 100 in",
    "PRINT 1 ACME 0.000000001 100 in",
    "PRINT 1 ACME 100000000000 100 in",
    "PRINT 1 ACME 10 0 in",
    "PRINT 1 ACME 10 -5 in",
    "PRINT 1 ACME 10 1.5 in",
    "PRINT 1 ACME 10 9223372036854775808 in",
  )
  expect parse_tape_line(line) is :malformed
}

test "GAPS or STATUS with a bad field is malformed" {
  line = each("GAPS x", "GAPS -1", "GAPS 1 2", "GAPS 9223372036854775808", "STATUS 1")
  expect parse_analyst_line(line) is :malformed
}

test parse_price {
  "5"                     => 5
  "-37.63"                => -37.63
  "-0"                    => 0
  "007.50"                => 7.5
  "1.50000000"            => 1.5
  "92233720368.54775807"  => 92233720368.54775807
  "-92233720368.54775807" => -92233720368.54775807
  "92233720368.54775808"  => none
}

test "a price that isn't plain digits, with at most eight decimal places, is malformed" {
  price = each("1.500000000", "1e3", "1.5E1", "+5", ".5", "-.5", "5.", "-", "--5", "1.2.3", "1.-2")
  expect parse_tape_line("PRINT 1 ACME {price} 100 in") is :malformed
  expect parse_tape_line("CORRECT 2 1 {price} 100") is :malformed
}

test "any price that an analyst is shown reads back the same" (price: Price) {
  expect parse_price(price_text(price)) == price
}

test "any message reads back from its line, unless a flag is among its codes" (message: Message) {
  line = match message.report {
    :print(Print { symbol, is_out_of_sequence, trade }) => {
      flag = if is_out_of_sequence { "out" } else { "in" }
      "PRINT {message.seq} {symbol} {trade.price} {trade.size} {flag} {trade.codes.join(" ")}"
    }
    :cancel(target) => "CANCEL {message.seq} {target}"
    :correct(target, trade) => {
      "CORRECT {message.seq} {target} {trade.price} {trade.size} {trade.codes.join(" ")}"
    }
  }

  has_flag = message.codes().any(code => code is "in" | "out")
  expect parse_tape_line(line) == if has_flag { :malformed } else { :message(message) }
}

test "a flag in any place among the codes is malformed" {
  var codes = List.filled(each(0..4), "F")
  codes.insert(each(0..=codes.size), each("in", "out"))
  start = each("PRINT 1 ACME 10 100 in", "PRINT 1 ACME 10 100 out", "CORRECT 2 1 10 100")
  expect parse_tape_line("{start} {codes.join(" ")}") is :malformed
}

test "statistics are written exactly, without trailing zeros" {
  statistics = Statistics { last: 100, high: 100.00000001, low: -37.63, volume: 1 << 70 }
  expect statistics_line("CL", statistics)
    == "STAT CL last=100 high=100.00000001 low=-37.63 volume=1180591620717411303424\n"
}

test "a line can be read once its end has come, or more has than the longest line holds" {
  ending = each("\n", "\r\n")
  expect can_read_line("x".repeat(each(0, 1024, 1025)) + ending)
  expect can_read_line("x".repeat(1026))
  expect not can_read_line("x".repeat(each(0, 1024)) + ending.trim_suffix("\n"))
}

test "any bytes can be parsed" (line: List<u8>) {
  _ = parse_tape_line(concat([each("", "UNUSED 1 ", "PRINT ", "PRINT 1 ACME "), line]))
  _ = parse_analyst_line(concat([each("", "GET ", "GAPS "), line]))
}
