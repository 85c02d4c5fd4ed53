test "a print's fields are read exactly" {
  trade = Trade { price: 10.00000001, size: 300, codes: ["@", "F", "T", "I"] }
  print = Print { symbol: "BRK.A", is_out_of_sequence: true, trade }
  expect parse_tape_line("PRINT 7 BRK.A 10.00000001 300 out @ F T I")
    == :message(Message { seq: 7, report: :print(print) })
}

test "a tape line with a bad field is malformed" {
  line = each(
    "CANCEL 2",
    "CANCEL 2 one",
    "CANCEL 2 1 1",
    "CORRECT 2 1 10",
    "CORRECT 2 1 10 0",
    "CORRECT 2 1 10 5 A B C D E",
    "SYNC 1",
    "PRINT",
    "PRINT 1 ACME 10 100",
    "PRINT 1 ACME 10 100 T",
    "PRINT 1 ACME 10 100 in A B C D E",
    "PRINT 1 ACME 10 100 in é",
    "PRINT -1 ACME 10 100 in",
    "PRINT 9223372036854775808 ACME 10 100 in",
    "PRINT 1 É 10 100 in",
    "PRINT 1 ACME 1,000 100 in",
    "PRINT 1 ACME 0.000000001 100 in",
    "PRINT 1 ACME 100000000000 100 in",
    "PRINT 1 ACME 10 0 in",
    "PRINT 1 ACME 10 -5 in",
    "PRINT 1 ACME 10 1.5 in",
    "PRINT 1 ACME 10 9223372036854775808 in",
  )
  expect parse_tape_line(line) is :malformed
}

test "statistics are written exactly, without trailing zeros" {
  statistics = Statistics { last: 100, high: 100.00000001, low: -37.63, volume: 1 << 70 }
  expect statistics_line("CL", statistics)
    == "STAT CL last=100 high=100.00000001 low=-37.63 volume=1180591620717411303424\n"
}

test "any bytes can be parsed" (line: List<u8>) {
  _ = parse_tape_line(concat([each("", "PRINT ", "PRINT 1 ACME "), line]))
  _ = parse_analyst_line(concat([each("", "GET "), line]))
}
