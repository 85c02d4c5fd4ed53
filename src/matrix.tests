const header = "code,last,high_low,volume\n"

test "a right is granted only if every code grants it" {
  matrix = parse("{header}A,no,yes,yes\nB,yes,no,yes\nC,yes,yes,no\n@,yes,yes,yes\n")
  expect matrix.rights([]) == all_rights
  expect matrix.rights(["@"]) == all_rights
  expect matrix.rights(["A"]) == Rights { last: :no, high_low: true, volume: true }
  expect matrix.rights(["B", "@"]) == Rights { last: :yes, high_low: false, volume: true }
  expect matrix.rights(["@", "C", "C"]) == Rights { last: :yes, high_low: true, volume: false }
  expect matrix.rights(["A", "B"]) == Rights { last: :no, high_low: false, volume: true }
  expect matrix.rights(["@", "A", "B", "C"]) == no_rights
}

test "last is `first` if a code says so, and the rest say that or yes, in any order" {
  matrix = parse("{header}P,first,yes,yes\n4,first,yes,yes\nF,yes,yes,yes\nN,no,yes,yes\n")
  (codes, last): (List<Code>, LastRight) = each(
    (["P"], :first),
    (["P", "4"], :first),
    (["F", "F", "P"], :first),
    (["P", "N"], :no),
    (["P", "F", "N", "4"], :no),
  )
  expect matrix.rights(each(codes, codes.reversed()))
    == Rights { last, high_low: true, volume: true }
  expect matrix.rights(codes + ["?"]) == no_rights
}

test "a code that the matrix lacks grants nothing, and case matters" {
  expect parse("{header}A,yes,yes,yes\n").rights(["A", "a"]) == no_rights
}

test "columns are found by name, in a file as a spreadsheet saves it" {
  matrix = parse("\u{feff}volume,note,code,high_low,last\r\nyes,\"Late, or odd\", T ,no,no\r\n")
  expect matrix.rights(["T"]) == Rights { last: :no, high_low: false, volume: true }
}

test "a matrix that leaves any doubt is refused" {
  expect parse("{header}A,yes,yes,yes\nA,no,no,no\n") fails RepeatedCode { code: "A" }
  text: Text = each(
    "",
    "A,yes,yes,yes\n",
    "code,last,volume\nA,yes,yes\n",
    "{header}A,yes,yes\n",
    "{header}A,yes,,yes\n",
    "{header}A,yes,maybe,yes\n",
    "{header}A,First,yes,yes\n",
    "{header}A,no,first,yes\n",
    "{header}A,no,yes,first\n",
    "{header},yes,yes,yes\n",
    "{header}A B,yes,yes,yes\n",
  )
  expect parse(text) fails _
}
