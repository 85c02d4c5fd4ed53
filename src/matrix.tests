const header = "code,last,high_low,volume\n"

test "a right is granted only if every code grants it" {
  matrix = parse("{header}A,no,yes,yes\nB,yes,no,yes\nC,yes,yes,no\n@,yes,yes,yes\n")
  expect matrix.rights([]) == all_rights
  expect matrix.rights(["@"]) == all_rights
  expect matrix.rights(["A"]) == Rights { last: :no, high_low: true, volume: true }
  expect matrix.rights(["B", "@"]) == Rights { last: :yes, high_low: false, volume: true }
  expect matrix.rights(["@", "C", "C"]) == Rights { last: :yes, high_low: true, volume: false }
  expect matrix.rights(["A", "B"]) == Rights { last: :no, high_low: false, volume: true }
  expect matrix.rights(["@", "A", "B", "C"]) == no_rights
}

test "last is `first` if a code says so, and the rest say that or yes, in any order" {
  matrix = parse("{header}P,first,yes,yes\n4,first,yes,yes\nF,yes,yes,yes\nN,no,yes,yes\n")
  (codes, last): (List<Code>, LastRight) = each(
    (["P"], :first),
    (["P", "4"], :first),
    (["F", "F", "P"], :first),
    (["P", "N"], :no),
    (["P", "F", "N", "4"], :no),
  )
  expect matrix.rights(each(codes, codes.reversed()))
    == Rights { last, high_low: true, volume: true }
  expect matrix.rights(codes + ["?"]) == no_rights
}

test "a code that the matrix lacks grants nothing, and case matters" {
  expect parse("{header}A,yes,yes,yes\n").rights(["A", "a"]) == no_rights
}

test "columns are found by name, in a file as a spreadsheet saves it" {
  matrix = parse("\u{feff}volume,note,code,high_low,last\r\nyes,\"Late, or odd\", T ,no,no\r\n")
  expect matrix.rights(["T"]) == Rights { last: :no, high_low: false, volume: true }
}

test "a matrix that leaves any doubt is refused" {
  expect parse("{header}A,yes,yes,yes\nA,no,no,no\n") fails RepeatedCode { code: "A" }
  text: Text = each(
    "",
    "A,yes,yes,yes\n",
    "code,last,volume\nA,yes,yes\n",
    "{header}A,yes,yes\n",
    "{header}A,yes,,yes\n",
    "{header}A,yes,maybe,yes\n",
    "{header}A,First,yes,yes\n",
    "{header}A,no,first,yes\n",
    "{header}A,no,yes,first\n",
    "{header},yes,yes,yes\n",
    "{header}A B,yes,yes,yes\n",
  )
  expect parse(text) fails _
}

// What a line may have in a column that's ignored.
table Note  | text: Str            | is_whole: Bool {
  plain     | "Late"               | true
  empty     | ""                   | true
  quoted    | `"Late, or ""odd"""` | true
  ditto     | `"`                  | false
  left_open | `"Late`              | false
  with_lf   | "\"Late\nor odd\""   | false
  with_cr   | "\"Late\ror odd\""   | false
}

data DrawnLine { note: Note, follows_blank: Bool, has_crlf: Bool }
type DrawnLines = List<DrawnLine> where 1 <= it.size <= 5

test "every line gives a row, or the first that isn't a whole row is named" (lines: DrawnLines) {
  var text = "", line_number = 0, first_broken: Int? = none
  for index, line in lines {
    ending = if line.has_crlf { "\r\n" } else { "\n" }
    cells = if index == 0 { header.trim() } else { "C{index},yes,yes,yes" }
    text.add("{if line.follows_blank { ending } else { "" }}{cells},{line.note.text}{ending}")
    line_number += if line.follows_blank { 2 } else { 1 }
    if not line.note.is_whole { first_broken = first_broken else line_number }
  }

  matrix = parse(text) catch e {
    expect first_broken is some(number) and "{e}".contains("line {number}")
    return
  }

  expect first_broken is none
  expect matrix.rows.keys() == List.filled_by(lines.size - 1, index => "C{index + 1}")
}

test "a line break is bad at either end of a cell that is read" {
  row = each("\"A\n\",yes,yes,yes", "A,\"\r\nyes\",yes,yes", "A,yes,yes,\"yes\r\"")
  expect parse("{header}{row}\n") fails _
}
