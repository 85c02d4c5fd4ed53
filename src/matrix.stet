// The eligibility matrix, which says what a print with each condition code may update.
import bytes { Bytes }
import csv
import ./message { Code, NonFlagCode }

// With `first`, a print can only stand in for last, while its instrument has no other.
pub type LastRight = yes | first | no

pub data Rights { last: LastRight, high_low: Bool, volume: Bool }

pub Rights is Bytes {
  version = 2
  fn upgrade(take old: RightsV1) -> Rights {
    Rights { last: if old.last { :yes } else { :no }, high_low: old.high_low, volume: old.volume }
  }
}

// How rights were saved before a matrix could say `first`.
data RightsV1 { last: Bool, high_low: Bool, volume: Bool }
pub RightsV1 is Bytes

pub const all_rights = Rights { last: :yes, high_low: true, volume: true }
pub const no_rights = Rights { last: :no, high_low: false, volume: false }

pub type Matrix { pub readonly rows: Map<Code, Rights> }
  claim not @rows.has("in") and not @rows.has("out")  // No message could use such a row.

pub fn Matrix.has(self, code: Code) -> Bool { @rows.has(code) }

// A print with no codes is a regular sale, and a code that the matrix lacks grants nothing.
pub fn Matrix.rights(self, codes: [Code]) -> Rights {
  claim (result.last is :yes) == every code in codes { @rows.get(code)?.last == :yes }
  claim (result.last is :first)
    == ((any code in codes { @rows.get(code)?.last == :first })
      and every code in codes { @rows.get(code) is some(row) and row.last is :yes | :first })
  claim result.high_low == every code in codes { @rows.get(code) is some(row) and row.high_low }
  claim result.volume == every code in codes { @rows.get(code) is some(row) and row.volume }

  var rights = all_rights
  for code in codes {
    granted = @rows.get(code) else no_rights
    rights = Rights {
      last: weaker(rights.last, granted.last),
      high_low: rights.high_low and granted.high_low,
      volume: rights.volume and granted.volume,
    }
  }

  rights
}

table weaker(one: LastRight, other: LastRight) -> LastRight {
  :yes | :yes => :yes
  :no  | _    => :no
  _    | :no  => :no
  _    | _    => :first
}

// ## The file

type Cell = yes | no
data Row is csv.Csv { code: NonFlagCode, last: LastRight, high_low: Cell, volume: Cell }

pub data RepeatedCode { code: Code }

pub RepeatedCode is Shown {
  fn text(self) -> LogLine { "the code {@code} has more than one row" }
}

pub data BrokenRow { line: Int }

pub BrokenRow is Shown {
  fn text(self) -> LogLine {
    "the row that begins on line {@line} has a line break in a cell, or a quote that isn't closed"
  }
}

// Reads CSV with a header. Other columns than a Row's are ignored.
pub fn parse(text: Str) -> Matrix {
  for index, line in text.lines() {
    if has_broken_cell(line) { fail BrokenRow { line: index + 1 } }
  }

  var rows = Map<Code, Rights>()
  for row in csv.decode<Row>(text, ',', csv.RecordOptions { trim_cells: true }) {
    if rows.has(row.code) { fail RepeatedCode { code: row.code } }
    rows[row.code] = Rights {
      last: row.last,
      high_low: row.high_low is :yes,
      volume: row.volume is :yes,
    }
  }

  Matrix { rows }
}

// CSV lets a quoted cell run over several lines, so two ditto marks would swallow a row.
fn has_broken_cell(line: Str) -> Bool {
  rows = csv.rows(line, ',') catch e { return e.kind is :unclosed_quote }
  rows.any(cells => cells.any(cell => cell.has('\r')))
}
