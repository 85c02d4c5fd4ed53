// Reading the matrix at startup, and what an edit to it changes.
import io
import server/scenarios { connect_to, kill, run_command, start }
import ./harness {
  Stop, ask, command_line, matrix_csv, send, send_tape, statistics, statistics_on_sending, stop,
  sync_after, with_matrix, with_server, without_server,
}

with scenarios

const header_with_meaning = "code,last,high_low,volume,meaning"

// ## A good matrix

test "a matrix may have commas and quotes in a quoted cell, and CR LF endings" {
  with_server(() => {
    expect sync_after(["PRINT 3019 FILE 10 100 in"]) == ["SAVED 3019"]
    io.save("m.csv", "{header_with_meaning}\r\n" + `F,yes,yes,yes,"Sweep, or ""ISO"""` + "\r\n")
    start([])
    expect statistics_on_sending(["PRINT 3022 FILE 12 100 in F"], "FILE")
      == "last=12 high=12 low=10 volume=200"
  })
}

test "a matrix may have no rows, and then only a print with no codes counts" {
  with_matrix("{header_with_meaning}\n", () => {
    expect sync_after(["PRINT 1 A 10 100 in", "UNUSED 2 20000", "PRINT 9 A 11 100 in @"])
      == ["SAVED 9"]
    expect statistics("A") == "last=10 high=10 low=10 volume=100"
    expect ask(["STATUS"]) == ["STATUS complete=20000 missing=0 waiting=0"]
  })
}

test "an edited matrix applies only to the prints that come after it" {
  with_server(() => {
    expect send("tape", "PRINT 1 ACME 10 1 in T\n") == ""
    kill()
    io.save("m.csv", "code,last,high_low,volume\nT,yes,yes,no\n")
    start([])
    expect statistics("ACME") == "last=- high=- low=- volume=1"

    connect_to("tape", 7001)
    expect send("tape", "PRINT 1 ACME 10 1 in T\nPRINT 2 ACME 11 20 in T\nSYNC\n") == "SAVED 2\n"
    expect statistics("ACME") == "last=11 high=11 low=11 volume=1"
  })
}

test "a waiting correction keeps the rights that it came with, through a restart" {
  with_server(() => {
    expect send("tape", "CORRECT 26 25 40 30 P\nSYNC\n") == "SAVED 26\n"
    stop(each(Stop.all))
    io.save("m.csv", "code,last,high_low,volume\nP,no,no,no\n")
    start([])
    expect statistics("ACME") == "last=- high=- low=- volume=0"
    expect send_tape("PRINT 25 ACME 13 5 out P\nSYNC\n") == "SAVED 26\n"
    expect statistics("ACME") == "last=- high=40 low=40 volume=30"
  })
}

// ## A bad matrix

fn expect_no_start(reason: Str) {
  ended = run_command(command_line)
  expect ended.exit_code == 2
  expect ended.stderr.contains(reason)
}

fn expect_bad_matrix(contents: [u8], reason: Str) {
  without_server(contents, () => expect_no_start(reason))
}

test "the server doesn't start without the matrix's file" {
  without_server("", () => {
    io.remove("m.csv")
    expect_no_start("m.csv")
  })
}

test "the server doesn't start if a code has two rows in the matrix" {
  expect_bad_matrix("{matrix_csv}\nT,no,no,no", "the code T has more than one row")
}

test "the server doesn't start if the matrix says `first` for high and low, or for volume" {
  (row, column) = each(("P,no,first,yes", "high_low"), ("P,no,yes,first", "volume"))
  expect_bad_matrix("code,last,high_low,volume\n{row}\n", column)
}

test "the server doesn't start if the matrix has a row for a flag" {
  expect_bad_matrix(
    "{header_with_meaning}\n{each("in", "out", " out ")},no,yes,yes,Late\n",
    "line 2",
  )
}

test "the server doesn't start if ditto marks join two rows of the matrix" {
  rows = "@,yes,yes,yes,Regular\nF,yes,yes,yes,\"\nO,yes,yes,yes,\"\n"
  expect_bad_matrix("{header_with_meaning}\n{rows}", "line 3")
}

test "the server doesn't start if the matrix isn't UTF-8, or repeats a column's name" {
  contents: List<u8> = each(
    concat(["{header_with_meaning}\nM,no,no,no,Center", [0x92], "s close\n"]),
    concat(["{header_with_meaning},meaning\n"]),
  )
  expect_bad_matrix(contents, "can't use the matrix")
}
