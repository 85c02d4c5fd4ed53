// Opens data folders that older builds wrote.
import codec
import io
import server/scenarios { start }
import ./harness { ask, send_analyst, send_tape, sync_after, without_server }

with scenarios

// A build without GAPS was stopped with SIGTERM after these lines, of which it refused the fourth:
//   PRINT 1 ACME 10 100 in, PRINT 2 ACME 12 10 out, PRINT 5 ACME 11 1 in T, CANCEL 6 3,
//   PRINT 7 BETA 5 5 in, CORRECT 8 1 9 50, CANCEL 9 7
const before_gaps = """
  CgoKCgoKCgoKCgoKCgoKCgoKCgoKCgoKCgoKCgoKCgoKCgoKCgoKCgoKCgoKCjExNzIwNTI3MTEgIzIgMzcyCgozODcwNzQ5
  NTkyIDAgUoKCIBYsg29HU0v4uwEBAYJQLZvCwb+cg28/KqL7Ss+DSBduTvz6YBsAypo7GGREQUNNRQABgoIgFiyDb0dTS/i7
  AQEBglAtm8LBv5yDbz8qovtKz4NIF25O/PpgGwCMhkf7SkRBQ01FAQKCgiAWLINvR1NL+LsBAACCUC2bwsG/nINvPyqi+0rP
  g0gXbk78+mFBVBsAq5BBAURBQ01FAAWCgiAWLINvR1NL+LsBAQGCUC2bwsG/nINvPyqi+0rPg0gXbk78+mAbAGXNHQVEQkVU
  QQAHgoIgFiyDb0dTS/i7AQEBglAtm8LCEo8Bg0gXbk78+mAbAOmkNRgyCIKCIBYsg29HU0v4uwEBAYJQLZvCwXWaBwkKCjIx
  ODQyMTM0OTYgMSAK
  """

// A build without `first` was stopped in the same way after these, when P's row was no,yes,yes:
//   PRINT 1 OLD 20 100 in P, PRINT 5 ACME 10 1 in, CORRECT 7 6 12 10 P, UNUSED 3 4
const before_first = """
  CgoKCgoKCgoKCgoKCgoKCgoKCgoKCgoKCgoKCgoKCgoKCgoKCgoKCgoKCgoKCjMyMjk0ODg1MDcgIzIgMjg2CgozODEwMjg0
  NDM3IDAgUoIAAHxTAsFQHYKCIBYsg29HU0v4uwEBAIJQLZvCwb+cg28/KqL7Ss+DSBduTvz6YUFQGwCUNXcYZENPTEQAAYIA
  AHxTAsFQHYKCIBYsg29HU0v4uwEBAYJQLZvCwb+cg28/KqL7Ss+DSBduTvz6YBsAypo7AURBQ01FAAWCAAB8UwLBUB2CgiAW
  LINvR1NL+LsBAQCCUC2bwsISjwaDSBduTvz6YUFQGwCMhkf7SgeCAAB8UwLBwKuCwJD4uwMECgoyMTg0MjEzNDk2IDEgCg==
  """

// So was a build that took a flag for a code, after these:
//   PRINT 1 OLD 10 100 in, CORRECT 2 1 11 100 in
const with_flag_as_code = """
  CgoKCgoKCgoKCgoKCgoKCgoKCgoKCgoKCgoKCgoKCgoKCgoKCgoKCgoKCgoKCjM4MDMyNDY5OTUgIzIgMjE4CgoyMDkwNjg0
  NTY1IDAgUoIAAHxTAsFQHYKCIBYshAAAb0dTS/i7AgEBwA97glAtm8LBv5yDbz8qovtKz4NIF25O/PpgGwDKmjsYZENPTEQA
  AYIAAHxTAsFQHYKCIBYshAAAb0dTS/i7AgAAwMwNglAtm8LCEo8Bg0gXbk78+mFCaW4bAKuQQRhkAgoKMjE4NDIxMzQ5NiAx
  IAo=
  """

// And so was a build from before the saved types moved to other modules, after these, of which it
// refused the second:
//   PRINT 1 THIN 20 100 in P, CANCEL 2 2, CORRECT 5 4 22 50, UNUSED 6 7
const with_every_kind_of_row = """
  CgoKCgoKCgoKCgoKCgoKCgoKCgoKCgoKCgoKCgoKCgoKCgoKCgoKCgoKCgoKCgo2NTI0NjIyMDggIzIgMjUwCgoyODA1NDIy
  MzgzIDAgUoIAAHxTAsFQHYKCIBYshAAAb0dTS/i7AgEBwMCQglAtm8LBv5yDbz8qovtKz4NIF25O/PphQVAbAJQ1dxhkRFRI
  SU4AAYIAAHxTAsFQHYKCIBYshAAAb0dTS/i7AgEBwA97glAtm8LCEo8Eg0gXbk78+mAbAFYhgxgyBYIAAHxTAsHAq4LAkPi7
  AgKCAAB8UwLBwKuCwJD4uwYHCgoyMTg0MjEzNDk2IDEgCg==
  """

// The server isn't started yet.
fn with_folder(snapshot_base64: Str, matrix_rows: Str, scenario: fn()) {
  without_server("code,last,high_low,volume\n{matrix_rows}", () => {
    snapshot = codec.from_base64(snapshot_base64.replace("\n", "")) else panic("it isn't base64")
    io.make_folders("data")
    io.save("data/state_machine.0", "\n{"-".repeat(62)}\n")
    io.save("data/state_machine.1", snapshot)
    scenario()
  })
}

test "an older folder opens with the same figures, and its messages are accounted for" {
  with_folder(before_gaps, "", () => {
    figures = "STAT ACME last=9 high=12 low=9 volume=61\nEND\n"

    start([])
    expect send_analyst("LIST\nSTATUS\n") == "{figures}STATUS complete=2 missing=3 waiting=0\n"
    expect send_tape("CANCEL 6 3\nSYNC\n") == "SAVED 9\n"

    start([])
    expect send_analyst("LIST\nSTATUS\n") == "{figures}STATUS complete=2 missing=2 waiting=1\n"
  })
}

test "a folder from before `first` opens with the same figures, and its rights stay as they were" {
  with_folder(before_first, "P,first,yes,yes\n", () => {
    start([])
    expect send_analyst("GET OLD\n") == "STAT OLD last=- high=20 low=20 volume=100\n"
    expect send_analyst("GET ACME\n") == "STAT ACME last=10 high=10 low=10 volume=1\n"
    expect send_tape("PRINT 1 OLD 20 100 in P\nPRINT 6 NEW 5 5 in P\nSYNC\n") == "SAVED 7\n"
    expect send_analyst("LIST NEW\n")
      == "STAT NEW last=- high=12 low=12 volume=10\nSTAT OLD last=- high=20 low=20 volume=100\nEND\n"
    expect send_tape("PRINT 2 OLD 21 100 in P\nSYNC\n") == "SAVED 7\n"
    expect send_analyst("GET OLD\n") == "STAT OLD last=21 high=21 low=20 volume=200\n"

    start([])
    expect send_analyst("GET OLD\n") == "STAT OLD last=21 high=21 low=20 volume=200\n"
  })
}

test "a message that was saved with a flag among its codes keeps its effect, until it's corrected" {
  with_folder(with_flag_as_code, "", () => {
    start([])
    expect send_analyst("GET OLD\n") == "STAT OLD last=- high=- low=- volume=0\n"

    start([])
    expect send_analyst("GET OLD\n") == "STAT OLD last=- high=- low=- volume=0\n"
    expect send_tape("CORRECT 2 1 11 100 in\nCORRECT 3 1 11 100\nSYNC\n")
      == "ERR malformed\nSAVED 3\n"
    expect send_analyst("GET OLD\n") == "STAT OLD last=11 high=11 low=11 volume=100\n"
  })
}

test "a folder opens with its stand-ins, its gaps and its waiting messages" {
  with_folder(with_every_kind_of_row, "P,first,yes,yes\nI,no,no,yes\n", () => {
    start([])
    expect ask(["GET THIN", "STATUS"])
      == ["STAT THIN last=20 high=20 low=20 volume=100", "STATUS complete=2 missing=2 waiting=1"]
    expect sync_after(["PRINT 4 THIN 99 1 in I"]) == ["SAVED 5"]
    expect ask(["GET THIN", "STATUS"])
      == ["STAT THIN last=22 high=22 low=20 volume=150", "STATUS complete=2 missing=1 waiting=0"]
  })
}
