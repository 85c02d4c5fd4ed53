// What GAPS and STATUS report, as gaps open and are filled.
import io
import server/scenarios { checkpoint, kill, send_sigterm, start }
import ./harness { ask, matrix_csv, send, statistics, sync_after, with_server }

with scenarios

test "a day's gaps are shown, and its figures come out right as they're filled" {
  with_server(() => {
    expect ask(["STATUS", "GAPS"]) == ["STATUS complete=0 missing=0 waiting=0", "END"]
    expect sync_after([
      "PRINT 1 ACME 10 100 in",
      "PRINT 4 ACME 11 100 in",
      "CANCEL 6 3",
      "CORRECT 9 2 12 50",
      "CORRECT 7 2 20 70",
    ]) == ["SAVED 9"]
    expect statistics("ACME") == "last=11 high=11 low=10 volume=200"
    expect ask(["GAPS"]) == ["GAP 2 3", "GAP 5 5", "GAP 8 8", "END"]
    expect ask(["GAPS 3"]) == ["GAP 3 3", "GAP 5 5", "GAP 8 8", "END"]
    expect ask(["STATUS"]) == ["STATUS complete=1 missing=4 waiting=3"]
    expect ask(["GAPS x", "STATUS 1"]) == ["ERR malformed", "ERR malformed"]

    // The prints come for the messages that waited.
    kill()
    start([])
    expect ask(["STATUS"]) == ["STATUS complete=1 missing=4 waiting=3"]
    expect sync_after(["PRINT 3 ACME 99 500 in", "PRINT 2 ACME 5 10 in"]) == ["SAVED 9"]
    expect statistics("ACME") == "last=11 high=12 low=10 volume=250"
    expect ask(["STATUS"]) == ["STATUS complete=4 missing=2 waiting=0"]

    // A refused message accounts for its number, and a malformed one doesn't.
    expect sync_after(["CORRECT 8 2 30 10", "PRINT 5 ACME x 1 in"])
      == ["ERR outdated 8", "ERR malformed", "SAVED 9"]
    expect ask(["GAPS"]) == ["GAP 5 5", "END"]
    send_sigterm()
    start([])
    expect ask(["GAPS"]) == ["GAP 5 5", "END"]

    // An unused number is accounted for, and a message may still take it.
    expect sync_after(["UNUSED 5 5", "UNUSED 12 20", "UNUSED 9 8"]) == ["ERR malformed", "SAVED 9"]
    expect ask(["GAPS", "STATUS"]) == ["GAP 10 11", "END", "STATUS complete=9 missing=2 waiting=0"]
    expect sync_after(["PRINT 5 ACME 9 10 in"]) == ["SAVED 9"]
    expect statistics("ACME") == "last=9 high=12 low=9 volume=260"

    // Two messages wait in vain.
    expect sync_after(["CANCEL 21 10", "CORRECT 22 10 7 7", "CANCEL 23 11", "CANCEL 24 25"])
      == ["ERR no_such_print 24", "SAVED 23"]
    expect ask(["STATUS"]) == ["STATUS complete=9 missing=2 waiting=3"]
    since = checkpoint()
    expect sync_after([
      "PRINT 10 BETA 50 100 in",
      "CANCEL 11 5",
      "CORRECT 22 10 7 7",
      "PRINT 23 BETA 1 1 in",
    ]) == ["ERR number_in_use 23", "SAVED 23"]
    expect since.was_logged("22 had no effect") and since.was_logged("23 had no effect")
    expect ask(["LIST"]) == ["STAT ACME last=11 high=12 low=10 volume=250", "END"]
    expect ask(["STATUS"]) == ["STATUS complete=24 missing=0 waiting=0"]

    // The matrix is edited while a correction waits.
    expect sync_after(["CORRECT 26 25 40 30 F"]) == ["SAVED 26"]
    io.save("m.csv", matrix_csv.replace("F,yes,yes,yes", "F,no,no,no"))
    start([])
    expect sync_after(["PRINT 25 ACME 13 5 out F"]) == ["SAVED 26"]
    expect statistics("ACME") == "last=11 high=40 low=10 volume=280"

    // There are many gaps, and one is very wide.
    prints = List.filled_by(1001, i => "PRINT {28 + 2 * i} GAMMA 1 1 in").join("\n")
    expect sync_after([prints, "UNUSED 9223372036854775807 9223372036854775807"]) == ["SAVED 2028"]
    expect ask(["GAPS"])
      == List.filled_by(1000, i => "GAP {27 + 2 * i} {27 + 2 * i}") + ["MORE 2027"]
    expect ask(["GAPS 2027"]) == ["GAP 2027 2027", "GAP 2029 9223372036854775806", "END"]
    expect ask(["STATUS"]) == ["STATUS complete=26 missing=9223372036854774779 waiting=0"]
  })
}

test "GAPS gives the runs of missing numbers, in order, a thousand at a time" {
  with_server(() => {
    prints = List.filled_by(1001, i => "PRINT {3 * i + 3} ACME 1 1 in\n").join("")
    expect send("tape", "{prints}SYNC\n") == "SAVED 3003\n"

    rows = List.filled_by(1001, i => "GAP {3 * i + 1} {3 * i + 2}\n")
    expect send("ann", each("GAPS\n", "GAPS 0\n")) == "{rows[..1000].join("")}MORE 3001\n"
    expect send("ann", "GAPS 3\n") == "{rows[1..].join("")}END\n"
    expect send("ann", "GAPS 3002\nGAPS 3003\n") == "GAP 3002 3002\nEND\nEND\n"
  })
}
