// These tests run the real main on a simulated network, disk and clock.
import server/scenarios {
  checkpoint, close, connect_to, kill, send_sigterm, start, wait, write_bytes,
}
import ./scenes/harness {
  Stop, ask, matrix_csv, sample_matrix, saved_number, send, send_tape, statistics,
  statistics_on_sending, stop, stray_print, sync_after, with_server,
}

with scenarios

test "each instrument's statistics follow its prints, and outlast a restart" {
  with_server(() => {
    expect send(
      "tape",
      "PRINT 1 ACME 10.50 100 in\nPRINT 2 BOLT 7 5 in\nPRINT 3 ACME 10.25 20 in\n",
    ) == ""
    expect send("ann", "GET ACME\n") == "STAT ACME last=10.25 high=10.5 low=10.25 volume=120\n"

    start([])
    expect statistics("ACME") == "last=10.25 high=10.5 low=10.25 volume=120"
    expect statistics("BOLT") == "last=7 high=7 low=7 volume=5"
    expect statistics("NONE") == "last=- high=- low=- volume=0"
  })
}

test "the tape goes on after a message that's malformed or refused" {
  with_server(() => {
    expect send("tape", "PRINT 1 ACME ten 100 in\n") == "ERR malformed\n"
    expect send("tape", "PRINT 1 ACME 10 100 in\nPRINT 1 ACME 11 100 in\n")
      == "ERR number_in_use 1\n"
    expect statistics("ACME") == "last=10 high=10 low=10 volume=100"
  })
}

test "each port takes only its own commands, and closes at anything else" {
  with_server(() => {
    connect_to("tape", 7001)
    for (connection, text) in [
      ("tape", "GET ACME\nPRINT 1 ACME 10 100 in\n"),
      ("ann", "PRINT 1 ACME 10 100 in\nGET ACME\n"),
    ] {
      reply = write_bytes(connection, text, 1s)
      expect reply.bytes() == "ERR unknown_command\n"
      expect reply.is_closed()
    }

    expect statistics("ACME") == "last=- high=- low=- volume=0"
  })
}

test "an analyst is disconnected after a line that's too long, or an idle hour" {
  with_server(() => {
    expect send("ann", "LIST É\nGET É\n") == "ERR malformed\nERR malformed\n"
    expect not write_bytes("ann", "", 59m).is_closed()
    expect write_bytes("ann", "", 5m).is_closed()

    expect send("bo", "GET A".pad_end(1024) + "\n").starts_with("STAT A ")
    reply = write_bytes("bo", "GET A".pad_end(1025) + "\n", 1s)
    expect reply.bytes() == "ERR too_long\n" and reply.is_closed()
  })
}

test "codes decide what a print updates, and one that's out of sequence is never last" {
  with_server(() => {
    for (line, expected) in [
      ("PRINT 1 ACME 12 1 out", "last=- high=12 low=12 volume=1"),
      ("PRINT 2 ACME 10 10 in @", "last=10 high=12 low=10 volume=11"),
      ("PRINT 3 ACME 9 100 out @", "last=10 high=12 low=9 volume=111"),
      ("PRINT 4 ACME 50 1000 in @ T", "last=10 high=12 low=9 volume=1111"),
      ("PRINT 5 ACME 13 7 in P 9", "last=10 high=13 low=9 volume=1111"),
      ("PRINT 6 ACME 11 7 in 9", "last=11 high=13 low=9 volume=1111"),
      ("PRINT 7 ACME 1 7 in @ ?", "last=11 high=13 low=9 volume=1111"),
      ("PRINT 8 ACME 1 10000 out T", "last=11 high=13 low=9 volume=11111"),
    ] {
      expect send("tape", "{line}\n") == ""
      expect statistics("ACME") == expected
    }
  })
}

test "a cancel rolls a print back, even after a restart" {
  with_server(() => {
    expect send("tape", "PRINT 1 ACME 10 1 in\nPRINT 2 ACME 9 10 out\n") == ""
    before = statistics("ACME")
    expect send("tape", "PRINT 3 ACME 99 100 in\n") == ""
    expect statistics("ACME") == "last=99 high=99 low=9 volume=111"

    start([])
    expect send_tape("SYNC\nCANCEL 4 3\n") == "SAVED 3\n"
    expect statistics("ACME") == before
    expect send("tape", "CANCEL 5 3\nCANCEL 6 77\n")
      == "ERR already_cancelled 5\nERR no_such_print 6\n"
    expect statistics("ACME") == before
  })
}

test "a cancel of a number that's still to come doesn't cancel that print when it's sent again" {
  with_server(() => {
    lines = "PRINT 1 ACME 10 1 in\nCANCEL 2 3\nPRINT 3 ACME 99 100 in\nSYNC\n"
    expect send("tape", lines) == "ERR no_such_print 2\nSAVED 3\n"
    reply = send_tape(lines)
    expect statistics("ACME") == "last=99 high=99 low=10 volume=101"
    expect reply == "ERR outdated 2\nSAVED 3\n"
  })
}

test "a waiting message that has no effect is logged once, and gets no reply" {
  with_server(() => {
    since = checkpoint()
    lines = "CANCEL 3 1\nCORRECT 4 1 7 7\nCANCEL 5 2\nPRINT 1 ACME 10 1 in\nCANCEL 2 0\nSYNC\n"
    expect send("tape", lines + lines) == "SAVED 5\nSAVED 5\n"
    start([])
    expect since.log_lines().count(line => line.contains("had no effect")) == 2
    expect since.was_logged("message 4 had no effect, after waiting: already_cancelled")
    expect since.was_logged("message 5 had no effect, after waiting: no_such_print")
  })
}

test "replies to a burst come in order, and whatever wasn't counted is logged" {
  with_server(() => {
    since = checkpoint()
    burst =
      "PRINT 1 ACME 10 1 in ?\r\nCANCEL 2 9\n\nPRINT 3 oops\nSYNC\nPRINT 4 ACME 9 5 in\nSYNC\n"
    expect send("tape", burst) == "ERR no_such_print 2\nERR malformed\nSAVED 1\nSAVED 4\n"
    expect send("ann", "\nGET ACME\r\n") == "STAT ACME last=9 high=9 low=9 volume=5\n"
    expect since.was_logged(`code "?" of message 1 isn't in the matrix`)
    expect since.was_logged("refused message 2 from the tape: no_such_print")
    expect since.was_logged("PRINT 3 oops")
  })
}

test "the prints on both sides of a line that's skipped are kept" {
  with_server(() => {
    (line, reply) =
      each(("HELLO\n", "ERR unknown_command\n"), ("{"x".repeat(2000)}\n", "ERR too_long\n"))
    expect send("tape", "PRINT 1 ACME 10 1 in\n{line}PRINT 2 ACME 11 1 in\n") == reply
    expect statistics("ACME") == "last=11 high=11 low=10 volume=2"
  })
}

test "the log says where a tape was cut off, unless it closed at the end of a line" {
  with_server(() => {
    ending: Text = each("", "PRINT 8 ACME 11 1 in", "x".repeat(2000), "x".repeat(2000) + "\n")
    since = checkpoint()
    _ = send("tape", "PRINT 7 ACME 10 1 in\n{ending}")
    close("tape")
    expect statistics("ACME") == "last=10 high=10 low=10 volume=1"
    is_mid_line = ending != "" and not ending.ends_with("\n")
    expect since.was_logged("nothing after its message 7 was counted") == is_mid_line
  })
}

test "a tape that stops reading is cut off once its replies back up, and can go on from SYNC" {
  with_server(() => {
    since = checkpoint()

    // It has sent SYNC, and each print is followed by many lines that are answered.
    lines = List.filled_by(100, seq => "PRINT {seq} ACME 10 1 in\n{"PRINT\n".repeat(150)}")
    _ = write_bytes("tape", lines.join(""), 0s)
    wait(5m)

    connect_to("again", 7001)
    saved = saved_number(send("again", "SYNC\n"))
    expect saved < 99
    expect since.was_logged("nothing after its message {saved} was counted")
    expect statistics("ACME") == "last=10 high=10 low=10 volume={saved + 1}"

    rest = List.filled_by(99 - saved, i => "PRINT {saved + 1 + i} ACME 10 1 in\n")
    expect send("again", "{rest.join("")}SYNC\n") == "SAVED 99\n"
    expect statistics("ACME") == "last=10 high=10 low=10 volume=100"
  })
}

test "a tape may be quiet for a day, even in the middle of a line" {
  with_server(() => {
    expect send("tape", "PRINT 1 ACME 10 1 in\nPRINT 2 AC") == ""
    wait(24h)
    expect send("tape", "ME 11 1 in\nSYNC\n") == "SAVED 2\n"
  })
}

test "when two tapes send the same messages at once, each counts once" {
  with_server(() => {
    connect_to("backup", 7001)
    lines = "PRINT 1 ACME 10 1 in\nSYNC\nPRINT 2 ACME 11 10 in\nCANCEL 3 1\nSYNC\n"
    (first, second, seen) = simulate(
      only: [],
      () => tasks.all(
        () => send("tape", lines),
        () => send("backup", lines),
        () => statistics("ACME"),
      ),
    )
    for reply in [first, second] {
      expect ["SAVED 1\nSAVED 3\n", "SAVED 3\nSAVED 3\n"].has(reply)
    }

    expect statistics("ACME") == "last=11 high=11 low=11 volume=10"
    expect seen is "last=- high=- low=- volume=0" | "last=10 high=10 low=10 volume=1"
      | "last=11 high=11 low=11 volume=10"
  })
}

test "LIST gives the instruments that have prints, in order, a thousand at a time" {
  with_server(() => {
    expect send("ann", "LIST\nLIST A B\n") == "END\nERR malformed\n"
    prints = List.filled_by(1003, i => "PRINT {i} S{(1002 - i).zero_pad(4)} 5 1 in T\n").join("")
    expect send("tape", "{prints}CANCEL 2000 1002\nCANCEL 2001 0\nSYNC\n") == "SAVED 2001\n"

    rows = List.filled_by(1001, i => "STAT S{(i + 1).zero_pad(4)} last=- high=- low=- volume=1\n")
    expect send("ann", "LIST\n") == "{rows[..1000].join("")}MORE S1001\n"
    expect send("ann", "LIST S1001\n") == "{rows[1000]}END\n"
    expect send("ann", "LIST S0002\n") == "{rows[1..].join("")}END\n"
  })
}

test "GAPS gives the runs of missing numbers, in order, a thousand at a time" {
  with_server(() => {
    prints = List.filled_by(1001, i => "PRINT {3 * i + 3} ACME 1 1 in\n").join("")
    expect send("tape", "{prints}SYNC\n") == "SAVED 3003\n"

    rows = List.filled_by(1001, i => "GAP {3 * i + 1} {3 * i + 2}\n")
    expect send("ann", each("GAPS\n", "GAPS 0\n")) == "{rows[..1000].join("")}MORE 3001\n"
    expect send("ann", "GAPS 3\n") == "{rows[1..].join("")}END\n"
    expect send("ann", "GAPS 3002\nGAPS 3003\n") == "GAP 3002 3002\nEND\nEND\n"
  })
}

// ## A tape that may not be reading

test "a tape hears nothing until its first SYNC, and from then on is answered at once" {
  with_server(() => {
    expect send_tape("PRINT 20001 ACME 10 1 in\n") == ""
    expect send_tape("CANCEL 20002 20002\nPRINT x\n") == ""
    expect send("tape", "SYNC\n") == "ERR no_such_print 20002\nERR malformed\nSAVED 20001\n"
    expect send("tape", "CANCEL 20003 20003\n") == "ERR no_such_print 20003\n"
  })
}

test "before its first SYNC, a tape's first thousand refusals are kept, and the rest are counted" {
  with_server(() => {
    kept = "ERR malformed\n".repeat(1000)
    (opening, count, expected) = each(
      ("", 1003, "{kept}ERR more 3\nSAVED -\n"),
      ("", 1001, "{kept}ERR more 1\nSAVED -\n"),
      ("", 1000, "{kept}SAVED -\n"),
      ("SYNC\n", 1003, "SAVED -\n{"ERR malformed\n".repeat(1003)}SAVED -\n"),
    )
    since = checkpoint()
    expect send_tape("{opening}{"PRINT x\n".repeat(count)}SYNC\n") == expected
    expect since.log_lines().count(line => line.contains("PRINT x")) == count
    expect send("tape", "SYNC\n") == "SAVED -\n"
  })
}

test "a shutdown sends the refusals that were held back, even in the middle of a line" {
  with_server(() => {
    (unfinished, refusal) = each(("", ""), ("PRINT 2 AC", ""), ("x".repeat(2000), "ERR too_long\n"))
    expect send_tape("CANCEL 1 1\n{unfinished}") == ""
    send_sigterm()
    expect send("tape", "") == "ERR no_such_print 1\n{refusal}"
  })
}

test "a tape that's refused many times before SYNC isn't cut off, though it never reads" {
  with_server(() => {
    lines = List.filled_by(100, seq => "PRINT {seq} ACME 10 1 in\n{"PRINT\n".repeat(150)}")
    expect send_tape(lines.join("")) == ""
    expect statistics("ACME") == "last=10 high=10 low=10 volume=100"
  })
}

// ## Lines that are skipped

test "a known tape goes on after an unknown line or a long one, but a stranger is closed" {
  with_server(() => {
    lines = "PRINT 20010 BETA 10 100 in\nHALT 20011 BETA\nPRINT 20012 BETA 11 100 in\nSYNC\n"
    since = checkpoint()
    expect send_tape(lines) == "ERR unknown_command\nSAVED 20012\n"
    expect statistics("BETA") == "last=11 high=11 low=10 volume=200"
    expect since.was_logged("HALT 20011 BETA")

    long_line = "{" ".repeat(100_000)}PRINT 20013 BETA 99 100 in\n"
    expect send("tape", "{long_line}PRINT 20014 BETA 12 100 in\nSYNC\n")
      == "ERR too_long\nSAVED 20014\n"
    expect statistics("BETA") == "last=12 high=12 low=10 volume=300"
    expect since.log_lines().count(line => line.contains("too long")) == 1

    connect_to("stranger", 7001)
    reply = write_bytes("stranger", "\nPOST / HTTP/1.1\nPRINT 20015 BETA 1 100 in\n", 1s)
    expect reply.bytes() == "ERR unknown_command\n" and reply.is_closed()
    expect statistics("BETA") == "last=12 high=12 low=10 volume=300"
  })
}

test "any line that starts with a command makes a tape known, even a malformed one" {
  with_server(() => {
    opening = each("PRINT", "CANCEL", "CORRECT", "UNUSED", "SYNC 1", "  PRINT".pad_end(1024))
    expect send_tape("{opening}\n") == ""
    expect send("tape", "HALT 1 ACME\n{"x".repeat(1025)}\nPRINT 1 ACME 10 1 in\n") == ""
    expect statistics("ACME") == "last=10 high=10 low=10 volume=1"
    expect send("tape", "SYNC\n") == "ERR malformed\nERR unknown_command\nERR too_long\nSAVED 1\n"
  })
}

test "until a tape is known, an unknown line or a long one closes its connection" {
  with_server(() => {
    (line, goodbye) = each(
      ("HALT 1 ACME", "ERR unknown_command\n"),
      ("PRINTS 1 ACME 10 1 in", "ERR unknown_command\n"),
      ("PRINT 1 ACME 10 1 in".pad_end(1025), "ERR too_long\n"),
    )
    connect_to("stranger", 7001)
    reply = write_bytes("stranger", "{each("", "\n")}{line}\nPRINT 2 ACME 10 1 in\nSYNC\n", 1s)
    expect reply.bytes().utf8_lossy() == goodbye and reply.is_closed()
    expect statistics("ACME") == "last=- high=- low=- volume=0"
  })
}

test "no end of a long line is taken as a message, wherever the line is split" {
  with_server(() => {
    line = "{" ".repeat(each(1005, 1024, 1025, 1026, 4096))}{stray_print}\r\n"
    split = min(each(1024, 1025, 1026, line.size - stray_print.size - 2, line.size - 1), line.size)
    heard = send("tape", line[..split]) + send("tape", "{line[split..]}PRINT 1 A 10 1 in\nSYNC\n")
    expect heard == "ERR too_long\nSAVED 1\n"
  })
}

test "a long line that hasn't ended holds up neither its refusal nor the prints before it" {
  with_server(() => {
    expect send("tape", "PRINT 1 ACME 10 1 in\n{" ".repeat(2000)}") == "ERR too_long\n"
    expect statistics("ACME") == "last=10 high=10 low=10 volume=1"
    wait(24h)
    expect send("tape", "PRINT 2 ACME 99 1 in\nSYNC\n") == "SAVED 1\n"
  })
}

// ## Gaps that are filled

test "a day's gaps are shown, and its figures come out right as they're filled" {
  with_server(() => play_day_with_gaps())
}

fn play_day_with_gaps() {
  expect ask(["STATUS", "GAPS"]) == ["STATUS complete=0 missing=0 waiting=0", "END"]
  expect sync_after([
    "PRINT 1 ACME 10 100 in",
    "PRINT 4 ACME 11 100 in",
    "CANCEL 6 3",
    "CORRECT 9 2 12 50",
    "CORRECT 7 2 20 70",
  ]) == ["SAVED 9"]
  expect statistics("ACME") == "last=11 high=11 low=10 volume=200"
  expect ask(["GAPS"]) == ["GAP 2 3", "GAP 5 5", "GAP 8 8", "END"]
  expect ask(["GAPS 3"]) == ["GAP 3 3", "GAP 5 5", "GAP 8 8", "END"]
  expect ask(["STATUS"]) == ["STATUS complete=1 missing=4 waiting=3"]
  expect ask(["GAPS x", "STATUS 1"]) == ["ERR malformed", "ERR malformed"]

  // The prints come for the messages that waited.
  kill()
  start([])
  expect ask(["STATUS"]) == ["STATUS complete=1 missing=4 waiting=3"]
  expect sync_after(["PRINT 3 ACME 99 500 in", "PRINT 2 ACME 5 10 in"]) == ["SAVED 9"]
  expect statistics("ACME") == "last=11 high=12 low=10 volume=250"
  expect ask(["STATUS"]) == ["STATUS complete=4 missing=2 waiting=0"]

  // A refused message accounts for its number, and a malformed one doesn't.
  expect sync_after(["CORRECT 8 2 30 10", "PRINT 5 ACME x 1 in"])
    == ["ERR outdated 8", "ERR malformed", "SAVED 9"]
  expect ask(["GAPS"]) == ["GAP 5 5", "END"]
  send_sigterm()
  start([])
  expect ask(["GAPS"]) == ["GAP 5 5", "END"]

  // An unused number is accounted for, and a message may still take it.
  expect sync_after(["UNUSED 5 5", "UNUSED 12 20", "UNUSED 9 8"]) == ["ERR malformed", "SAVED 9"]
  expect ask(["GAPS", "STATUS"]) == ["GAP 10 11", "END", "STATUS complete=9 missing=2 waiting=0"]
  expect sync_after(["PRINT 5 ACME 9 10 in"]) == ["SAVED 9"]
  expect statistics("ACME") == "last=9 high=12 low=9 volume=260"

  // Two messages wait in vain.
  expect sync_after(["CANCEL 21 10", "CORRECT 22 10 7 7", "CANCEL 23 11", "CANCEL 24 25"])
    == ["ERR no_such_print 24", "SAVED 23"]
  expect ask(["STATUS"]) == ["STATUS complete=9 missing=2 waiting=3"]
  since = checkpoint()
  expect sync_after([
    "PRINT 10 BETA 50 100 in",
    "CANCEL 11 5",
    "CORRECT 22 10 7 7",
    "PRINT 23 BETA 1 1 in",
  ]) == ["ERR number_in_use 23", "SAVED 23"]
  expect since.was_logged("22 had no effect") and since.was_logged("23 had no effect")
  expect ask(["LIST"]) == ["STAT ACME last=11 high=12 low=10 volume=250", "END"]
  expect ask(["STATUS"]) == ["STATUS complete=24 missing=0 waiting=0"]

  // The matrix is edited while a correction waits.
  expect sync_after(["CORRECT 26 25 40 30 F"]) == ["SAVED 26"]
  io.save("m.csv", matrix_csv.replace("F,yes,yes,yes", "F,no,no,no"))
  start([])
  expect sync_after(["PRINT 25 ACME 13 5 out F"]) == ["SAVED 26"]
  expect statistics("ACME") == "last=11 high=40 low=10 volume=280"

  // There are many gaps, and one is very wide.
  prints = List.filled_by(1001, i => "PRINT {28 + 2 * i} GAMMA 1 1 in").join("\n")
  expect sync_after([prints, "UNUSED 9223372036854775807 9223372036854775807"]) == ["SAVED 2028"]
  expect ask(["GAPS"]) == List.filled_by(1000, i => "GAP {27 + 2 * i} {27 + 2 * i}") + ["MORE 2027"]
  expect ask(["GAPS 2027"]) == ["GAP 2027 2027", "GAP 2029 9223372036854775806", "END"]
  expect ask(["STATUS"]) == ["STATUS complete=26 missing=9223372036854774779 waiting=0"]
}

test "when two tapes fill a gap at once, no query sees a print without what waited for it" {
  with_server(() => {
    expect sync_after(["CORRECT 3 1 12 5", "CANCEL 4 2"]) == ["SAVED 4"]
    connect_to("backup", 7001)
    (_, _, seen) = simulate(
      only: [],
      () => tasks.all(
        () => send("tape", "PRINT 1 ACME 10 1 in\n"),
        () => send("backup", "PRINT 2 ACME 99 100 in\n"),
        () => ask(["GET ACME", "STATUS"]),
      ),
    )
    expect seen[0] is "STAT ACME last=- high=- low=- volume=0"
      | "STAT ACME last=12 high=12 low=12 volume=5"
    expect seen[1] is "STATUS complete=0 missing=2 waiting=2"
      | "STATUS complete=1 missing=1 waiting=1" | "STATUS complete=0 missing=1 waiting=1"
      | "STATUS complete=4 missing=0 waiting=0"
    expect ask(["GET ACME", "STATUS"])
      == ["STAT ACME last=12 high=12 low=12 volume=5", "STATUS complete=4 missing=0 waiting=0"]
  })
}

// ## Stand-ins

test "later that day, a thinly traded instrument's first stand-in serves as its last" {
  with_server(() => play_day_with_stand_ins())
}

fn play_day_with_stand_ins() {
  play_day_with_gaps()
  io.save("m.csv", sample_matrix)
  start([])
  expect statistics_on_sending(
    ["PRINT 3002 THIN 20 100 in P", "PRINT 3004 THIN 22 100 in 4"],
    "THIN",
  ) == "last=20 high=22 low=20 volume=200"
  expect statistics("ACME") == "last=11 high=40 low=10 volume=280"

  for (lines, expected) in [
    // A regular print comes and goes.
    ("PRINT 3003 THIN 21 100 in", "last=21 high=22 low=20 volume=300"),
    ("CANCEL 3005 3003", "last=20 high=22 low=20 volume=200"),

    // An earlier stand-in comes and goes, and the next is corrected twice.
    ("PRINT 3001 THIN 19 100 in F P", "last=19 high=22 low=19 volume=300"),
    ("CANCEL 3006 3001\nCORRECT 3007 3002 25 50 4", "last=25 high=25 low=22 volume=150"),
    ("CORRECT 3008 3002 25 50 I", "last=22 high=22 low=22 volume=150"),
  ] {
    expect statistics_on_sending([lines], "THIN") == expected
  }

  // Other codes rule two prints out, and a waiting correction makes a stand-in.
  expect statistics_on_sending(["PRINT 3009 ODD 5 10 in P I", "PRINT 3010 ODD 6 10 in P ?"], "ODD")
    == "last=- high=- low=- volume=10"
  expect statistics_on_sending(["CORRECT 3012 3011 8 100 P", "PRINT 3011 ODD 7 100 in"], "ODD")
    == "last=8 high=8 low=8 volume=110"

  // An edited matrix leaves the earlier stand-ins as they are.
  stop(each(Stop.all))
  io.save("m.csv", sample_matrix.replace("P,first", "P,no"))
  start([])
  expect sync_after(["PRINT 3013 NEW 30 100 in P"]) == ["SAVED 3013"]
  expect ask(["LIST NEW"]) == [
    "STAT NEW last=- high=30 low=30 volume=100",
    "STAT ODD last=8 high=8 low=8 volume=110",
    "STAT THIN last=22 high=22 low=22 volume=150",
    "END",
  ]
  expect statistics_on_sending(["PRINT 3014 NEW 31 100 in 4"], "NEW")
    == "last=31 high=31 low=30 volume=200"
}

// ## Flags among the codes

test "a message with a flag among its codes is malformed, and the trade stands" {
  with_server(() => {
    play_day_with_stand_ins()
    io.save("m.csv", sample_matrix)
    start([])
    expect sync_after([
      "PRINT 3015 FLAG 10 100 in",
      "CORRECT 3016 3015 11 100 in",
      "CORRECT 3017 3015 11 100 F out",
      "PRINT 3018 FLAG 12 100 in out",
    ]) == ["ERR malformed", "ERR malformed", "ERR malformed", "SAVED 3015"]
    expect statistics("FLAG") == "last=10 high=10 low=10 volume=100"

    // In capitals it's a code, and it can still be a symbol.
    expect sync_after([
      "CORRECT 3016 3015 11 100",
      "PRINT 3017 FLAG 50 5 in IN",
      "PRINT 3018 out 5 10 in",
    ]) == ["SAVED 3018"]
    expect statistics("FLAG") == "last=11 high=11 low=11 volume=100"
    expect statistics("out") == "last=5 high=5 low=5 volume=10"
  })
}
