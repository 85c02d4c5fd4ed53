// These tests run the real main on a simulated network, disk and clock.
import server/scenarios { checkpoint, close, connect_to, send_sigterm, start, wait, write_bytes }
import ./scenes/harness {
  ask, sample_matrix, saved_number, send, send_tape, statistics, stray_print, sync_after,
  with_matrix, with_server,
}

with scenarios

test "the tape goes on after a message that's malformed or refused" {
  with_server(() => {
    expect send("tape", "PRINT 1 ACME ten 100 in\n") == "ERR malformed\n"
    expect send("tape", "PRINT 1 ACME 10 100 in\nPRINT 1 ACME 11 100 in\n")
      == "ERR number_in_use 1\n"
    expect statistics("ACME") == "last=10 high=10 low=10 volume=100"
  })
}

test "each port takes only its own commands, and closes at anything else" {
  with_server(() => {
    connect_to("tape", 7001)
    for (connection, text) in [
      ("tape", "GET ACME\nPRINT 1 ACME 10 100 in\n"),
      ("ann", "PRINT 1 ACME 10 100 in\nGET ACME\n"),
    ] {
      reply = write_bytes(connection, text, 1s)
      expect reply.bytes() == "ERR unknown_command\n"
      expect reply.is_closed()
    }

    expect statistics("ACME") == "last=- high=- low=- volume=0"
  })
}

test "an analyst is disconnected after a line that's too long, or an idle hour" {
  with_server(() => {
    expect send("ann", "LIST É\nGET É\n") == "ERR malformed\nERR malformed\n"
    expect not write_bytes("ann", "", 59m).is_closed()
    expect write_bytes("ann", "", 5m).is_closed()

    expect send("bo", "GET A".pad_end(1024) + "\n").starts_with("STAT A ")
    reply = write_bytes("bo", "GET A".pad_end(1025) + "\n", 1s)
    expect reply.bytes() == "ERR too_long\n" and reply.is_closed()
  })
}

test "a cancel rolls a print back, even after a restart" {
  with_server(() => {
    expect send("tape", "PRINT 1 ACME 10 1 in\nPRINT 2 ACME 9 10 out\n") == ""
    before = statistics("ACME")
    expect send("tape", "PRINT 3 ACME 99 100 in\n") == ""
    expect statistics("ACME") == "last=99 high=99 low=9 volume=111"

    start([])
    expect send_tape("SYNC\nCANCEL 4 3\n") == "SAVED 3\n"
    expect statistics("ACME") == before
    expect send("tape", "CANCEL 5 3\nCANCEL 6 77\n")
      == "ERR already_cancelled 5\nERR no_such_print 6\n"
    expect statistics("ACME") == before
  })
}

test "a cancel of a number that's still to come doesn't cancel that print when it's sent again" {
  with_server(() => {
    lines = "PRINT 1 ACME 10 1 in\nCANCEL 2 3\nPRINT 3 ACME 99 100 in\nSYNC\n"
    expect send("tape", lines) == "ERR no_such_print 2\nSAVED 3\n"
    reply = send_tape(lines)
    expect statistics("ACME") == "last=99 high=99 low=10 volume=101"
    expect reply == "ERR outdated 2\nSAVED 3\n"
  })
}

test "a waiting message that has no effect is logged once, and gets no reply" {
  with_server(() => {
    since = checkpoint()
    lines = "CANCEL 3 1\nCORRECT 4 1 7 7\nCANCEL 5 2\nPRINT 1 ACME 10 1 in\nCANCEL 2 0\nSYNC\n"
    expect send("tape", lines + lines) == "SAVED 5\nSAVED 5\n"
    start([])
    expect since.log_lines().count(line => line.contains("had no effect")) == 2
    expect since.was_logged("message 4 had no effect, after waiting: already_cancelled")
    expect since.was_logged("message 5 had no effect, after waiting: no_such_print")
  })
}

test "replies to a burst come in order, and whatever wasn't counted is logged" {
  with_server(() => {
    since = checkpoint()
    burst =
      "PRINT 1 ACME 10 1 in ?\r\nCANCEL 2 9\n\nPRINT 3 oops\nSYNC\nPRINT 4 ACME 9 5 in\nSYNC\n"
    expect send("tape", burst) == "ERR no_such_print 2\nERR malformed\nSAVED 1\nSAVED 4\n"
    expect send("ann", "\nGET ACME\r\n") == "STAT ACME last=9 high=9 low=9 volume=5\n"
    expect since.was_logged(`code "?" of message 1 isn't in the matrix`)
    expect since.was_logged("refused message 2 from the tape: no_such_print")
    expect since.was_logged("PRINT 3 oops")
  })
}

test "the prints on both sides of a line that's skipped are kept" {
  with_server(() => {
    (line, reply) =
      each(("HELLO\n", "ERR unknown_command\n"), ("{"x".repeat(2000)}\n", "ERR too_long\n"))
    expect send("tape", "PRINT 1 ACME 10 1 in\n{line}PRINT 2 ACME 11 1 in\n") == reply
    expect statistics("ACME") == "last=11 high=11 low=10 volume=2"
  })
}

test "the log says where a tape was cut off, unless it closed at the end of a line" {
  with_server(() => {
    ending: Text = each("", "PRINT 8 ACME 11 1 in", "x".repeat(2000), "x".repeat(2000) + "\n")
    since = checkpoint()
    _ = send("tape", "PRINT 7 ACME 10 1 in\n{ending}")
    close("tape")
    expect statistics("ACME") == "last=10 high=10 low=10 volume=1"
    is_mid_line = ending != "" and not ending.ends_with("\n")
    expect since.was_logged("nothing after its message 7 was counted") == is_mid_line
  })
}

test "a tape that stops reading is cut off once its replies back up, and can go on from SYNC" {
  with_server(() => {
    since = checkpoint()

    // It has sent SYNC, and each print is followed by many lines that are answered.
    lines = List.filled_by(100, seq => "PRINT {seq} ACME 10 1 in\n{"PRINT\n".repeat(150)}")
    _ = write_bytes("tape", lines.join(""), 0s)
    wait(5m)

    connect_to("again", 7001)
    saved = saved_number(send("again", "SYNC\n"))
    expect saved < 99
    expect since.was_logged("nothing after its message {saved} was counted")
    expect statistics("ACME") == "last=10 high=10 low=10 volume={saved + 1}"

    rest = List.filled_by(99 - saved, i => "PRINT {saved + 1 + i} ACME 10 1 in\n")
    expect send("again", "{rest.join("")}SYNC\n") == "SAVED 99\n"
    expect statistics("ACME") == "last=10 high=10 low=10 volume=100"
  })
}

test "a tape may be quiet for a day, even in the middle of a line" {
  with_server(() => {
    expect send("tape", "PRINT 1 ACME 10 1 in\nPRINT 2 AC") == ""
    wait(24h)
    expect send("tape", "ME 11 1 in\nSYNC\n") == "SAVED 2\n"
  })
}

test "when two tapes send the same messages at once, each counts once" {
  with_server(() => {
    connect_to("backup", 7001)
    lines = "PRINT 1 ACME 10 1 in\nSYNC\nPRINT 2 ACME 11 10 in\nCANCEL 3 1\nSYNC\n"
    (first, second, seen) = simulate(
      only: [],
      () => tasks.all(
        () => send("tape", lines),
        () => send("backup", lines),
        () => statistics("ACME"),
      ),
    )
    for reply in [first, second] {
      expect ["SAVED 1\nSAVED 3\n", "SAVED 3\nSAVED 3\n"].has(reply)
    }

    expect statistics("ACME") == "last=11 high=11 low=11 volume=10"
    expect seen is "last=- high=- low=- volume=0" | "last=10 high=10 low=10 volume=1"
      | "last=11 high=11 low=11 volume=10"
  })
}

test "LIST gives the instruments that have prints, in order, a thousand at a time" {
  with_server(() => {
    expect send("ann", "LIST\nLIST A B\n") == "END\nERR malformed\n"
    prints = List.filled_by(1003, i => "PRINT {i} S{(1002 - i).zero_pad(4)} 5 1 in T\n").join("")
    expect send("tape", "{prints}CANCEL 2000 1002\nCANCEL 2001 0\nSYNC\n") == "SAVED 2001\n"

    rows = List.filled_by(1001, i => "STAT S{(i + 1).zero_pad(4)} last=- high=- low=- volume=1\n")
    expect send("ann", "LIST\n") == "{rows[..1000].join("")}MORE S1001\n"
    expect send("ann", "LIST S1001\n") == "{rows[1000]}END\n"
    expect send("ann", "LIST S0002\n") == "{rows[1..].join("")}END\n"
  })
}

// ## A tape that may not be reading

test "a tape hears nothing until its first SYNC, and from then on is answered at once" {
  with_server(() => {
    expect send_tape("PRINT 20001 ACME 10 1 in\n") == ""
    expect send_tape("CANCEL 20002 20002\nPRINT x\n") == ""
    expect send("tape", "SYNC\n") == "ERR no_such_print 20002\nERR malformed\nSAVED 20001\n"
    expect send("tape", "CANCEL 20003 20003\n") == "ERR no_such_print 20003\n"
  })
}

test "before its first SYNC, a tape's first thousand refusals are kept, and the rest are counted" {
  with_server(() => {
    kept = "ERR malformed\n".repeat(1000)
    (opening, count, expected) = each(
      ("", 1003, "{kept}ERR more 3\nSAVED -\n"),
      ("", 1001, "{kept}ERR more 1\nSAVED -\n"),
      ("", 1000, "{kept}SAVED -\n"),
      ("SYNC\n", 1003, "SAVED -\n{"ERR malformed\n".repeat(1003)}SAVED -\n"),
    )
    since = checkpoint()
    expect send_tape("{opening}{"PRINT x\n".repeat(count)}SYNC\n") == expected
    expect since.log_lines().count(line => line.contains("PRINT x")) == count
    expect send("tape", "SYNC\n") == "SAVED -\n"
  })
}

test "a shutdown sends the refusals that were held back, even in the middle of a line" {
  with_server(() => {
    (unfinished, refusal) = each(("", ""), ("PRINT 2 AC", ""), ("x".repeat(2000), "ERR too_long\n"))
    expect send_tape("CANCEL 1 1\n{unfinished}") == ""
    send_sigterm()
    expect send("tape", "") == "ERR no_such_print 1\n{refusal}"
  })
}

test "a tape that's refused many times before SYNC isn't cut off, though it never reads" {
  with_server(() => {
    lines = List.filled_by(100, seq => "PRINT {seq} ACME 10 1 in\n{"PRINT\n".repeat(150)}")
    expect send_tape(lines.join("")) == ""
    expect statistics("ACME") == "last=10 high=10 low=10 volume=100"
  })
}

// ## Lines that are skipped

test "a known tape goes on after an unknown line or a long one, but a stranger is closed" {
  with_server(() => {
    lines = "PRINT 20010 BETA 10 100 in\nHALT 20011 BETA\nPRINT 20012 BETA 11 100 in\nSYNC\n"
    since = checkpoint()
    expect send_tape(lines) == "ERR unknown_command\nSAVED 20012\n"
    expect statistics("BETA") == "last=11 high=11 low=10 volume=200"
    expect since.was_logged("HALT 20011 BETA")

    long_line = "{" ".repeat(100_000)}PRINT 20013 BETA 99 100 in\n"
    expect send("tape", "{long_line}PRINT 20014 BETA 12 100 in\nSYNC\n")
      == "ERR too_long\nSAVED 20014\n"
    expect statistics("BETA") == "last=12 high=12 low=10 volume=300"
    expect since.log_lines().count(line => line.contains("too long")) == 1

    connect_to("stranger", 7001)
    reply = write_bytes("stranger", "\nPOST / HTTP/1.1\nPRINT 20015 BETA 1 100 in\n", 1s)
    expect reply.bytes() == "ERR unknown_command\n" and reply.is_closed()
    expect statistics("BETA") == "last=12 high=12 low=10 volume=300"
  })
}

test "any line that starts with a command makes a tape known, even a malformed one" {
  with_server(() => {
    opening = each("PRINT", "CANCEL", "CORRECT", "UNUSED", "SYNC 1", "  PRINT".pad_end(1024))
    expect send_tape("{opening}\n") == ""
    expect send("tape", "HALT 1 ACME\n{"x".repeat(1025)}\nPRINT 1 ACME 10 1 in\n") == ""
    expect statistics("ACME") == "last=10 high=10 low=10 volume=1"
    expect send("tape", "SYNC\n") == "ERR malformed\nERR unknown_command\nERR too_long\nSAVED 1\n"
  })
}

test "until a tape is known, an unknown line or a long one closes its connection" {
  with_server(() => {
    (line, goodbye) = each(
      ("HALT 1 ACME", "ERR unknown_command\n"),
      ("PRINTS 1 ACME 10 1 in", "ERR unknown_command\n"),
      ("PRINT 1 ACME 10 1 in".pad_end(1025), "ERR too_long\n"),
    )
    connect_to("stranger", 7001)
    reply = write_bytes("stranger", "{each("", "\n")}{line}\nPRINT 2 ACME 10 1 in\nSYNC\n", 1s)
    expect reply.bytes().utf8_lossy() == goodbye and reply.is_closed()
    expect statistics("ACME") == "last=- high=- low=- volume=0"
  })
}

test "no end of a long line is taken as a message, wherever the line is split" {
  with_server(() => {
    line = "{" ".repeat(each(1005, 1024, 1025, 1026, 4096))}{stray_print}\r\n"
    split = min(each(1024, 1025, 1026, line.size - stray_print.size - 2, line.size - 1), line.size)
    heard = send("tape", line[..split]) + send("tape", "{line[split..]}PRINT 1 A 10 1 in\nSYNC\n")
    expect heard == "ERR too_long\nSAVED 1\n"
  })
}

test "a long line that hasn't ended holds up neither its refusal nor the prints before it" {
  with_server(() => {
    expect send("tape", "PRINT 1 ACME 10 1 in\n{" ".repeat(2000)}") == "ERR too_long\n"
    expect statistics("ACME") == "last=10 high=10 low=10 volume=1"
    wait(24h)
    expect send("tape", "PRINT 2 ACME 99 1 in\nSYNC\n") == "SAVED 1\n"
  })
}

// ## Gaps that are filled

test "when two tapes fill a gap at once, no query sees a print without what waited for it" {
  with_server(() => {
    expect sync_after(["CORRECT 3 1 12 5", "CANCEL 4 2"]) == ["SAVED 4"]
    connect_to("backup", 7001)
    (_, _, seen) = simulate(
      only: [],
      () => tasks.all(
        () => send("tape", "PRINT 1 ACME 10 1 in\n"),
        () => send("backup", "PRINT 2 ACME 99 100 in\n"),
        () => ask(["GET ACME", "STATUS"]),
      ),
    )
    expect seen[0] is "STAT ACME last=- high=- low=- volume=0"
      | "STAT ACME last=12 high=12 low=12 volume=5"
    expect seen[1] is "STATUS complete=0 missing=2 waiting=2"
      | "STATUS complete=1 missing=1 waiting=1" | "STATUS complete=0 missing=1 waiting=1"
      | "STATUS complete=4 missing=0 waiting=0"
    expect ask(["GET ACME", "STATUS"])
      == ["STAT ACME last=12 high=12 low=12 volume=5", "STATUS complete=4 missing=0 waiting=0"]
  })
}

// ## Flags among the codes

test "a message with a flag among its codes is malformed, and the trade stands" {
  with_matrix(sample_matrix, () => {
    expect sync_after([
      "PRINT 3015 FLAG 10 100 in",
      "CORRECT 3016 3015 11 100 in",
      "CORRECT 3017 3015 11 100 F out",
      "PRINT 3018 FLAG 12 100 in out",
    ]) == ["ERR malformed", "ERR malformed", "ERR malformed", "SAVED 3015"]
    expect statistics("FLAG") == "last=10 high=10 low=10 volume=100"

    // In capitals it's a code, and it can still be a symbol.
    expect sync_after([
      "CORRECT 3016 3015 11 100",
      "PRINT 3017 FLAG 50 5 in IN",
      "PRINT 3018 out 5 10 in",
    ]) == ["SAVED 3018"]
    expect statistics("FLAG") == "last=11 high=11 low=11 volume=100"
    expect statistics("out") == "last=5 high=5 low=5 volume=10"
  })
}
