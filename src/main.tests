// These tests run the real main on a simulated network, disk and clock.
import server/scenarios { checkpoint, close, connect_to, send_sigterm, wait, write_bytes }
import ./scenes/harness { saved_number, send, send_tape, statistics, with_server }

with scenarios

test "replies to a burst come in order, and whatever wasn't counted is logged" {
  with_server(() => {
    since = checkpoint()
    burst =
      "PRINT 1 ACME 10 1 in ?\r\nCANCEL 2 9\n\nPRINT 3 oops\nSYNC\nPRINT 4 ACME 9 5 in\nSYNC\n"
    expect send("tape", burst) == "ERR no_such_print 2\nERR malformed\nSAVED 1\nSAVED 4\n"
    expect send("ann", "\nGET ACME\r\n") == "STAT ACME last=9 high=9 low=9 volume=5\n"
    expect since.was_logged(`code "?" of message 1 isn't in the matrix`)
    expect since.was_logged("refused message 2 from the tape: no_such_print")
    expect since.was_logged("PRINT 3 oops")
  })
}

test "the log says where a tape was cut off, unless it closed at the end of a line" {
  with_server(() => {
    ending: Text = each("", "PRINT 8 ACME 11 1 in", "x".repeat(2000), "x".repeat(2000) + "\n")
    since = checkpoint()
    _ = send("tape", "PRINT 7 ACME 10 1 in\n{ending}")
    close("tape")
    expect statistics("ACME") == "last=10 high=10 low=10 volume=1"
    is_mid_line = ending != "" and not ending.ends_with("\n")
    expect since.was_logged("nothing after its message 7 was counted") == is_mid_line
  })
}

test "a tape that stops reading is cut off once its replies back up, and can go on from SYNC" {
  with_server(() => {
    since = checkpoint()

    // It has sent SYNC, and each print is followed by many lines that are answered.
    lines = List.filled_by(100, seq => "PRINT {seq} ACME 10 1 in\n{"PRINT\n".repeat(150)}")
    _ = write_bytes("tape", lines.join(""), 0s)
    wait(5m)

    connect_to("again", 7001)
    saved = saved_number(send("again", "SYNC\n"))
    expect saved < 99
    expect since.was_logged("nothing after its message {saved} was counted")
    expect statistics("ACME") == "last=10 high=10 low=10 volume={saved + 1}"

    rest = List.filled_by(99 - saved, i => "PRINT {saved + 1 + i} ACME 10 1 in\n")
    expect send("again", "{rest.join("")}SYNC\n") == "SAVED 99\n"
    expect statistics("ACME") == "last=10 high=10 low=10 volume=100"
  })
}

test "a tape may be quiet for a day, even in the middle of a line" {
  with_server(() => {
    expect send("tape", "PRINT 1 ACME 10 1 in\nPRINT 2 AC") == ""
    wait(24h)
    expect send("tape", "ME 11 1 in\nSYNC\n") == "SAVED 2\n"
  })
}

test "when two tapes send the same messages at once, each counts once" {
  with_server(() => {
    connect_to("backup", 7001)
    lines = "PRINT 1 ACME 10 1 in\nSYNC\nPRINT 2 ACME 11 10 in\nCANCEL 3 1\nSYNC\n"
    (first, second, seen) = simulate(
      only: [],
      () => tasks.all(
        () => send("tape", lines),
        () => send("backup", lines),
        () => statistics("ACME"),
      ),
    )
    for reply in [first, second] {
      expect ["SAVED 1\nSAVED 3\n", "SAVED 3\nSAVED 3\n"].has(reply)
    }

    expect statistics("ACME") == "last=11 high=11 low=11 volume=10"
    expect seen is "last=- high=- low=- volume=0" | "last=10 high=10 low=10 volume=1"
      | "last=11 high=11 low=11 volume=10"
  })
}

// ## A tape that may not be reading

test "a tape hears nothing until its first SYNC, and from then on is answered at once" {
  with_server(() => {
    expect send_tape("PRINT 20001 ACME 10 1 in\n") == ""
    expect send_tape("CANCEL 20002 20002\nPRINT x\n") == ""
    expect send("tape", "SYNC\n") == "ERR no_such_print 20002\nERR malformed\nSAVED 20001\n"
    expect send("tape", "CANCEL 20003 20003\n") == "ERR no_such_print 20003\n"
  })
}

test "before its first SYNC, a tape's first thousand refusals are kept, and the rest are counted" {
  with_server(() => {
    kept = "ERR malformed\n".repeat(1000)
    (opening, count, expected) = each(
      ("", 1003, "{kept}ERR more 3\nSAVED -\n"),
      ("", 1001, "{kept}ERR more 1\nSAVED -\n"),
      ("", 1000, "{kept}SAVED -\n"),
      ("SYNC\n", 1003, "SAVED -\n{"ERR malformed\n".repeat(1003)}SAVED -\n"),
    )
    since = checkpoint()
    expect send_tape("{opening}{"PRINT x\n".repeat(count)}SYNC\n") == expected
    expect since.log_lines().count(line => line.contains("PRINT x")) == count
    expect send("tape", "SYNC\n") == "SAVED -\n"
  })
}

test "a shutdown sends the refusals that were held back, even in the middle of a line" {
  with_server(() => {
    (unfinished, refusal) = each(("", ""), ("PRINT 2 AC", ""), ("x".repeat(2000), "ERR too_long\n"))
    expect send_tape("CANCEL 1 1\n{unfinished}") == ""
    send_sigterm()
    expect send("tape", "") == "ERR no_such_print 1\n{refusal}"
  })
}

test "a tape that's refused many times before SYNC isn't cut off, though it never reads" {
  with_server(() => {
    lines = List.filled_by(100, seq => "PRINT {seq} ACME 10 1 in\n{"PRINT\n".repeat(150)}")
    expect send_tape(lines.join("")) == ""
    expect statistics("ACME") == "last=10 high=10 low=10 volume=100"
  })
}
