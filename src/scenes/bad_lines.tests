// Lines that are malformed, unknown or too long, and when one closes a connection.
import server/scenarios { checkpoint, connect_to, wait, write_bytes }
import ./harness {
  sample_matrix, send, send_tape, statistics, stray_print, sync_after, with_matrix, with_server,
}

with scenarios

// ## Malformed lines

test "the tape goes on after a message that's malformed or refused" {
  with_server(() => {
    expect send("tape", "PRINT 1 ACME ten 100 in\n") == "ERR malformed\n"
    expect send("tape", "PRINT 1 ACME 10 100 in\nPRINT 1 ACME 11 100 in\n")
      == "ERR number_in_use 1\n"
    expect statistics("ACME") == "last=10 high=10 low=10 volume=100"
  })
}

test "a message with a flag among its codes is malformed, and the trade stands" {
  with_matrix(sample_matrix, () => {
    expect sync_after([
      "PRINT 3015 FLAG 10 100 in",
      "CORRECT 3016 3015 11 100 in",
      "CORRECT 3017 3015 11 100 F out",
      "PRINT 3018 FLAG 12 100 in out",
    ]) == ["ERR malformed", "ERR malformed", "ERR malformed", "SAVED 3015"]
    expect statistics("FLAG") == "last=10 high=10 low=10 volume=100"

    // In capitals it's a code, and it can still be a symbol.
    expect sync_after([
      "CORRECT 3016 3015 11 100",
      "PRINT 3017 FLAG 50 5 in IN",
      "PRINT 3018 out 5 10 in",
    ]) == ["SAVED 3018"]
    expect statistics("FLAG") == "last=11 high=11 low=11 volume=100"
    expect statistics("out") == "last=5 high=5 low=5 volume=10"
  })
}

// ## A known tape, and a stranger

test "each port takes only its own commands, and closes at anything else" {
  with_server(() => {
    connect_to("tape", 7001)
    for (connection, text) in [
      ("tape", "GET ACME\nPRINT 1 ACME 10 100 in\n"),
      ("ann", "PRINT 1 ACME 10 100 in\nGET ACME\n"),
    ] {
      reply = write_bytes(connection, text, 1s)
      expect reply.bytes() == "ERR unknown_command\n"
      expect reply.is_closed()
    }

    expect statistics("ACME") == "last=- high=- low=- volume=0"
  })
}

test "a known tape goes on after an unknown line or a long one, but a stranger is closed" {
  with_server(() => {
    lines = "PRINT 20010 BETA 10 100 in\nHALT 20011 BETA\nPRINT 20012 BETA 11 100 in\nSYNC\n"
    since = checkpoint()
    expect send_tape(lines) == "ERR unknown_command\nSAVED 20012\n"
    expect statistics("BETA") == "last=11 high=11 low=10 volume=200"
    expect since.was_logged("HALT 20011 BETA")

    long_line = "{" ".repeat(100_000)}PRINT 20013 BETA 99 100 in\n"
    expect send("tape", "{long_line}PRINT 20014 BETA 12 100 in\nSYNC\n")
      == "ERR too_long\nSAVED 20014\n"
    expect statistics("BETA") == "last=12 high=12 low=10 volume=300"
    expect since.log_lines().count(line => line.contains("too long")) == 1

    connect_to("stranger", 7001)
    reply = write_bytes("stranger", "\nPOST / HTTP/1.1\nPRINT 20015 BETA 1 100 in\n", 1s)
    expect reply.bytes() == "ERR unknown_command\n" and reply.is_closed()
    expect statistics("BETA") == "last=12 high=12 low=10 volume=300"
  })
}

test "any line that starts with a command makes a tape known, even a malformed one" {
  with_server(() => {
    opening = each("PRINT", "CANCEL", "CORRECT", "UNUSED", "SYNC 1", "  PRINT".pad_end(1024))
    expect send_tape("{opening}\n") == ""
    expect send("tape", "HALT 1 ACME\n{"x".repeat(1025)}\nPRINT 1 ACME 10 1 in\n") == ""
    expect statistics("ACME") == "last=10 high=10 low=10 volume=1"
    expect send("tape", "SYNC\n") == "ERR malformed\nERR unknown_command\nERR too_long\nSAVED 1\n"
  })
}

test "until a tape is known, an unknown line or a long one closes its connection" {
  with_server(() => {
    (line, goodbye) = each(
      ("HALT 1 ACME", "ERR unknown_command\n"),
      ("PRINTS 1 ACME 10 1 in", "ERR unknown_command\n"),
      ("PRINT 1 ACME 10 1 in".pad_end(1025), "ERR too_long\n"),
    )
    connect_to("stranger", 7001)
    reply = write_bytes("stranger", "{each("", "\n")}{line}\nPRINT 2 ACME 10 1 in\nSYNC\n", 1s)
    expect reply.bytes().utf8_lossy() == goodbye and reply.is_closed()
    expect statistics("ACME") == "last=- high=- low=- volume=0"
  })
}

// ## Lines that are skipped

test "the prints on both sides of a line that's skipped are kept" {
  with_server(() => {
    (line, reply) =
      each(("HELLO\n", "ERR unknown_command\n"), ("{"x".repeat(2000)}\n", "ERR too_long\n"))
    expect send("tape", "PRINT 1 ACME 10 1 in\n{line}PRINT 2 ACME 11 1 in\n") == reply
    expect statistics("ACME") == "last=11 high=11 low=10 volume=2"
  })
}

test "no end of a long line is taken as a message, wherever the line is split" {
  with_server(() => {
    line = "{" ".repeat(each(1005, 1024, 1025, 1026, 4096))}{stray_print}\r\n"
    split = min(each(1024, 1025, 1026, line.size - stray_print.size - 2, line.size - 1), line.size)
    heard = send("tape", line[..split]) + send("tape", "{line[split..]}PRINT 1 A 10 1 in\nSYNC\n")
    expect heard == "ERR too_long\nSAVED 1\n"
  })
}

test "a long line that hasn't ended holds up neither its refusal nor the prints before it" {
  with_server(() => {
    expect send("tape", "PRINT 1 ACME 10 1 in\n{" ".repeat(2000)}") == "ERR too_long\n"
    expect statistics("ACME") == "last=10 high=10 low=10 volume=1"
    wait(24h)
    expect send("tape", "PRINT 2 ACME 99 1 in\nSYNC\n") == "SAVED 1\n"
  })
}
