// When a tape is sent its replies, and in what order.
import test_peers { Client, Step }
import server/scenarios { checkpoint, send_sigterm }
import ./harness { send, send_tape, statistics, with_server }
import ./peers { dial, heard_by, lines_heard }

with scenarios

test "replies to a burst come in order, and whatever wasn't counted is logged" {
  with_server(() => {
    since = checkpoint()
    burst =
      "PRINT 1 ACME 10 1 in ?\r\nCANCEL 2 9\n\nPRINT 3 oops\nSYNC\nPRINT 4 ACME 9 5 in\nSYNC\n"
    expect send("tape", burst) == "ERR no_such_print 2\nERR malformed\nSAVED 1\nSAVED 4\n"
    expect send("ann", "\nGET ACME\r\n") == "STAT ACME last=9 high=9 low=9 volume=5\n"
    expect since.was_logged(`code "?" of message 1 isn't in the matrix`)
    expect since.was_logged("refused message 2 from the tape: no_such_print")
    expect since.was_logged("PRINT 3 oops")
  })
}

// ## Before the first SYNC, and after it

test "a tape hears nothing until its first SYNC, and from then on is answered at once" {
  with_server(() => {
    expect send_tape("PRINT 20001 ACME 10 1 in\n") == ""
    expect send_tape("CANCEL 20002 20002\nPRINT x\n") == ""
    expect send("tape", "SYNC\n") == "ERR no_such_print 20002\nERR malformed\nSAVED 20001\n"
    expect send("tape", "CANCEL 20003 20003\n") == "ERR no_such_print 20003\n"
  })
}

test "before its first SYNC, a tape's first thousand refusals are kept, and the rest are counted" {
  with_server(() => {
    kept = "ERR malformed\n".repeat(1000)
    (opening, count, expected) = each(
      ("", 1003, "{kept}ERR more 3\nSAVED -\n"),
      ("", 1001, "{kept}ERR more 1\nSAVED -\n"),
      ("", 1000, "{kept}SAVED -\n"),
      ("SYNC\n", 1003, "SAVED -\n{"ERR malformed\n".repeat(1003)}SAVED -\n"),
    )
    since = checkpoint()
    expect send_tape("{opening}{"PRINT x\n".repeat(count)}SYNC\n") == expected
    expect since.log_lines().count(line => line.contains("PRINT x")) == count
    expect send("tape", "SYNC\n") == "SAVED -\n"
  })
}

test "a tape that's refused many times before SYNC isn't cut off, though it never reads" {
  with_server(() => {
    lines = List.filled_by(100, seq => "PRINT {seq} ACME 10 1 in\n{"PRINT\n".repeat(150)}")
    expect send_tape(lines.join("")) == ""
    expect statistics("ACME") == "last=10 high=10 low=10 volume=100"
  })
}

// Returns how long after its first line a tape hears of a refusal, if it does. The tape goes on to
// send a print every 10 ms for a second, each of which ends with half of the next.
fn delay_of_refusal(opening: Str) -> Int? {
  var steps: List<Step> = [dial(1000, 7001), test_peers.send(0, "{opening}CANCEL 1 1\nPRINT")]
  for seq in 2..102 {
    steps.push(test_peers.send(10, " {seq} ACME 10 1 in\nPRINT"))
  }

  heard = heard_by([Client { name: "tape", steps }])
  refusals = heard.filter(reply => reply.line == "ERR no_such_print 1")
  expect refusals.size <= 1
  (try refusals.first()).at_ms - 1000
}

test "a tape that hasn't sent SYNC isn't answered, even when it pauses" {
  expect delay_of_refusal("") is none
}

test "a tape that has sent SYNC is answered at once" {
  expect delay_of_refusal("SYNC\n") is some(delay) and delay < 50
}

// ## When the connection ends

test "a shutdown sends the refusals that were held back, even in the middle of a line" {
  with_server(() => {
    (unfinished, refusal) = each(("", ""), ("PRINT 2 AC", ""), ("x".repeat(2000), "ERR too_long\n"))
    expect send_tape("CANCEL 1 1\n{unfinished}") == ""
    send_sigterm()
    expect send("tape", "") == "ERR no_such_print 1\n{refusal}"
  })
}

test "replies that were held back are sent when the tape ends its side, after any kind of line" {
  (ending, refusals): (Text, List<Text>) = each(
    ("", []),
    ("PRINT 2 AC", ["tape: ERR unfinished"]),
    ("HELLO\n", ["tape: ERR unknown_command"]),
    ("x".repeat(2000), ["tape: ERR too_long"]),
  )
  steps: List<Step> = [
    dial(1000, 7001),
    test_peers.send(10, "CANCEL 1 1\nPRINT\n{ending}"),
    Step { after_ms: 10, action: :shutdown },
  ]
  expect lines_heard([Client { name: "tape", steps }])
    == ["tape: ERR no_such_print 1", "tape: ERR malformed"] + refusals
}
