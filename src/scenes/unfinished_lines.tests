// A tape that pauses, or ends its side, in the middle of a line.
import test_peers { Client, Step }
import server/scenarios { wait }
import ./harness { send, with_server }
import ./peers { asking_at, dial, lines_heard, played_at }

with scenarios

test "a tape may be quiet for a day, even in the middle of a line" {
  with_server(() => {
    expect send("tape", "PRINT 1 ACME 10 1 in\nPRINT 2 AC") == ""
    wait(24h)
    expect send("tape", "ME 11 1 in\nSYNC\n") == "SAVED 2\n"
  })
}

test "a tape that ends its side in the middle of a line is told, and that line isn't applied" {
  file = "PRINT 3019 FILE 10 100 in\nPRINT 3020 FILE 99 100 in\nCANCEL x\nCANCEL 3021 3020"
  expect lines_heard([
    played_at(1000, "file", file),
    asking_at(1500, "ann", "GET FILE\n"),
    played_at(2000, "cancel", "CANCEL 3021 3020\n"),
    asking_at(2500, "bo", "GET FILE\n"),
    played_at(3000, "sync", "SYNC"),
    played_at(3500, "print", "SYNC\nPRINT 3022 FILE 1 1 in"),
    played_at(4000, "spaces", "SYNC\n  "),
    played_at(4500, "letters", "SYNC\n{"x".repeat(2000)}"),
    asking_at(5000, "cy", "GET FILE\n"),
  ])
    == [
      "file: ERR malformed",
      "file: ERR unfinished",
      "ann: STAT FILE last=99 high=99 low=10 volume=200",
      "bo: STAT FILE last=10 high=10 low=10 volume=100",
      "sync: ERR unfinished",
      "print: SAVED 3021",
      "print: ERR unfinished",
      "spaces: SAVED 3021",
      "letters: SAVED 3021",
      "letters: ERR too_long",
      "cy: STAT FILE last=10 high=10 low=10 volume=100",
    ]
}

test "wherever a tape stops, each line that it began is answered once, unless it's blank" {
  // Every one of these lines has a reply, so one that's dropped in silence shows.
  lines: List<(Text, Text)> = [
    (" CANCEL 1 1\r\n", "ERR no_such_print 1"),
    ("SYNC\n", "SAVED -"),
    ("\u{a0}é\n", "ERR unknown_command"),
    ("PRINT\n", "ERR malformed"),
  ]
  whole = each(0..lines.size)
  start = lines[whole].0.bytes[..each(0..lines[whole].0.size)]
  steps: List<Step> = [
    dial(1000, 7001),
    test_peers.send(10, lines[..whole].map(line => line.0).join("")),
    Step { after_ms: each(0, 500), action: :send(start) },
    Step { after_ms: each(0, 500), action: :shutdown },
  ]

  var expected = lines[..whole].map(line => "tape: {line.1}")
  if start != "" and start != " " { expected.push("tape: ERR unfinished") }
  expect lines_heard([Client { name: "tape", steps }]) == expected
}

test "a last line with no ending is unfinished or too long, and never both" {
  (size, refusal) = each((1024, "unfinished"), (1025, "unfinished"), (1026, "too_long"))
  opening = each("", "\n", "UNUSED 1 1\n")
  expect lines_heard([played_at(1000, "tape", "{opening}{"x".repeat(size)}")])
    == ["tape: ERR {refusal}"]
}

test "another protocol's request is closed with no reply, and isn't taken for an unfinished line" {
  request: List<u8> = each(
    copy "PRINT / HTTP/1.1\r\nHost: a".bytes,
    copy "GET / HTTP/1.1\r".bytes,
    [0x16, 3, 1, 2, 0, 1, 0, 1, 0xfc, 3, 3],  // The start of a TLS handshake.
  )
  var steps: List<Step> = [dial(1000, 7001), Step { after_ms: 10, action: :send(request) }]
  if each(true, false) { steps.push(Step { after_ms: 0, action: :shutdown }) }
  expect lines_heard([Client { name: "browser", steps }]).is_empty()
}
