// These tests script a tape's bytes and timing, against the real main on a simulated network.
import fake_net
import system { FakeDisk, FakeEnv }
import test_peers { Client, Step, send, with_peers }
import ./main
import ./scenes/harness

fn disk() -> FakeDisk {
  var fake = FakeDisk.new()
  fake.files["m.csv"] = copy "code,last,high_low,volume\nT,no,no,yes\n".bytes
  fake
}

with fake_net, Fs, Disk, FileInfo, FileControl = disk()

with Env = FakeEnv { arguments: harness.arguments() }

fn dial(after_ms: Int, port: Int) -> Step { Step { after_ms, action: :dial(port) } }

// Runs the server beside the clients, and returns every line that they received.
fn lines_heard(clients: [Client]) -> List<Text> {
  var lines = List<Text>()
  outcome = with_peers(
    10s,
    [],
    clients,
    (event, received) => {
      while test_peers.read_line(edit received) is some(line) {
        lines.push("{event.peer}: {line.utf8_lossy()}")
      }

      []
    },
    () => main.main(),
  )
  expect outcome.unfinished_steps.is_empty()
  lines
}

test "a tape that's cut off in the middle of a line sends again, and nothing is counted twice" {
  start = "PRINT 1 ACME 10 1 in\nPRINT 2 ACME 12 10 out\nPRINT 3 ACME 8 100 in\n"
  tape = Client {
    name: "tape",
    steps: [
      dial(1000, 7001),
      send(10, "SYNC\n"),
      // But for its missing end, the last line would be a good print, and would set last.
      send(10, "{start}PRINT 4 ACME 99 1000 in"),
      Step { after_ms: 500, action: each(test_peers.Action.close, test_peers.Action.reset) },
      dial(2000, 7001),
      send(10, "SYNC\n"),
      send(100, "{start}PRINT 4 ACME 99 1000 in T\nCAN"),
      send(500, "CEL 5 3\nSYNC\n"),
    ],
  }

  analyst = Client {
    name: "analyst",
    steps: [dial(2500, 8090), send(10, "GET ACME\n"), send(4000, "GET ACME\n")],
  }

  expect lines_heard([tape, analyst]) == [
    "tape: SAVED -",
    "analyst: STAT ACME last=8 high=12 low=8 volume=111",
    "tape: SAVED 3",
    "tape: SAVED 5",
    "analyst: STAT ACME last=10 high=12 low=10 volume=1011",
  ]
}

// ## When replies are sent

// Returns how long after its first line a tape hears of a refusal, if it does. The tape goes on to
// send a print every 10 ms for a second, each of which ends with half of the next.
fn delay_of_refusal(opening: Str) -> Int? {
  var steps: List<Step> = [dial(1000, 7001), send(0, "{opening}CANCEL 1 1\nPRINT")]
  for seq in 2..102 { steps.push(send(10, " {seq} ACME 10 1 in\nPRINT")) }

  var heard_at = List<Int>()
  _ = with_peers(
    10s,
    [],
    [Client { name: "tape", steps }],
    (event, received) => {
      while test_peers.read_line(edit received) is some(line) {
        if line == "ERR no_such_print 1" { heard_at.push(event.at_ms) }
      }

      []
    },
    () => main.main(),
  )
  expect heard_at.size <= 1
  (try heard_at.first()) - 1000
}

test "a tape that hasn't sent SYNC isn't answered, even when it pauses" {
  expect delay_of_refusal("") is none
}

test "a tape that has sent SYNC is answered at once" {
  expect delay_of_refusal("SYNC\n") is some(delay) and delay < 50
}

test "replies that were held back are sent when the tape ends its side, after any kind of line" {
  (ending, refusals): (Text, List<Text>) = each(
    ("", []),
    ("PRINT 2 AC", ["tape: ERR unfinished"]),
    ("HELLO\n", ["tape: ERR unknown_command"]),
    ("x".repeat(2000), ["tape: ERR too_long"]),
  )
  steps: List<Step> = [
    dial(1000, 7001),
    send(10, "CANCEL 1 1\nPRINT\n{ending}"),
    Step { after_ms: 10, action: :shutdown },
  ]
  expect lines_heard([Client { name: "tape", steps }])
    == ["tape: ERR no_such_print 1", "tape: ERR malformed"] + refusals
}

// ## A last line with no ending

// A tape that connects, sends the text and ends its side.
fn played_at(ms: Int, name: Str, text: Str) -> Client {
  Client { name, steps: [dial(ms, 7001), send(10, text), Step { after_ms: 10, action: :shutdown }] }
}

fn asking_at(ms: Int, name: Str, query: Str) -> Client {
  Client { name, steps: [dial(ms, 8090), send(10, query)] }
}

test "a tape that ends its side in the middle of a line is told, and that line isn't applied" {
  file = "PRINT 3019 FILE 10 100 in\nPRINT 3020 FILE 99 100 in\nCANCEL x\nCANCEL 3021 3020"
  expect lines_heard([
    played_at(1000, "file", file),
    asking_at(1500, "ann", "GET FILE\n"),
    played_at(2000, "cancel", "CANCEL 3021 3020\n"),
    asking_at(2500, "bo", "GET FILE\n"),
    played_at(3000, "sync", "SYNC"),
    played_at(3500, "print", "SYNC\nPRINT 3022 FILE 1 1 in"),
    played_at(4000, "spaces", "SYNC\n  "),
    played_at(4500, "letters", "SYNC\n{"x".repeat(2000)}"),
    asking_at(5000, "cy", "GET FILE\n"),
  ])
    == [
      "file: ERR malformed",
      "file: ERR unfinished",
      "ann: STAT FILE last=99 high=99 low=10 volume=200",
      "bo: STAT FILE last=10 high=10 low=10 volume=100",
      "sync: ERR unfinished",
      "print: SAVED 3021",
      "print: ERR unfinished",
      "spaces: SAVED 3021",
      "letters: SAVED 3021",
      "letters: ERR too_long",
      "cy: STAT FILE last=10 high=10 low=10 volume=100",
    ]
}

test "wherever a tape stops, each line that it began is answered once, unless it's blank" {
  // Every one of these lines has a reply, so one that's dropped in silence shows.
  lines: List<(Text, Text)> = [
    (" CANCEL 1 1\r\n", "ERR no_such_print 1"),
    ("SYNC\n", "SAVED -"),
    ("\u{a0}é\n", "ERR unknown_command"),
    ("PRINT\n", "ERR malformed"),
  ]
  whole = each(0..lines.size)
  start = lines[whole].0.bytes[..each(0..lines[whole].0.size)]
  steps: List<Step> = [
    dial(1000, 7001),
    send(10, lines[..whole].map(line => line.0).join("")),
    Step { after_ms: each(0, 500), action: :send(start) },
    Step { after_ms: each(0, 500), action: :shutdown },
  ]

  var expected = lines[..whole].map(line => "tape: {line.1}")
  if start != "" and start != " " { expected.push("tape: ERR unfinished") }
  expect lines_heard([Client { name: "tape", steps }]) == expected
}

test "a last line with no ending is unfinished or too long, and never both" {
  (size, refusal) = each((1024, "unfinished"), (1025, "unfinished"), (1026, "too_long"))
  opening = each("", "\n", "UNUSED 1 1\n")
  expect lines_heard([played_at(1000, "tape", "{opening}{"x".repeat(size)}")])
    == ["tape: ERR {refusal}"]
}

test "another protocol's request is closed with no reply, and isn't taken for an unfinished line" {
  request: List<u8> = each(
    copy "PRINT / HTTP/1.1\r\nHost: a".bytes,
    copy "GET / HTTP/1.1\r".bytes,
    [0x16, 3, 1, 2, 0, 1, 0, 1, 0xfc, 3, 3],  // The start of a TLS handshake.
  )
  var steps: List<Step> = [dial(1000, 7001), Step { after_ms: 10, action: :send(request) }]
  if each(true, false) { steps.push(Step { after_ms: 0, action: :shutdown }) }
  expect lines_heard([Client { name: "browser", steps }]).is_empty()
}
