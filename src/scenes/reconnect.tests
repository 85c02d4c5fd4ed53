// A tape that's cut off and goes on, and messages that are sent again.
import tasks
import test_peers { Client, Step }
import server/scenarios { checkpoint, close, connect_to, wait, write_bytes }
import ./harness {
  sample_matrix, saved_number, send, statistics, sync_after, with_matrix, with_server,
}
import ./peers { dial, lines_heard }

with scenarios

test "a tape that's cut off in the middle of a line sends again, and nothing is counted twice" {
  start = "PRINT 1 ACME 10 1 in\nPRINT 2 ACME 12 10 out\nPRINT 3 ACME 8 100 in\n"
  tape = Client {
    name: "tape",
    steps: [
      dial(1000, 7001),
      test_peers.send(10, "SYNC\n"),
      // But for its missing end, the last line would be a good print, and would set last.
      test_peers.send(10, "{start}PRINT 4 ACME 99 1000 in"),
      Step { after_ms: 500, action: each(test_peers.Action.close, test_peers.Action.reset) },
      dial(2000, 7001),
      test_peers.send(10, "SYNC\n"),
      test_peers.send(100, "{start}PRINT 4 ACME 99 1000 in T\nCAN"),
      test_peers.send(500, "CEL 5 3\nSYNC\n"),
    ],
  }

  analyst = Client {
    name: "analyst",
    steps: [
      dial(2500, 8090),
      test_peers.send(10, "GET ACME\n"),
      test_peers.send(4000, "GET ACME\n"),
    ],
  }

  expect lines_heard([tape, analyst]) == [
    "tape: SAVED -",
    "analyst: STAT ACME last=8 high=12 low=8 volume=111",
    "tape: SAVED 3",
    "tape: SAVED 5",
    "analyst: STAT ACME last=10 high=12 low=10 volume=1011",
  ]
}

test "the log says where a tape was cut off, unless it closed at the end of a line" {
  with_server(() => {
    ending: Text = each("", "PRINT 8 ACME 11 1 in", "x".repeat(2000), "x".repeat(2000) + "\n")
    since = checkpoint()
    _ = send("tape", "PRINT 7 ACME 10 1 in\n{ending}")
    close("tape")
    expect statistics("ACME") == "last=10 high=10 low=10 volume=1"
    is_mid_line = ending != "" and not ending.ends_with("\n")
    expect since.was_logged("nothing after its message 7 was counted") == is_mid_line
  })
}

test "a tape that stops reading is cut off once its replies back up, and can go on from SYNC" {
  with_server(() => {
    since = checkpoint()

    // It has sent SYNC, and each print is followed by many lines that are answered.
    lines = List.filled_by(100, seq => "PRINT {seq} ACME 10 1 in\n{"PRINT\n".repeat(150)}")
    _ = write_bytes("tape", lines.join(""), 0s)
    wait(5m)

    connect_to("again", 7001)
    saved = saved_number(send("again", "SYNC\n"))
    expect saved < 99
    expect since.was_logged("nothing after its message {saved} was counted")
    expect statistics("ACME") == "last=10 high=10 low=10 volume={saved + 1}"

    rest = List.filled_by(99 - saved, i => "PRINT {saved + 1 + i} ACME 10 1 in\n")
    expect send("again", "{rest.join("")}SYNC\n") == "SAVED 99\n"
    expect statistics("ACME") == "last=10 high=10 low=10 volume=100"
  })
}

test "when two tapes send the same messages at once, each counts once" {
  with_server(() => {
    connect_to("backup", 7001)
    lines = "PRINT 1 ACME 10 1 in\nSYNC\nPRINT 2 ACME 11 10 in\nCANCEL 3 1\nSYNC\n"
    (first, second, seen) = simulate(
      only: [],
      () => tasks.all(
        () => send("tape", lines),
        () => send("backup", lines),
        () => statistics("ACME"),
      ),
    )
    for reply in [first, second] {
      expect ["SAVED 1\nSAVED 3\n", "SAVED 3\nSAVED 3\n"].has(reply)
    }

    expect statistics("ACME") == "last=11 high=11 low=11 volume=10"
    expect seen is "last=- high=- low=- volume=0" | "last=10 high=10 low=10 volume=1"
      | "last=11 high=11 low=11 volume=10"
  })
}

test "a message is a repeat however its numbers are spelled, but not with its codes reordered" {
  with_matrix(sample_matrix, () => {
    expect sync_after(["PRINT 3027 TWO 10.5 100 in @ F", "PRINT 03027 TWO 010.50 0100 in @ F"])
      == ["SAVED 3027"]
    expect sync_after(["PRINT 3027 TWO 10.5 100 in F @"])
      == ["ERR number_in_use 3027", "SAVED 3027"]
    expect statistics("TWO") == "last=10.5 high=10.5 low=10.5 volume=100"
  })
}
