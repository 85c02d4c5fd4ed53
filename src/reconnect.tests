// These tests script a tape's bytes and timing, against the real main on a simulated network.
import fake_net
import system { FakeDisk, FakeEnv }
import test_peers { Client, Step, send, with_peers }
import ./main

fn disk() -> FakeDisk {
  var fake = FakeDisk.new()
  fake.files["m.csv"] = copy "code,last,high_low,volume\nT,no,no,yes\n".bytes
  fake
}

with fake_net, Fs, Disk, FileInfo, FileControl = disk()

with Env = FakeEnv {
  arguments: ["--tape=127.0.0.1:7001", "--query=127.0.0.1:7002", "--matrix=m.csv", "--data=data"],
}

fn dial(after_ms: Int, port: Int) -> Step { Step { after_ms, action: :dial(port) } }

// Runs the server beside the clients, and returns every line that they received.
fn lines_heard(clients: [Client]) -> List<Text> {
  var lines = List<Text>()
  outcome = with_peers(
    10s,
    [],
    clients,
    (event, received) => {
      while test_peers.read_line(edit received) is some(line) {
        lines.push("{event.peer}: {line.utf8_lossy()}")
      }

      []
    },
    () => main.main(),
  )
  expect outcome.unfinished_steps.is_empty()
  lines
}

test "a tape that's cut off in the middle of a line sends again, and nothing is counted twice" {
  start = "PRINT 1 ACME 10 1 in\nPRINT 2 ACME 12 10 out\nPRINT 3 ACME 8 100 in\n"
  tape = Client {
    name: "tape",
    steps: [
      dial(1000, 7001),
      send(10, "SYNC\n"),
      // But for its missing end, the last line would be a good print, and would set last.
      send(10, "{start}PRINT 4 ACME 99 1000 in"),
      Step { after_ms: 500, action: each(test_peers.Action.close, test_peers.Action.reset) },
      dial(2000, 7001),
      send(10, "SYNC\n"),
      send(100, "{start}PRINT 4 ACME 99 1000 in T\nCAN"),
      send(500, "CEL 5 3\nSYNC\n"),
    ],
  }

  analyst = Client {
    name: "analyst",
    steps: [dial(2500, 7002), send(10, "GET ACME\n"), send(4000, "GET ACME\n")],
  }

  expect lines_heard([tape, analyst]) == [
    "tape: SAVED -",
    "analyst: STAT ACME last=8 high=12 low=8 volume=111",
    "tape: SAVED 3",
    "tape: SAVED 5",
    "analyst: STAT ACME last=10 high=12 low=10 volume=1011",
  ]
}
