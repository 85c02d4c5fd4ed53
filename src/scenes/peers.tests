// Runs the real main beside scripted peers, for a test that needs exact timing, a reset or a tape
// that ends only its own side.
import system { FakeDisk, FakeEnv }
import test_peers { Client, Step, send }
import ../main
import ./harness

pub fn dial(after_ms: Int, port: Int) -> Step { Step { after_ms, action: :dial(port) } }

// A tape that connects, sends the text and ends its side.
pub fn played_at(ms: Int, name: Str, text: Str) -> Client {
  Client { name, steps: [dial(ms, 7001), send(10, text), Step { after_ms: 10, action: :shutdown }] }
}

pub fn asking_at(ms: Int, name: Str, query: Str) -> Client {
  Client { name, steps: [dial(ms, 8090), send(10, query)] }
}

pub data Heard { peer: Text, line: Text, at_ms: Int }

// Runs the server beside the clients, and returns every line that they received.
pub fn heard_by(clients: [Client]) -> List<Heard> {
  var heard = List<Heard>(), disk = FakeDisk.new()
  disk.files["m.csv"] = copy harness.matrix_csv.bytes
  with Fs, Disk, FileInfo, FileControl = take disk,
      Env = FakeEnv { arguments: harness.arguments() } {
    outcome = test_peers.with_peers(
      10s,
      [],
      clients,
      (event, received) => {
        while test_peers.read_line(edit received) is some(line) {
          heard.push(Heard { peer: event.peer, line: line.utf8_lossy(), at_ms: event.at_ms })
        }

        []
      },
      () => main.main(),
    )
    expect outcome.unfinished_steps.is_empty()
  }

  heard
}

// Like `heard_by`, with each line as "peer: line".
pub fn lines_heard(clients: [Client]) -> List<Text> {
  heard_by(clients).map(heard => "{heard.peer}: {heard.line}")
}
