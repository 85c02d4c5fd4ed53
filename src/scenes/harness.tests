// What the scenes in this folder share. A scene runs the real main on a simulated network, disk and
// clock.
import server/scenarios { connect_to, kill, power_loss, send_sigterm, write_bytes }
import ../main

with scenarios

// ## Starting and stopping

pub const command_line = "--tape=127.0.0.1:7001 --query=127.0.0.1:8090 --matrix=m.csv --data=data"

pub fn arguments() -> List<Text> { command_line.words().map(word => "{word}") }

pub const matrix_csv = """
  code,last,high_low,volume
  @,yes,yes,yes
  F,yes,yes,yes
  P,no,yes,yes
  T,no,no,yes
  9,yes,yes,no
  """

pub const sample_matrix: Str = embed "../../matrix.csv"

// Starts the server, with a connection named "tape" that has sent SYNC, and so hears of refusals.
pub fn with_server(scenario: fn()) { with_matrix(matrix_csv, scenario) }

// Like `with_server`, with another matrix in m.csv.
pub fn with_matrix(matrix: [u8], scenario: fn()) {
  run_scene(matrix, autostart: true, scenario: () => {
    expect send_tape("SYNC\n") == "SAVED -\n"
    scenario()
  })
}

// Puts the matrix in m.csv, and leaves it to the scenario to start the server. Don't `simulate` in
// such a scene, where the simulator may hold a task up for longer than `send` waits.
pub fn without_server(matrix: [u8], scenario: fn()) {
  run_scene(matrix, autostart: false, scenario: scenario)
}

fn run_scene(matrix: [u8], autostart: Bool, scenario: fn()) {
  settings = command_line.words().list()
  scenarios.run(main.main, autostart, settings, [("m.csv", matrix)], scene: scenario)
}

pub type Stop = shutdown | kill | power_loss

pub fn stop(how: Stop) {
  match how {
    :shutdown => send_sigterm()
    :kill => kill()
    :power_loss => power_loss()
  }
}

// ## Talking to the server

// Sends text on the named connection, which stays open, and returns what arrives within a second.
// A name that `connect_to` hasn't been given goes to the query port.
pub fn send(connection: Str, text: Str) -> Text {
  write_bytes(connection, text, 1s).bytes().utf8_lossy()
}

// Sends the text on a new connection to the tape port, which is named "tape".
pub fn send_tape(text: Str) -> Text {
  connect_to("tape", 7001)
  send("tape", text)
}

// Sends the lines and then SYNC on a new connection, and returns the replies.
pub fn sync_after(lines: [Str]) -> List<Text> { lines_of(send_tape("{lines.join("\n")}\nSYNC\n")) }

pub fn saved_number(reply: Str) -> Int {
  reply.trim_prefix("SAVED ").trim().to_int() else panic("no reply to SYNC")
}

// Sends the text on a new connection to the query port, which is named "analyst".
pub fn send_analyst(text: Str) -> Text {
  connect_to("analyst", 8090)
  send("analyst", text)
}

// Sends the queries on a new connection, and returns the replies.
pub fn ask(queries: [Str]) -> List<Text> { lines_of(send_analyst("{queries.join("\n")}\n")) }

// Asks for an instrument's statistics on a new connection.
pub fn statistics(symbol: Str) -> Text {
  send_analyst("GET {symbol}\n").trim_prefix("STAT {symbol} ").trim_end()
}

// Sends the lines, of which none may be refused, and returns the instrument's statistics.
pub fn statistics_on_sending(lines: [Str], symbol: Str) -> Text {
  expect sync_after(lines) is [reply] and reply.starts_with("SAVED ")
  statistics(symbol)
}

fn lines_of(text: Str) -> List<Text> { text.lines().map(line => "{line}") }

// ## Lines to send

// A line that has to be skipped holds this, which would change the answers if it were counted.
pub const stray_print = "PRINT 5000 A 99 1 in"

// A short day, for the scenes in which something fails.
pub const morning = "PRINT 1 ACME 10 1 in\nPRINT 2 ACME 12 10 out\nPRINT 3 ACME 8 100 in\nSYNC\n"
pub const noon = "CORRECT 4 1 11 2\nCANCEL 5 3\nPRINT 6 ACME 7 1000 in P\nSYNC\n"

// ACME's statistics once that day has been applied up to a sequence number.
pub table statistics_after(seq: Int) -> Str {
  3    => "last=8 high=12 low=8 volume=111"
  4    => "last=8 high=12 low=8 volume=112"
  5    => "last=11 high=12 low=11 volume=12"
  6    => "last=11 high=12 low=7 volume=1012"
  else => "nothing that the tape reported"
}
