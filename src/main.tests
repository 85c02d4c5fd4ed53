// These tests run the real main on a simulated network, disk and clock.
import server/scenarios { checkpoint, connect_to, send_sigterm, start, write_bytes }

with scenarios

const arguments: List<Text> = [
  "--tape=127.0.0.1:7001",
  "--query=127.0.0.1:8090",
  "--data=data",
]

// Starts the server, with a connection named "tape" to its tape port.
fn with_server(scenario: fn()) {
  scenarios.run(main, settings: arguments.map(argument => argument[..]), () => {
    connect_to("tape", 7001)
    scenario()
  })
}

// Sends text on the named connection, which stays open, and returns what arrives within a second.
fn send(connection: Str, text: Str) -> Text {
  write_bytes(connection, text, 1s).bytes().utf8_lossy()
}

// Asks for an instrument's statistics on a new connection.
fn statistics(symbol: Str) -> Text {
  connect_to("analyst", 8090)
  send("analyst", "GET {symbol}\n").trim_prefix("STAT {symbol} ").trim_end()
}

test "each instrument's statistics follow its prints, and outlast a restart" {
  with_server(() => {
    expect send("tape", "PRINT 1 ACME 10.50 100\nPRINT 2 BOLT 7 5\nPRINT 3 ACME 10.25 20\n") == ""
    expect send("ann", "GET ACME\n") == "STAT ACME last=10.25 high=10.5 low=10.25 volume=120\n"

    start([])
    expect statistics("ACME") == "last=10.25 high=10.5 low=10.25 volume=120"
    expect statistics("BOLT") == "last=7 high=7 low=7 volume=5"
    expect statistics("NONE") == "last=- high=- low=- volume=0"
  })
}

test "the tape goes on after a message that's malformed or refused" {
  with_server(() => {
    expect send("tape", "PRINT 1 ACME ten 100\n") == "ERR malformed\n"
    expect send("tape", "PRINT 1 ACME 10 100\nPRINT 1 ACME 11 100\n") == "ERR number_in_use 1\n"
    expect statistics("ACME") == "last=10 high=10 low=10 volume=100"
  })
}

test "each port takes only its own commands, and closes at anything else" {
  with_server(() => {
    for (connection, text) in [
      ("tape", "GET ACME\nPRINT 1 ACME 10 100\n"),
      ("ann", "PRINT 1 ACME 10 100\nGET ACME\n"),
    ] {
      reply = write_bytes(connection, text, 1s)
      expect reply.bytes() == "ERR unknown_command\n"
      expect reply.is_closed()
    }

    expect statistics("ACME") == "last=- high=- low=- volume=0"
  })
}

test "a shutdown doesn't wait for an idle tape or analyst" {
  with_server(() => {
    expect send("tape", "PRINT 1 ACME 10 100\n") == ""
    expect send("ann", "GET\n") == "ERR malformed\n"
    since = checkpoint()
    send_sigterm()
    expect since.exit_codes() == [0]
    expect checkpoint().at - since.at < 1000
  })
}
