// last-sale --tape HOST:PORT --query HOST:PORT --matrix FILE --data DIR
//
// Keeps each instrument's last price, high, low and volume as a tape reports them.
import cli
import io
import net
import system
import tasks
import server/config
import server/listener
import server/state_machine
import ./closing
import ./engine { Engine }
import ./matrix { Matrix }
import ./query_port
import ./saving { Attempts, Saving }
import ./tape_port

data Options is cli.Cli {
  tape: net.Address,   // where the tape connects
  query: net.Address,  // where analysts connect
  matrix: cli.File,    // the eligibility matrix, as CSV
  data: cli.File,      // the folder that holds what the tape has reported
}

// The exit code is 2 for a bad option or matrix, 3 if the data is in use, 4 if it's damaged, and 1
// for any other failure, such as a stop that can't leave the data ready for another build.
fn main() {
  system.private_file_modes()  // so that this machine's other users can't read what it saves
  options = cli.read<Options>("last-sale")
  eligibility = load_matrix(options.matrix)
  with Engine = state_machine.new(), Saving = Attempts.new() {
    engine.run(options.data.path(), () => {
      _ = tasks.all(
        () => listen("tape", options.tape, tape_port.options, connection => {
          tape_port.handle_connection(edit connection, eligibility)
        }),
        () => listen("queries", options.query, query_port.options, query_port.handle_connection),
      )
    })
  }
}

fn load_matrix(file: cli.File) -> Matrix {
  matrix.parse(io.read_text(file.path())) catch e {
    fail config.exit_error(2, "can't use the matrix {file}: {e}")
  }
}

// Serves one of the two ports until SIGTERM. If it can't be opened, the program ends.
fn listen(
  name: LogLine,
  address: net.Address,
  options: listener.Options,
  handle: concurrent fn(edit listener.Connection) fails listener.EndReason,
) {
  has_listened = listener.serve(
    address.host,
    address.port,
    options,
    port => Console.line("{name} on {address.line_with_port(port)}"),
    handle,
    closing.send_goodbye,
  )
  if not has_listened { tasks.quit(1) }
}
