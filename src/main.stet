// last-sale --tape HOST:PORT --query HOST:PORT --matrix FILE --data DIR
//
// Keeps each instrument's last price, high, low and volume as a tape reports them.
import cli
import io
import net
import system
import tasks
import server/config
import server/listener
import server/state_machine
import ./closing
import ./engine { Engine }
import ./matrix { Matrix }
import ./query_port
import ./saving { Attempts, Saving }
import ./tape_port

data Options is cli.Cli {
  tape: net.Address,   // where the tape connects
  query: net.Address,  // where analysts connect
  matrix: cli.File,    // the eligibility matrix, as CSV
  data: cli.File,      // the folder that holds what the tape has reported
}

// The exit code is 2 for a bad option or matrix, 3 if the data is in use, 4 if it's damaged, and 1
// for any other failure, such as a stop that can't leave the data ready for another build.
fn main() {
  system.private_file_modes()  // so that this machine's other users can't read what it saves
  options = cli.read<Options>("last-sale")
  eligibility = load_matrix(options.matrix)
  with Engine = state_machine.new(), Saving = Attempts.new() {
    engine.run(options.data.path(), () => {
      _ = tasks.all(
        () => serve_tape(options.tape, eligibility),
        () => serve_analysts(options.query),
      )
    })
  }
}

fn load_matrix(file: cli.File) -> Matrix {
  matrix.parse(io.read_text(file.path())) catch e {
    fail config.exit_error(2, "can't use the matrix {file}: {e}")
  }
}

fn serve_tape(address: net.Address, eligibility: Matrix) {
  has_listened = listener.serve(
    address.host,
    address.port,
    tape_port.options,
    port => Console.line("tape on {address.line_with_port(port)}"),
    connection => tape_port.handle_connection(edit connection, eligibility),
    closing.send_goodbye,
  )
  if not has_listened { tasks.quit(1) }
}

fn serve_analysts(address: net.Address) {
  has_listened = listener.serve(
    address.host,
    address.port,
    query_port.options,
    port => Console.line("queries on {address.line_with_port(port)}"),
    connection => query_port.handle_connection(edit connection),
    closing.send_goodbye,
  )
  if not has_listened { tasks.quit(1) }
}
