// The exit codes of a server that can't start. matrix_file.tests has those for a bad matrix.
import io
import server/scenarios { run_command, send_sigterm }
import ./harness { command_line, sync_after, with_server }

with scenarios

test "a second server can't take the first one's folder or its port, and the first goes on" {
  with_server(() => {
    expect sync_after(["PRINT 3029 /ES -0 10 out"]) == ["SAVED 3029"]
    with_free_query_port = command_line.replace("8090", "8091")
    expect run_command(with_free_query_port.replace("7001", "7002")).exit_code == 3
    expect run_command(with_free_query_port.replace("=data", "=other")).exit_code == 1
    expect sync_after([]) == ["SAVED 3029"]
  })
}

test "the server doesn't start on a damaged snapshot" {
  with_server(() => {
    expect sync_after(["PRINT 1 ACME 10 100 in"]) == ["SAVED 1"]
    send_sigterm()
    for name in io.list_names("data") {
      io.save("data/{name}", io.read("data/{name}").replace("ACME", "ACNE"))
    }

    expect run_command(command_line).exit_code == 4
  })
}
