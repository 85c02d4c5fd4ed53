// What SIGTERM does, and what its exit code says about an upgrade.
import tasks
import server/scenarios {
  checkpoint, send_sigterm, set_disk_fault, start, start_build, start_command, wait,
}
import ./harness {
  command_line, matrix_csv, morning, noon, saved_number, send, send_tape, statistics,
  statistics_after, sync_after, with_server, without_server,
}

with scenarios

test "a shutdown doesn't wait for an idle tape or analyst" {
  with_server(() => {
    expect send("tape", "PRINT 1 ACME 10 100 in\n") == ""
    expect send("ann", "GET\n") == "ERR malformed\n"
    since = checkpoint()
    send_sigterm()
    expect since.exit_codes() == [0]
    expect checkpoint().at - since.at < 1000
  })
}

fn exit_code_at_sigterm() -> Int {
  since = checkpoint()
  send_sigterm()
  [code] = since.exit_codes() else panic("it didn't exit once")
  code
}

test "SIGTERM on a full disk gives exit code 1, and with room the same build can stop cleanly" {
  with_server(() => {
    expect sync_after(["PRINT 1 A 10 100 in", "PRINT 2 A 11 100 in"]) == ["SAVED 2"]
    set_disk_fault(:full)
    expect exit_code_at_sigterm() == 1

    set_disk_fault(:ok)
    start([])
    expect statistics("A") == "last=11 high=11 low=10 volume=200"
    expect exit_code_at_sigterm() == 0
    start_build(1, [])
    expect statistics("A") == "last=11 high=11 low=10 volume=200"
  })
}

// A slow disk stands in for a large day. `send_sigterm` would only wait for 30 s.
test "stopping takes as long as the last snapshot needs" {
  without_server(matrix_csv, () => {
    server = start_command(command_line)
    wait(1s)
    expect send_tape(morning) == "SAVED 3\n"
    set_disk_fault(:slow(2m))
    server.signal(:term)
    expect server.wait_for_exit(1h) == 0

    set_disk_fault(:ok)
    start_build(1, [])
    expect statistics("ACME") == statistics_after(3)
  })
}

// engine.stet's `skip_library_snapshot` rests on what this checks. On this slow disk a stop takes
// 8 s with one snapshot, and 15 s with two.
test "a stop writes the day only once" {
  with_server(() => {
    expect send_tape(morning) == "SAVED 3\n"
    set_disk_fault(:slow(1s))
    since = checkpoint()
    send_sigterm()
    expect since.exit_codes() == [0]
    expect checkpoint().at - since.at < 12_000
  })
}

// This runs many times, with a fault at each write and sync, while a tape is still sending.
test "whatever fails, another build can open the folder after SIGTERM and exit code 0" {
  with_server(() => {
    expect send_tape(morning) == "SAVED 3\n"
    since = checkpoint()
    (reply, _) = simulate(() => tasks.all(() => send("tape", noon), () => send_sigterm()))
    codes = since.exit_codes()
    expect codes.all(code => code is 0 | 1)

    start_build(if codes == [0] { 1 } else { 0 }, [])
    saved = saved_number(send_tape("SYNC\n"))
    expect statistics("ACME") == statistics_after(saved)
    if reply == "SAVED 6\n" { expect saved == 6 }
  })
}
