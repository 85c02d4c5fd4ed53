// What's restored after a stop, a kill or a power failure, even if the disk was failing then.
import server/scenarios { power_loss, start }
import ./harness {
  Stop, ask, morning, noon, saved_number, send, send_tape, statistics, statistics_after, stop,
  sync_after, with_server,
}

with scenarios

test "every kind of restart restores the statistics, and what cancels and resends need" {
  with_server(() => {
    expect send_tape(morning + noon) == "SAVED 3\nSAVED 6\n"
    stop(each(Stop.all))
    start([])
    expect statistics("ACME") == statistics_after(6)
    expect send_tape(morning + noon) == "SAVED 6\nSAVED 6\n"
    expect send("tape", "CANCEL 7 3\nCANCEL 8 1\n") == "ERR already_cancelled 7\n"
    expect statistics("ACME") == "last=- high=12 low=7 volume=1010"
  })
}

test "UNUSED alone makes a tape known, and is saved by the time that SYNC is answered" {
  with_server(() => {
    expect send_tape("UNUSED 0 99\nHALT 100 ACME\nSYNC\n") == "ERR unknown_command\nSAVED -\n"
    stop(each(Stop.all))
    start([])
    expect send("ann", "STATUS\n") == "STATUS complete=99 missing=0 waiting=0\n"
  })
}

// This runs many times, with a crash, a power loss or a disk fault at each write and sync. The
// restart inside it writes a snapshot.
test "whatever fails, what was confirmed or shown is kept, and the tape can go on from SYNC" {
  with_server(() => {
    expect send_tape(morning) == "SAVED 3\n"
    (reply, shown) = simulate(() => {
      heard = (send_tape(noon), statistics("ACME"))
      start([])
      heard
    })

    power_loss()
    start([])
    saved = saved_number(send_tape("SYNC\n"))
    expect statistics("ACME") == statistics_after(saved)
    if reply == "SAVED 6\n" or shown == statistics_after(6) { expect saved == 6 }

    expect send_tape("{noon.lines()[saved - 3..].join("\n")}\n") == "SAVED 6\n"
    expect statistics("ACME") == statistics_after(6)
  })
}

// The lines are one batch, so all of them are kept or none is.
test "whatever fails, the gaps and the waiting messages that were confirmed or shown are kept" {
  with_server(() => {
    expect sync_after(["PRINT 1 ACME 10 1 in", "UNUSED 3 3"]) == ["SAVED 1"]
    before: List<Text> = ["STATUS complete=1 missing=1 waiting=0", "GAP 2 2", "END"]
    after: List<Text> = ["STATUS complete=3 missing=2 waiting=1", "GAP 4 4", "GAP 6 6", "END"]
    (reply, shown) = simulate(() => {
      heard = (sync_after(["CANCEL 2 2", "CANCEL 5 4", "UNUSED 7 9"]), ask(["STATUS"]))
      start([])
      heard
    })

    power_loss()
    start([])
    found = ask(["STATUS", "GAPS"])
    expect found == before or found == after
    if reply.has("SAVED 5") or shown == after[..1] { expect found == after }
  })
}
