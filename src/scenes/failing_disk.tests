// What the tape and the analysts are told when the disk is full or broken.
import tasks
import server/scenarios { connect_to, set_disk_fault, start, wait, write_bytes }
import ./harness {
  Stop, ask, morning, noon, send, send_tape, statistics, statistics_after, stop, sync_after,
  with_server,
}

with scenarios

// ## ERR down

test "a full disk closes the tape's connection, and analysts see only what's saved" {
  with_server(() => {
    expect send_tape(morning) == "SAVED 3\n"
    set_disk_fault(:full)
    reply = write_bytes("tape", noon, 1m)
    expect reply.bytes() == "ERR down\n" and reply.is_closed()
    expect statistics("ACME") == statistics_after(3)

    set_disk_fault(:ok)
    wait(10s)
    expect send_tape("SYNC\n{noon}") == "SAVED 3\nSAVED 6\n"
    expect statistics("ACME") == statistics_after(6)
  })
}

test "a tape that can't be saved gets the refusals that were held back, and then ERR down" {
  with_server(() => {
    expect send_tape("CANCEL 1 1\n{"PRINT x\n".repeat(1000)}") == ""
    set_disk_fault(:full)
    reply = write_bytes("tape", "PRINT x\nPRINT 2 ACME 10 1 in\n", 1m)
    expect reply.bytes().utf8_lossy()
      == "ERR no_such_print 1\n{"ERR malformed\n".repeat(999)}ERR more 2\nERR down\n"
    expect reply.is_closed()
  })
}

test "an analyst is told that the server is down, and not shown a print that can't be synced" {
  with_server(() => {
    expect send_tape(morning) == "SAVED 3\n"
    set_disk_fault(:error)
    _ = send_tape(noon)
    reply = write_bytes("ann", "GET ACME\n", 5m)
    expect reply.bytes() == "ERR down\n" and reply.is_closed()
  })
}

// ## STATUS's mark

test "STATUS says that saving has failed, until a message is saved again" {
  with_server(() => {
    expect sync_after(["PRINT 1 A 10 100 in"]) == ["SAVED 1"]
    set_disk_fault(:full)
    expect write_bytes("tape", "PRINT 2 A 11 100 in\n", 1m).bytes() == "ERR down\n"
    expect ask(["STATUS"]) == ["STATUS complete=1 missing=0 waiting=0 saving=failed"]

    set_disk_fault(:ok)
    wait(10s)
    expect sync_after([]) == ["SAVED 1"]
    expect ask(["STATUS"]) == ["STATUS complete=1 missing=0 waiting=0 saving=failed"]
    expect sync_after(["PRINT 2 A 11 100 in"]) == ["SAVED 2"]
    expect ask(["STATUS"]) == ["STATUS complete=2 missing=0 waiting=0"]
  })
}

test "when two tapes meet a full disk at once, STATUS has the mark as soon as either is told" {
  with_server(() => {
    connect_to("backup", 7001)
    set_disk_fault(:full)
    seen = simulate(only: [], () => tasks.map(["tape", "backup"], name => {
      expect write_bytes(name, "PRINT 1 A 10 1 in\n", 1m).bytes() == "ERR down\n"
      send("analyst of {name}", "STATUS\n")
    }))

    expect seen.all(line => line == "STATUS complete=0 missing=0 waiting=0 saving=failed\n")
  })
}

// A line that has to be saved, one that doesn't, or something that happens to the server.
type SavingStep = print | repeat | refused_cancel | unused | malformed | sync | restart(Stop)
data SavingTurn { step: SavingStep, is_disk_full: Bool }
type SavingTurns = List<SavingTurn> where it.size <= 8

test "STATUS has the mark just while the latest attempt to save has failed" (turns: SavingTurns) {
  set_time_limit(120s)
  with_server(() => {
    expect sync_after(["PRINT 1 A 10 1 in"]) == ["SAVED 1"]
    var complete = 1, has_failed = false
    for turn in turns {
      next = complete + 1
      line = match turn.step {
        :print => "PRINT {next} A 10 1 in"
        :repeat => "PRINT 1 A 10 1 in"
        :refused_cancel => "CANCEL {next} {next}"
        :unused => "UNUSED {next} {next}"
        :malformed => "PRINT"
        :sync | :restart(_) => ""
      }

      if turn.step is :restart(how) {
        stop(how)
        start([])
        has_failed = false
      }

      if turn.is_disk_full { set_disk_fault(:full, optional: true) }
      connect_to("tape", 7001)
      reply = write_bytes("tape", "{line}\nSYNC\n", 1m).bytes()
      if turn.step is :print | :repeat | :refused_cancel | :unused {
        expect (reply == "ERR down\n") == turn.is_disk_full
        has_failed = turn.is_disk_full
        if not has_failed and turn.step is not :repeat { complete = next }
      }

      mark = if has_failed { " saving=failed" } else { "" }
      expect ask(["STATUS"]) == ["STATUS complete={complete} missing=0 waiting=0{mark}"]
      set_disk_fault(:ok)
      wait(10s)
    }
  })
}
