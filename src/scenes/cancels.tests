// Cancels and corrections, and those that wait for their prints.
import tasks
import server/scenarios { checkpoint, connect_to, start }
import ./harness {
  ask, sample_matrix, send, send_tape, statistics, sync_after, with_matrix, with_server,
}

with scenarios

test "a cancel rolls a print back, even after a restart" {
  with_server(() => {
    expect send("tape", "PRINT 1 ACME 10 1 in\nPRINT 2 ACME 9 10 out\n") == ""
    before = statistics("ACME")
    expect send("tape", "PRINT 3 ACME 99 100 in\n") == ""
    expect statistics("ACME") == "last=99 high=99 low=9 volume=111"

    start([])
    expect send_tape("SYNC\nCANCEL 4 3\n") == "SAVED 3\n"
    expect statistics("ACME") == before
    expect send("tape", "CANCEL 5 3\nCANCEL 6 77\n")
      == "ERR already_cancelled 5\nERR no_such_print 6\n"
    expect statistics("ACME") == before
  })
}

test "a cancel of a number that's still to come doesn't cancel that print when it's sent again" {
  with_server(() => {
    lines = "PRINT 1 ACME 10 1 in\nCANCEL 2 3\nPRINT 3 ACME 99 100 in\nSYNC\n"
    expect send("tape", lines) == "ERR no_such_print 2\nSAVED 3\n"
    reply = send_tape(lines)
    expect statistics("ACME") == "last=99 high=99 low=10 volume=101"
    expect reply == "ERR outdated 2\nSAVED 3\n"
  })
}

test "a waiting message that has no effect is logged once, and gets no reply" {
  with_server(() => {
    since = checkpoint()
    lines = "CANCEL 3 1\nCORRECT 4 1 7 7\nCANCEL 5 2\nPRINT 1 ACME 10 1 in\nCANCEL 2 0\nSYNC\n"
    expect send("tape", lines + lines) == "SAVED 5\nSAVED 5\n"
    start([])
    expect since.log_lines().count(line => line.contains("had no effect")) == 2
    expect since.was_logged("message 4 had no effect, after waiting: already_cancelled")
    expect since.was_logged("message 5 had no effect, after waiting: no_such_print")
  })
}

test "when two tapes fill a gap at once, no query sees a print without what waited for it" {
  with_server(() => {
    expect sync_after(["CORRECT 3 1 12 5", "CANCEL 4 2"]) == ["SAVED 4"]
    connect_to("backup", 7001)
    (_, _, seen) = simulate(
      only: [],
      () => tasks.all(
        () => send("tape", "PRINT 1 ACME 10 1 in\n"),
        () => send("backup", "PRINT 2 ACME 99 100 in\n"),
        () => ask(["GET ACME", "STATUS"]),
      ),
    )
    expect seen[0] is "STAT ACME last=- high=- low=- volume=0"
      | "STAT ACME last=12 high=12 low=12 volume=5"
    expect seen[1] is "STATUS complete=0 missing=2 waiting=2"
      | "STATUS complete=1 missing=1 waiting=1" | "STATUS complete=0 missing=1 waiting=1"
      | "STATUS complete=4 missing=0 waiting=0"
    expect ask(["GET ACME", "STATUS"])
      == ["STAT ACME last=12 high=12 low=12 volume=5", "STATUS complete=4 missing=0 waiting=0"]
  })
}

test "a correction with no codes makes its print regular, and a cancel can't name the correction" {
  with_matrix(sample_matrix, () => {
    expect sync_after(["PRINT 3023 LOT 10 100 in", "PRINT 3024 LOT 50 5 in I"]) == ["SAVED 3024"]
    expect statistics("LOT") == "last=10 high=10 low=10 volume=105"
    expect sync_after(["CORRECT 3025 3024 51 5", "CANCEL 3026 3025"])
      == ["ERR no_such_print 3026", "SAVED 3025"]
    expect statistics("LOT") == "last=51 high=51 low=10 volume=105"
  })
}

test "a correction with a wrong, high number outdates later ones, but its print can be cancelled" {
  with_server(() => {
    expect sync_after(["PRINT 1 A 10 100 in", "CORRECT 800000000 1 12 100", "CORRECT 2 1 13 100"])
      == ["ERR outdated 2", "SAVED 800000000"]
    expect statistics("A") == "last=12 high=12 low=12 volume=100"
    expect sync_after(["CANCEL 3 1", "PRINT 4 A 13 100 in"]) == ["SAVED 800000000"]
    expect statistics("A") == "last=13 high=13 low=13 volume=100"
    expect ask(["STATUS"]) == ["STATUS complete=4 missing=799999995 waiting=0"]
  })
}
