// What waits for the disk, and what doesn't.
import server/scenarios { connect_to, set_disk_fault, wait, write_bytes }
import ./harness { morning, noon, send, send_tape, statistics_after, with_server }

with scenarios

test "neither an analyst nor another tape hears of a print until the disk has it" {
  with_server(() => {
    expect send_tape(morning) == "SAVED 3\n"
    connect_to("backup", 7001)
    set_disk_fault(:slow(10s))
    expect send_tape(noon) == ""
    expect send("ann", "GET ACME\n") == "" and send("backup", "SYNC\n") == ""

    set_disk_fault(:ok)
    wait(1m)
    expect send("ann", "") == "STAT ACME {statistics_after(6)}\n"
    expect send("backup", "") == "SAVED 6\n"
  })
}

test "prints that come together share one wait for the disk, whatever lies between them" {
  with_server(() => {
    set_disk_fault(:slow(10s))
    (width, between, reply) = each((0, "\n", ""), (0, "PRINT\n", "ERR malformed\n"), (1024, "", ""))
    prints = List.filled_by(3, seq => "PRINT {seq} ACME 10 1 in".pad_end(width) + "\n{between}")
    expect write_bytes("tape", "{prints.join("")}SYNC\n", 15s).bytes().utf8_lossy()
      == "{reply.repeat(3)}SAVED 2\n"
  })
}

test "a tape that has sent SYNC isn't kept from a reply while later messages wait for the disk" {
  with_server(() => {
    expect send_tape(morning) == "SAVED 3\n"
    set_disk_fault(:slow(10s))
    (line, reply) =
      each(("SYNC", "SAVED 4\n"), ("CANCEL 5 5\nSYNC", "ERR no_such_print 5\nSAVED 4\n"))
    lines = "PRINT 4 ACME 9 1 in\n{line}\nPRINT 6 ACME 9 1 in\nSYNC\n"
    expect write_bytes("tape", lines, 15s).bytes().utf8_lossy() == reply
    expect write_bytes("tape", "", 15s).bytes() == "SAVED 6\n"
  })
}

test "an analyst isn't kept from a reply while a later query waits for the disk" {
  with_server(() => {
    set_disk_fault(:slow(10s))
    expect send_tape(morning) == ""
    expect send("ann", "GET\nGET ACME\n") == "ERR malformed\n"
    expect write_bytes("ann", "", 15s).bytes() == "STAT ACME {statistics_after(3)}\n"
  })
}
