// An analyst's connection, and LIST. missing_numbers.tests has GAPS and STATUS.
import server/scenarios { write_bytes }
import ./harness { ask, sample_matrix, send, sync_after, with_matrix, with_server }

with scenarios

test "LIST gives the instruments that have prints, in order, a thousand at a time" {
  with_server(() => {
    expect send("ann", "LIST\nLIST A B\n") == "END\nERR malformed\n"
    prints = List.filled_by(1003, i => "PRINT {i} S{(1002 - i).zero_pad(4)} 5 1 in T\n").join("")
    expect send("tape", "{prints}CANCEL 2000 1002\nCANCEL 2001 0\nSYNC\n") == "SAVED 2001\n"

    rows = List.filled_by(1001, i => "STAT S{(i + 1).zero_pad(4)} last=- high=- low=- volume=1\n")
    expect send("ann", "LIST\n") == "{rows[..1000].join("")}MORE S1001\n"
    expect send("ann", "LIST S1001\n") == "{rows[1000]}END\n"
    expect send("ann", "LIST S0002\n") == "{rows[1..].join("")}END\n"
  })
}

test "an analyst is disconnected after a line that's too long, or an idle hour" {
  with_server(() => {
    expect send("ann", "LIST É\nGET É\n") == "ERR malformed\nERR malformed\n"
    expect not write_bytes("ann", "", 59m).is_closed()
    expect write_bytes("ann", "", 5m).is_closed()

    expect send("bo", "GET A".pad_end(1024) + "\n").starts_with("STAT A ")
    reply = write_bytes("bo", "GET A".pad_end(1025) + "\n", 1s)
    expect reply.bytes() == "ERR too_long\n" and reply.is_closed()
  })
}

test "a first line that asks for a symbol such as /ES isn't taken for HTTP" {
  with_matrix(sample_matrix, () => {
    expect sync_after(["PRINT 3028 /ES -0.25 10 in", "PRINT 3029 /ES -0 10 out"]) == ["SAVED 3029"]
    expect ask(["GET /ES"]) == ["STAT /ES last=-0.25 high=0 low=-0.25 volume=20"]
  })
}
