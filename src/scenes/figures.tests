// How prints and their codes decide an instrument's last, high, low and volume.
import io
import server/scenarios { start }
import ./harness {
  Stop, ask, sample_matrix, send, statistics, statistics_on_sending, stop, sync_after, with_server,
}

with scenarios

test "each instrument's statistics follow its prints, and outlast a restart" {
  with_server(() => {
    expect send(
      "tape",
      "PRINT 1 ACME 10.50 100 in\nPRINT 2 BOLT 7 5 in\nPRINT 3 ACME 10.25 20 in\n",
    ) == ""
    expect send("ann", "GET ACME\n") == "STAT ACME last=10.25 high=10.5 low=10.25 volume=120\n"

    start([])
    expect statistics("ACME") == "last=10.25 high=10.5 low=10.25 volume=120"
    expect statistics("BOLT") == "last=7 high=7 low=7 volume=5"
    expect statistics("NONE") == "last=- high=- low=- volume=0"
  })
}

test "codes decide what a print updates, and one that's out of sequence is never last" {
  with_server(() => {
    for (line, expected) in [
      ("PRINT 1 ACME 12 1 out", "last=- high=12 low=12 volume=1"),
      ("PRINT 2 ACME 10 10 in @", "last=10 high=12 low=10 volume=11"),
      ("PRINT 3 ACME 9 100 out @", "last=10 high=12 low=9 volume=111"),
      ("PRINT 4 ACME 50 1000 in @ T", "last=10 high=12 low=9 volume=1111"),
      ("PRINT 5 ACME 13 7 in P 9", "last=10 high=13 low=9 volume=1111"),
      ("PRINT 6 ACME 11 7 in 9", "last=11 high=13 low=9 volume=1111"),
      ("PRINT 7 ACME 1 7 in @ ?", "last=11 high=13 low=9 volume=1111"),
      ("PRINT 8 ACME 1 10000 out T", "last=11 high=13 low=9 volume=11111"),
    ] {
      expect send("tape", "{line}\n") == ""
      expect statistics("ACME") == expected
    }
  })
}

test "a thinly traded instrument's first stand-in serves as its last" {
  with_server(() => {
    // The matrix comes to say `first` partway through the day, which changes no earlier figure.
    expect sync_after([
      "PRINT 1 ACME 10 100 in",
      "PRINT 2 ACME 11 150 in",
      "PRINT 3 ACME 40 30 in P",
    ]) == ["SAVED 3"]
    io.save("m.csv", sample_matrix)
    start([])
    expect statistics_on_sending(
      ["PRINT 3002 THIN 20 100 in P", "PRINT 3004 THIN 22 100 in 4"],
      "THIN",
    ) == "last=20 high=22 low=20 volume=200"
    expect statistics("ACME") == "last=11 high=40 low=10 volume=280"

    for (lines, expected) in [
      // A regular print comes and goes.
      ("PRINT 3003 THIN 21 100 in", "last=21 high=22 low=20 volume=300"),
      ("CANCEL 3005 3003", "last=20 high=22 low=20 volume=200"),

      // An earlier stand-in comes and goes, and the next is corrected twice.
      ("PRINT 3001 THIN 19 100 in F P", "last=19 high=22 low=19 volume=300"),
      ("CANCEL 3006 3001\nCORRECT 3007 3002 25 50 4", "last=25 high=25 low=22 volume=150"),
      ("CORRECT 3008 3002 25 50 I", "last=22 high=22 low=22 volume=150"),
    ] {
      expect statistics_on_sending([lines], "THIN") == expected
    }

    // Other codes rule two prints out, and a waiting correction makes a stand-in.
    expect statistics_on_sending(
      ["PRINT 3009 ODD 5 10 in P I", "PRINT 3010 ODD 6 10 in P ?"],
      "ODD",
    ) == "last=- high=- low=- volume=10"
    expect statistics_on_sending(["CORRECT 3012 3011 8 100 P", "PRINT 3011 ODD 7 100 in"], "ODD")
      == "last=8 high=8 low=8 volume=110"

    // An edited matrix leaves the earlier stand-ins as they are.
    stop(each(Stop.all))
    io.save("m.csv", sample_matrix.replace("P,first", "P,no"))
    start([])
    expect sync_after(["PRINT 3013 NEW 30 100 in P"]) == ["SAVED 3013"]
    expect ask(["LIST NEW"]) == [
      "STAT NEW last=- high=30 low=30 volume=100",
      "STAT ODD last=8 high=8 low=8 volume=110",
      "STAT THIN last=22 high=22 low=22 volume=150",
      "END",
    ]
    expect statistics_on_sending(["PRINT 3014 NEW 31 100 in 4"], "NEW")
      == "last=31 high=31 low=30 volume=200"
  })
}
