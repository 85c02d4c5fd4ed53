// Opens a data folder that was written before the server kept gaps.
import codec
import io
import net
import server/scenarios { connect_to, start, write_bytes }
import ./main

with scenarios

// That build was stopped with SIGTERM after these lines, of which it refused the fourth:
//   PRINT 1 ACME 10 100 in, PRINT 2 ACME 12 10 out, PRINT 5 ACME 11 1 in T, CANCEL 6 3,
//   PRINT 7 BETA 5 5 in, CORRECT 8 1 9 50, CANCEL 9 7
const snapshot_base64 = """
  CgoKCgoKCgoKCgoKCgoKCgoKCgoKCgoKCgoKCgoKCgoKCgoKCgoKCgoKCgoKCjExNzIwNTI3MTEgIzIgMzcyCgozODcwNzQ5
  NTkyIDAgUoKCIBYsg29HU0v4uwEBAYJQLZvCwb+cg28/KqL7Ss+DSBduTvz6YBsAypo7GGREQUNNRQABgoIgFiyDb0dTS/i7
  AQEBglAtm8LBv5yDbz8qovtKz4NIF25O/PpgGwCMhkf7SkRBQ01FAQKCgiAWLINvR1NL+LsBAACCUC2bwsG/nINvPyqi+0rP
  g0gXbk78+mFBVBsAq5BBAURBQ01FAAWCgiAWLINvR1NL+LsBAQGCUC2bwsG/nINvPyqi+0rPg0gXbk78+mAbAGXNHQVEQkVU
  QQAHgoIgFiyDb0dTS/i7AQEBglAtm8LCEo8Bg0gXbk78+mAbAOmkNRgyCIKCIBYsg29HU0v4uwEBAYJQLZvCwXWaBwkKCjIx
  ODQyMTM0OTYgMSAK
  """

fn send(port: net.Port, text: Str) -> Text {
  connect_to("client", port)
  write_bytes("client", text, 1s).bytes().utf8_lossy()
}

test "an older folder opens with the same figures, and its messages are accounted for" {
  settings = ["--tape=127.0.0.1:7001", "--query=127.0.0.1:8090", "--matrix=m.csv", "--data=data"]
  scenarios.run(main.main, autostart: false, settings: settings, () => {
    snapshot = codec.from_base64(snapshot_base64.replace("\n", "")) else panic("it isn't base64")
    io.save("m.csv", "code,last,high_low,volume\n")
    io.make_folders("data")
    io.save("data/state_machine.0", "\n{"-".repeat(62)}\n")
    io.save("data/state_machine.1", snapshot)
    figures = "STAT ACME last=9 high=12 low=9 volume=61\nEND\n"

    start([])
    expect send(8090, "LIST\nSTATUS\n") == "{figures}STATUS complete=2 missing=3 waiting=0\n"
    expect send(7001, "CANCEL 6 3\nSYNC\n") == "SAVED 9\n"

    start([])
    expect send(8090, "LIST\nSTATUS\n") == "{figures}STATUS complete=2 missing=2 waiting=1\n"
  })
}
