// Checks the whole server against the plain model, on tapes that are drawn at random.
import io
import server/scenarios { connect_to, set_disk_fault, start, write_bytes }
import ../model { Model, Step }
import ./harness { Stop, send, send_tape, stop, stray_print, with_server }

with scenarios

// ## Runs of the server

// A run of the server, from a start to a stop. Each burst is sent in one write.
type Burst = List<Step> where it.size <= 12
type Bursts = List<Burst> where it.size <= 3
data Run { bursts: Bursts, stop: Stop }
type Runs = List<Run> where 1 <= it.size <= 4

fn expect_answers_of(model: Model) {
  expect send_tape("SYNC\n") == model.reply_to_sync()
  connect_to("analyst", 8090)
  expect send("analyst", "GET A\nGET B\nLIST\n")
    == model.reply_to_get("A") + model.reply_to_get("B") + model.reply_to_list()
  expect send("analyst", "STATUS\nGAPS\nGAPS 13\n")
    == model.reply_to_status() + model.reply_to_gaps(0) + model.reply_to_gaps(13)
}

// The server only reads the matrix as it starts, so an edit brings a restart of its own.
fn restart_with_matrix_of(model: Model, how: Stop) {
  stop(how)
  io.save("m.csv", model.matrix_csv())
  start([])
  expect_answers_of(model)
}

fn play(edit model: Model, burst: Burst, how: Stop) {
  var lines = "SYNC\n", replies = model.reply_to_sync()
  for step in burst {
    (line, reply) = model.take_step(step)
    lines.add(line)
    replies.add(reply)
    if step is :edit_matrix {
      expect send_tape(replace(edit lines, "SYNC\n"))
        == replace(edit replies, model.reply_to_sync())
      restart_with_matrix_of(model, how)
    }
  }

  expect send_tape(lines) == replies
  expect_answers_of(model)
}

test "the server agrees with a plain model, through restarts and edits to the matrix" (runs: Runs) {
  set_time_limit(120s)
  with_server(() => {
    var model = Model.new()
    restart_with_matrix_of(model, :shutdown)
    for run in runs {
      for burst in run.bursts { play(edit model, burst, run.stop) }

      restart_with_matrix_of(model, run.stop)
    }
  })
}

// ## Lines of every kind

// A line of any kind but SYNC, and how it's laid out.
type Excess = Int where 1 <= it <= 4096
type LineKind = step(Step) | blank | malformed | unknown | too_long(Excess)
data DrawnLine { kind: LineKind, is_longest: Bool, has_crlf: Bool }
type DrawnLines = List<DrawnLine> where it.size <= 12

// Returns the text of the lines, and the replies that they should get.
fn write_out(edit model: Model, drawn: DrawnLines) -> (Text, Text) {
  var lines = "", replies = ""
  for line in drawn {
    if line.kind is :unknown | :too_long(_) and lines.is_blank() {
      lines.add("PRINT\n")  // A tape has to begin with a command.
      replies.add("ERR malformed\n")
    }

    (text, reply) = match line.kind {
      :step(step) if step is not :edit_matrix => model.take_step(step)
      :malformed => ("PRINT", "ERR malformed\n")
      :unknown => ("HALT\r{stray_print}", "ERR unknown_command\n")
      :too_long(excess) => {
        (stray_print.pad_end(1024 + excess - stray_print.size) + stray_print, "ERR too_long\n")
      }
      else => ("", "")
    }

    lines.add(text.trim_end().pad_end(if line.is_longest { 1024 } else { 0 }))
    lines.add(if line.has_crlf { "\r\n" } else { "\n" })
    replies.add(reply)
  }

  (lines, replies)
}

test "any burst waits for the disk once, and its replies come in order" (drawn: DrawnLines) {
  with_server(() => {
    var model = Model.new()
    (lines, replies) = write_out(edit model, drawn)
    set_disk_fault(:slow(10s), optional: true)
    expect write_bytes("tape", "{lines}SYNC\n", 15s).bytes().utf8_lossy()
      == replies + model.reply_to_sync()
  })
}

// Where a tape pauses, as positions in its bytes. They wrap around at the end.
type Pauses = List<u16> where it.size <= 4

test "wherever a tape pauses, it hears nothing before SYNC, and every good line counts" (
  drawn: DrawnLines,
  pauses: Pauses,
) {
  with_server(() => {
    var model = Model.new(), sent = 0
    restart_with_matrix_of(model, :shutdown)
    (lines, replies) = write_out(edit model, drawn)
    connect_to("deaf", 7001)
    for end in pauses.map(at => Int(at) % (lines.size + 1)).sorted() + [lines.size] {
      expect send("deaf", lines[sent..end]) == ""
      sent = end
    }

    expect_answers_of(model)
    expect send("deaf", "SYNC\n") == replies + model.reply_to_sync()
  })
}
