// Keeps the State on disk, and shares it among the connections. A call returns only when what it
// changed or saw is saved.
import error
import server/config
import server/state_machine
import ./message { Seq }
import ./query { Finding, Query, look_up }
import ./saving { Saving }
import ./state { Batch, Outcome, State, execute }

pub data NoRefusal {}  // A batch as a whole is never refused.

pub shared port Engine = state_machine.Machine<State, Batch, Query, Outcome, NoRefusal, Finding>

// Restores what's in the folder, and then keeps it up to date for as long as `serve` runs. It only
// succeeds if it has left the folder ready for another build.
pub fn run(folder: Path, serve: concurrent fn() fails error.Error) {
  state_machine.run(Engine, folder, State.new, execute: execute, look_up: look_up, serve: () => {
    serve()
    save_last_snapshot()
    skip_library_snapshot()
  }) catch error.Error { source: :app, code: "snapshot_skipped", .. } {}
}

// The library would take this snapshot too, but only logs that it failed or ran out of time.
fn save_last_snapshot() {
  if state_machine.snapshot_now(Engine) { return }
  fail config.exit_error(
    1,
    "couldn't save a last snapshot, so another build may refuse the data folder. Mend the cause, start this build again, and stop it with SIGTERM",
  )
}

// Ends the library's `serve` with a failure that `run` catches, so that the library doesn't write
// the whole day a second time. That it takes no snapshot after a failure is only observed, and not
// documented. If that changes, stops get slower, and a test in scenes/stopping.tests fails. Setting
// `last_snapshot_timeout` to 0s won't do, since that also lets any build replay a crash's log.
fn skip_library_snapshot() -> never { fail error.new(503, code: "snapshot_skipped") }

// Applies the batch's entries in order, and accounts for its numbers.
pub fn record(take batch: Batch) -> Outcome {
  claim if fails { Saving.note_failure called } else { Saving.note_success called }

  attempt = Saving.begin()
  outcome = state_machine.execute(Engine, batch) catch failure {
    error.Error(cause) = failure else panic("a batch is never refused")
    Saving.note_failure(attempt)
    fail cause
  }

  Saving.note_success(attempt)
  outcome
}

pub fn ask(query: Query) -> Finding { state_machine.look_up(Engine, query) }

// SYNC's number.
pub fn highest_seq() -> Seq? {
  claim if succeeds {
    last ask(Query.highest_seq) returned found and found == :highest_seq(result)
  }

  :highest_seq(found) = ask(:highest_seq) else panic("a finding has the same case as its query")
  found
}
