// Keeps the Tape on disk, and shares it among the connections. A call returns only when what it
// changed or saw is saved.
import error
import server/state_machine
import ./instrument { Statistics }
import ./message { Symbol }
import ./tape { Entry, Refusal, Tape }

pub shared port Engine = state_machine.Machine<Tape, Entry, Symbol, (), Refusal, Statistics>

// Restores what's in the folder, and then keeps it up to date for as long as `serve` runs.
pub fn run(folder: Path, serve: concurrent fn() fails error.Error) {
  state_machine.run(
    Engine,
    folder,
    Tape.new,
    execute: (state, entry) => state.apply(entry),
    look_up: (state, symbol) => state.statistics(symbol),
    serve: serve,
  )
}

pub fn record(entry: Entry) { state_machine.execute(Engine, entry) }

pub fn statistics(symbol: Symbol) -> Statistics { state_machine.look_up(Engine, symbol) }
