// Keeps the Tape on disk, and shares it among the connections. A call returns only when what it
// changed or saw is saved.
import error
import server/state_machine
import ./instrument { Statistics }
import ./message { Seq, Symbol }
import ./tape { Entry, Refusal, Tape }

pub type Query = statistics(Symbol) | highest_seq
pub type Finding = statistics(Statistics) | highest_seq(Seq?)

pub shared port Engine = state_machine.Machine<Tape, Entry, Query, (), Refusal, Finding>

// Restores what's in the folder, and then keeps it up to date for as long as `serve` runs.
pub fn run(folder: Path, serve: concurrent fn() fails error.Error) {
  state_machine.run(
    Engine,
    folder,
    Tape.new,
    execute: (state, entry) => state.apply(entry),
    look_up: look_up,
    serve: serve,
  )
}

fn look_up(state: Tape, query: Query) -> Finding {
  match query {
    :statistics(symbol) => :statistics(state.statistics(symbol))
    :highest_seq => :highest_seq(state.highest_seq)
  }
}

pub fn record(entry: Entry) { state_machine.execute(Engine, entry) }

pub fn statistics(symbol: Symbol) -> Statistics {
  :statistics(found) = state_machine.look_up(Engine, :statistics(symbol)) else wrong_finding()
  found
}

pub fn highest_seq() -> Seq? {
  :highest_seq(found) = state_machine.look_up(Engine, :highest_seq) else wrong_finding()
  found
}

fn wrong_finding() -> never { panic("a query's finding has the same case as the query") }
