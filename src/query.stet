// What can be asked of the State, and how it's answered.
import ./gaps { GapPage, counts_the_missing }
import ./instrument { Statistics, are_official }
import ./market { Page }
import ./message { Seq, Symbol }
import ./state { State }

const max_page_rows = 1000  // The tape waits while a page is made.

pub type Query = statistics(Symbol) | page(start: Symbol?) | highest_seq | status | gaps(start: Seq)

pub type Finding =
  | statistics(Symbol, Statistics)
  | page(Page)
  | highest_seq(Seq?)
  | status(Status)
  | gaps(GapPage)

pub data Status { complete: Seq, missing: Int, waiting: Size }

pub fn look_up(state: State, query: Query) -> Finding {
  // The claim has README.md's 1,000 rows, and not `max_page_rows`, so that a slip in that constant
  // fails the proof.
  spec market = state.tape.market
  claim match query {
    :statistics(symbol) => {
      result is :statistics(named, found)
        and named == symbol
        and are_official(found, market.standing(symbol))
    }
    :page(start) => result is :page(found) and market.is_page(found, start, 1000)
    :highest_seq => result == :highest_seq(state.tape.highest_seq)
    :status => {
      result is :status(found)
        and (every number in 1..=found.complete { state.gaps.is_accounted_for(number) })
        and not state.gaps.is_accounted_for(found.complete + 1)
        and found.missing == state.gaps.missing_up_to(Int.max_value())
        and found.waiting == state.tape.waiting.size()
    }
    :gaps(start) => result is :gaps(found) and state.gaps.is_page(found, start, 1000)
  }

  match query {
    :statistics(symbol) => :statistics(symbol, state.tape.market.statistics(symbol))
    :page(start) => :page(state.tape.market.page(start, max_page_rows))
    :highest_seq => :highest_seq(state.tape.highest_seq)
    :status => {
      proof counts_the_missing(state.gaps)
      waiting = state.tape.waiting.size()
      :status(Status { complete: state.gaps.complete(), missing: state.gaps.missing, waiting })
    }
    :gaps(start) => :gaps(state.gaps.page(start, max_page_rows))
  }
}
