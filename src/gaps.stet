// The sequence numbers that are missing: those from 1 up that aren't accounted for, and are below
// one that is.
import sorted { SortedMap }
import ./message { Seq, Span }

// It keeps whole runs, so a gap costs the same whatever its width, and a tape in order has none.
pub type Gaps {
  runs: SortedMap<Seq, Seq> = SortedMap.new(),  // Each run's first number, by its last.
  highest: Seq = 0,                             // The highest number that's accounted for.
  pub readonly missing: Int = 0,                // How many numbers the runs hold.
}
  claim @runs.is_valid()

pub fn Gaps.new() -> Gaps { Gaps {} }

// The highest number such that all from 1 to it are accounted for.
pub fn Gaps.complete(self) -> Seq {
  if @run_from(0) is some(run) { run.first - 1 } else { @highest }
}

// Says whether accounting for the span would change nothing.
pub fn Gaps.covers(self, span: Span) -> Bool { span.last <= @highest and @run_in(span) is none }

pub fn Gaps.account_for(edit self, span: Span) {
  while @run_in(span) is some(run) { @fill(run, span) }

  if span.first - 1 > @highest {
    _ = @runs.put(span.first - 1, @highest + 1)
    @missing += span.first - 1 - @highest
  }

  @highest = max(@highest, span.last)
}

// Takes the span's numbers out of one run, and keeps what's on either side of them.
fn Gaps.fill(edit self, run: Span, span: Span) {
  _ = @runs.remove(run.last)
  if run.first < span.first { _ = @runs.put(span.first - 1, run.first) }
  if span.last < run.last { _ = @runs.put(run.last, span.last + 1) }
  @missing -= min(run.last, span.last) - max(run.first, span.first) + 1
}

// The lowest run that has a number in the span.
fn Gaps.run_in(self, span: Span) -> Span? {
  run = try @run_from(span.first)
  if run.first <= span.last { run } else { none }
}

// The lowest run that doesn't end before `start`.
fn Gaps.run_from(self, start: Seq) -> Span? {
  entry = try @runs.iter().at_least(start).first()
  Span { first: entry.value, last: entry.key }
}

// Part of the list of runs. If there are more, `next` is the number that they start at.
pub data GapPage { runs: List<Span>, next: Seq? }

// Lists the runs in order, from `start` on. One that begins below it is cut to begin there.
pub fn Gaps.page(self, start: Seq, max_rows: Size) -> GapPage {
  var runs = List<Span>(), at = start
  while @run_from(at) is some(run) {
    first = max(run.first, start)
    if runs.size == max_rows { return GapPage { runs, next: first } }
    runs.push(Span { first, last: run.last })
    at = run.last + 1
  }

  GapPage { runs, next: none }
}
