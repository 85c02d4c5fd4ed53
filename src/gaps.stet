// The sequence numbers that are missing, and those that are accounted for.
import sorted { Entry, SortedMap }
import ./message { Seq, Span }

// It keeps whole runs, so a gap costs the same whatever its width, and a tape in order has none.
pub type Gaps {
  runs: SortedMap<Seq, Seq> = SortedMap.new(),  // Each run's first number, by its last.
  highest: Seq = 0,                             // The highest number that's accounted for.
  pub readonly missing: Int = 0,                // How many numbers the runs hold.
}
  claim @runs.is_valid()
  claim every run in @runs.entries() { 1 <= run.value <= run.key < @highest }

  // No two runs overlap or touch.
  claim every low in @runs.entries() {
    every high in @runs.entries() {
      if low.key < high.key { low.key + 1 < high.value }
    }
  }

  claim @missing == count_in_runs(@runs.entries(), @highest)

spec fn is_in_runs(runs: [Entry<Seq, Seq>], number: Int) -> Bool {
  any run in runs { run.value <= number <= run.key }
}

// How many of the numbers from 1 to `top` are in a run.
spec fn count_in_runs(runs: [Entry<Seq, Seq>], top: Int) -> Int {
  if top <= 0 { return 0 }
  count_in_runs(runs, top - 1) + if is_in_runs(runs, top) { 1 } else { 0 }
}

// 0 always is, since it can't be missing.
pub spec fn Gaps.is_accounted_for(self, number: Int) -> Bool {
  number <= @highest and not is_in_runs(@runs.entries(), number)
}

pub spec fn Gaps.is_missing(self, number: Int) -> Bool {
  number >= 1
    and not @is_accounted_for(number)
    and any higher: Seq { number < higher and @is_accounted_for(higher) }
}

// How many of the numbers from 1 to `top` are missing.
pub spec fn Gaps.missing_up_to(self, top: Int) -> Int {
  if top <= 0 { return 0 }
  @missing_up_to(top - 1) + if @is_missing(top) { 1 } else { 0 }
}

pub fn Gaps.new() -> Gaps {
  claim every number: Seq { result.is_accounted_for(number) == (number == 0) }

  Gaps {}
}

// The highest number such that all from 1 to it are accounted for.
pub fn Gaps.complete(self) -> Seq {
  claim every number in 1..=result { @is_accounted_for(number) }
  claim not @is_accounted_for(result + 1)

  if @run_from(0) is some(run) { run.first - 1 } else { @highest }
}

// Says whether accounting for the span would change nothing.
pub fn Gaps.covers(self, span: Span) -> Bool {
  claim if result {
    every number: Seq {
      if span.has(number) { @is_accounted_for(number) }
    }
  }

  span.last <= @highest and @run_in(span) is none
}

pub fn Gaps.account_for(edit self, span: Span) {
  claim every number: Seq {
    @is_accounted_for(number) == ((old self).is_accounted_for(number) or span.has(number))
  }

  while @run_in(span) is some(run) {
    invariant @highest == old @highest
    invariant every number: Seq {
      span.has(number) or @is_accounted_for(number) == (old self).is_accounted_for(number)
    }

    @fill(run, span)
  }

  if span.last > @highest { @go_on_to(span) }
}

// Takes the span's numbers out of one run, and keeps what's on either side of them.
fn Gaps.fill(edit self, run: Span, span: Span) {
  proved require @runs.get(run.last) == run.first
    and run.first <= span.last
    and span.first <= run.last
  claim @highest == old @highest
  claim every number: Seq {
    is_in_runs(@runs.entries(), number)
      == (is_in_runs((old @runs).entries(), number) and not (run.has(number) and span.has(number)))
  }

  spec before = @runs.entries()
  _ = @runs.remove(run.last)
  if run.first < span.first { _ = @runs.put(span.first - 1, run.first) }
  if span.last < run.last { _ = @runs.put(run.last, span.last + 1) }
  @missing -= min(run.last, span.last) - max(run.first, span.first) + 1
  proof count_differs(
    @runs.entries(),
    before,
    max(run.first, span.first),
    min(run.last, span.last),
    @highest,
  )
}

// Raises the highest number to the span's last. Any numbers that are passed over become a run.
fn Gaps.go_on_to(edit self, span: Span) {
  proved require span.last > @highest
  claim every number: Seq {
    @is_accounted_for(number)
      == ((old self).is_accounted_for(number) or (number > old @highest and span.has(number)))
  }

  spec before = @runs.entries()
  if span.first - 1 > @highest {
    _ = @runs.put(span.first - 1, @highest + 1)
    @missing += span.first - 1 - @highest
  }

  proof count_differs(before, @runs.entries(), @highest + 1, span.first - 1, span.last)
  @highest = span.last
}

// The lowest run that has a number in the span.
fn Gaps.run_in(self, span: Span) -> Span? {
  run = try @run_from(span.first)
  if run.first <= span.last { run } else { none }
}

// The lowest run that doesn't end before `start`.
fn Gaps.run_from(self, start: Seq) -> Span? {
  claim if result is some(run) { start <= run.last and @runs.get(run.last) == run.first }
  claim every entry in @runs.entries() {
    entry.key < start or (result is some(run) and run.last <= entry.key)
  }

  entry = try @runs.iter().at_least(start).first()
  Span { first: entry.value, last: entry.key }
}

// Part of the list of runs. If there are more, `next` is the number that they start at.
pub data GapPage { runs: List<Span>, next: Seq? }

// Says that the page has every missing number from `start` up to its `next`, and no other, in whole
// runs and in order.
pub spec fn Gaps.is_page(self, page: GapPage, start: Seq, max_rows: Size) -> Bool {
  (every number: Seq {
    (any run in page.runs { run.has(number) })
      == (@is_missing(number) and start <= number and if page.next is some(next) { number < next })
  })
    and (every run in page.runs { not @is_missing(run.last + 1) })
    and (every j in 0..page.runs.size {
      every i in 0..j { page.runs[i].last < page.runs[j].first }
    })
    and page.runs.size <= max_rows
    and if page.next is some(next) {
      @is_missing(next) and start <= next and page.runs.size == max_rows
    }
}

// Lists the runs in order, from `start` on. One that begins below it is cut to begin there.
pub fn Gaps.page(self, start: Seq, max_rows: Size) -> GapPage {
  claim @is_page(result, start, max_rows)

  var runs = List<Span>(), at: Seq = start
  while @run_from(at) is some(run) {
    invariant start <= at and runs.size <= max_rows
    invariant at == start or not is_in_runs(@runs.entries(), at)

    // What's listed so far is every missing number from `start` up to `at`.
    invariant every number: Seq {
      (any listed in runs { listed.has(number) })
        == (is_in_runs(@runs.entries(), number) and start <= number < at)
    }

    first = max(run.first, start)
    if runs.size == max_rows { return GapPage { runs, next: first } }
    runs.push(Span { first, last: run.last })
    at = run.last + 1
  }

  GapPage { runs, next: none }
}

// ## Lemmas

// `missing` counts every missing number, and no other.
pub proof fn counts_the_missing(gaps: Gaps) {
  claim gaps.missing == gaps.missing_up_to(Int.max_value())
}

// If `more` has just the numbers from `first` to `last` that `fewer` hasn't, so has its count.
proof fn count_differs(
  fewer: [Entry<Seq, Seq>],
  more: [Entry<Seq, Seq>],
  first: Int,
  last: Int,
  top: Int,
) {
  require first >= 1 and top >= 0
  require every number in 1..=top {
    if first <= number <= last {
      is_in_runs(more, number) and not is_in_runs(fewer, number)
    } else {
      is_in_runs(more, number) == is_in_runs(fewer, number)
    }
  }

  claim count_in_runs(more, top) == count_in_runs(fewer, top) + max(min(last, top) - first + 1, 0)

  if top > 0 { count_differs(fewer, more, first, last, top - 1) }
}
