fn span(first: Seq, last: Seq) -> Span { Span { first, last } }

fn gaps_after(spans: [Span]) -> Gaps {
  var gaps = Gaps.new()
  for accounted in spans { gaps.account_for(accounted) }

  gaps
}

test "0 is never missing, and makes no other number so" {
  gaps = gaps_after([span(0, 0)])
  expect gaps.complete() == 0 and gaps.missing == 0
  expect gaps_after([span(3, 3)]).page(0, 9).runs == [span(1, 2)]
}

test "one span can shorten two runs, and fill all those between" {
  gaps = gaps_after([span(4, 4), span(6, 6), span(8, 8), span(12, 12), span(3, 9)])
  expect gaps.page(0, 9) == GapPage { runs: [span(1, 2), span(10, 11)], next: none }
  expect gaps.missing == 4
}

test "a gap can be as wide as the numbers go" {
  top = Int.max_value()
  var gaps = gaps_after([span(top, top)])
  expect gaps.page(0, 9).runs == [span(1, top - 1)] and gaps.missing == top - 1
  expect gaps.page(top - 1, 9).runs == [span(top - 1, top - 1)]
  expect gaps.page(top, 9).runs.is_empty()

  gaps.account_for(span(0, top))
  expect gaps.complete() == top and gaps.missing == 0
}

type Low = Int where 0 <= it <= 24
type Width = Int where 0 <= it <= 6

test "the gaps agree with a plain set of numbers" (drawn: List<(Low, Width)>, start: Low) {
  var gaps = Gaps.new(), seen = Set.of([0])
  for (first, width) in drawn {
    numbers = List.filled_by(width + 1, i => first + i)
    expect gaps.covers(span(first, first + width)) == numbers.all(number => seen.has(number))
    gaps.account_for(span(first, first + width))
    seen.extend(numbers)

    unseen = List.filled_by(32, i => Int(i)).filter(number => not seen.has(number))
    missing = unseen.filter(number => seen.any(other => number < other))
    expect gaps.missing == missing.size and gaps.complete() == unseen[0] - 1

    listed = missing.filter(number => number >= start)
    firsts = listed.filter(number => not listed.has(number - 1))
    lasts = listed.filter(number => not listed.has(number + 1))
    runs = List.filled_by(firsts.size, i => span(firsts[i], lasts[i]))
    expect gaps.page(start, 32) == GapPage { runs, next: none }
    expect gaps.page(start, 2) == GapPage { runs: runs.first_items(2), next: firsts.get(2) }
  }
}
