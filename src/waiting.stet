// The cancels and corrections that came ahead of their prints.
import sorted { SortedMap }
import ./message { Seq }

// Each key is the number that a message refers to, and then its own.
pub type Waiting { keys: SortedMap<(Seq, Seq), ()> = SortedMap.new() }
  claim @keys.is_valid()

// Says that the message `seq` waits for the number `target`.
pub spec fn Waiting.has(self, target: Seq, seq: Seq) -> Bool { @keys.has((target, seq)) }

pub fn Waiting.new() -> Waiting {
  claim every target: Seq {
    every seq: Seq { not result.has(target, seq) }
  }

  Waiting {}
}

pub fn Waiting.size(self) -> Size { @keys.size }

pub fn Waiting.add(edit self, target: Seq, seq: Seq) {
  claim every awaited: Seq {
    every number: Seq {
      @has(awaited, number)
        == ((old self).has(awaited, number) or (awaited == target and number == seq))
    }
  }

  _ = @keys.put((target, seq), ())
}

// Takes out the messages that wait for `target`, and returns their numbers in rising order.
pub fn Waiting.release(edit self, target: Seq) -> List<Seq> {
  claim every seq: Seq { result.has(seq) == (old self).has(target, seq) }
  claim every j in 0..result.size {
    every i in 0..j { result[i] < result[j] }
  }

  claim every awaited: Seq {
    every seq: Seq {
      @has(awaited, seq) == (awaited != target and (old self).has(awaited, seq))
    }
  }

  var released = List<Seq>()
  while @first_for(target) is some(seq) {
    invariant @keys.is_valid()
    invariant every awaited: Seq {
      every number: Seq {
        (old self).has(awaited, number)
          == (@has(awaited, number) or (awaited == target and released.has(number)))
      }
    }

    invariant every earlier in released {
      every number: Seq {
        if @has(target, number) { earlier < number }
      }
    }

    invariant every j in 0..released.size {
      every i in 0..j { released[i] < released[j] }
    }

    _ = @keys.remove((target, seq))
    released.push(seq)
  }

  released
}

fn Waiting.first_for(self, target: Seq) -> Seq? {
  claim if result is some(first) { @has(target, first) }
  claim every seq: Seq {
    if @has(target, seq) { result is some(first) and first <= seq }
  }

  (awaited, seq) = (try @keys.iter().at_least((target, 0)).first()).key
  if awaited == target { seq } else { none }
}
