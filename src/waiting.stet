// The cancels and corrections that came ahead of their prints.
import sorted { SortedMap }
import ./message { Seq }

// Each key is the number that a message refers to, and then its own.
pub type Waiting { keys: SortedMap<(Seq, Seq), ()> = SortedMap.new() }
  claim @keys.is_valid()

pub fn Waiting.new() -> Waiting { Waiting {} }

pub fn Waiting.size(self) -> Size { @keys.size }

pub fn Waiting.add(edit self, target: Seq, seq: Seq) { _ = @keys.put((target, seq), ()) }

// Takes out the messages that wait for `target`, and returns their numbers in rising order.
pub fn Waiting.release(edit self, target: Seq) -> List<Seq> {
  var released = List<Seq>()
  while @first_for(target) is some(seq) {
    _ = @keys.remove((target, seq))
    released.push(seq)
  }

  released
}

fn Waiting.first_for(self, target: Seq) -> Seq? {
  (awaited, seq) = (try @keys.iter().at_least((target, 0)).first()).key
  if awaited == target { seq } else { none }
}
