// Remembers whether the latest attempt to save the tape has failed. That can't be in the engine's
// state, which only changes by what's saved.

pub shared port Saving = Attempts { begin, note_failure, note_success, has_failed }

// Attempts are numbered as they begin, since those of several tapes may end in another order.
pub type Attempts {
  begun: Int = 0,
  latest_failed: Int? = none,  // It's none once a later attempt has succeeded.
}

pub fn Attempts.new() -> Attempts { Attempts {} }

pub fn Attempts.begin(edit self) -> Int {
  @begun += 1
  @begun
}

pub fn Attempts.note_failure(edit self, attempt: Int) {
  @latest_failed = max(attempt, @latest_failed else attempt)
}

pub fn Attempts.note_success(edit self, attempt: Int) {
  if @latest_failed is some(failed) and failed < attempt { @latest_failed = none }
}

pub fn Attempts.has_failed(self) -> Bool { @latest_failed is not none }
