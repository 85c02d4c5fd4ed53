// How the State is saved whole, and rebuilt from that.
part of state

pub data Row { content: RowContent }
pub type RowContent = entry(Entry) | span(Span)

// Before there were gaps to save, a row was just an Entry.
pub Row is Bytes {
  is_saved = true
  version = 2
  fn upgrade(take old: Entry) -> Row { Row { content: :entry(old) } }
}

// A snapshot is just the journal and `unused_or_refused`, from which everything else is rebuilt.
// They only grow at their ends, so they can be written a little at a time while the tape goes on.
pub State is state_machine.InRows {
  Row = Row

  // The tape and the analysts would wait for all that this saved, so every row is left to
  // `next_row`, between whose calls the library goes on with them.
  fn each_row(self, _save: fn(take Row)) {}

  fn begin_rows(edit self) {
    @snapshot_position = 0
    @snapshot_entries = @tape.journal.size
    @snapshot_spans = @unused_or_refused.size
  }

  fn next_row(edit self) -> Row? {
    at = @snapshot_position
    if at >= @snapshot_entries + @snapshot_spans { return none }
    @snapshot_position += 1
    if at < @snapshot_entries { return Row { content: :entry(@tape.journal.value_at(at)) } }
    Row { content: :span(@unused_or_refused[at - @snapshot_entries]) }
  }

  fn restore(edit self, row: Row) {
    // No saved message is passed over, which would give other figures.
    claim if row.content is :entry(entry) {
      @tape.journal.get(entry.message.seq)?.message == entry.message
    }

    match row.content {
      :entry(entry) => _ = @receive(entry) catch _ { refused_on_restore() }
      :span(span) => @account_for(span)
    }
  }
}

// An older build could save a cancel with a lower number than its print. Starting without that
// would change the figures, so such a folder doesn't open.
pub fn refused_on_restore() -> never {
  panic("the data folder has a message that the rules refuse")
}
