// How the rules read the rows. They don't call access.stet, or a slip there would change them too.
part of state

// Nobody both bids in an auction and runs it.
fn is_run_by(state: State, id: Str, tx: Tx) -> Bool {
  tx.role >= Role.auctioneer.rank() and not state.entries.has((id, tx.user_id))
}

fn admission_of(state: State, id: Str, buyer_id: Str) -> Admission? {
  row = state.entries.get((id, buyer_id))
  inside(row)?.admission
}

fn schedule_of(state: State, id: Str, buyer_id: Str) -> Schedule? {
  row = state.schedules.get((id, buyer_id))
  inside(row)
}

// Whether `rule` is true of each book that the change added, with its auction's id.
inline fn all_new_books(before: State, after: State, rule: fn(Str, Book) -> Bool) -> Bool {
  after.books.all_changes(before.books, (id, old_row, new_row) => {
    book = inside(new_row) else return true
    old_row is not none or rule(id, book)
  })
}

// Whether `rule` is true of each book that was there both before and after the change.
inline fn all_book_edits(before: State, after: State, rule: fn(Book, Book) -> Bool) -> Bool {
  after.books.all_changes(before.books, (_, old_row, new_row) => {
    was = inside(old_row) else return true
    book = inside(new_row) else return true
    rule(was, book)
  })
}

// This is private, so that only the rules can use it.
fn inside<T>(row: Private<T>?) -> read T? {
  from row

  stored = try row
  stored.read(private_rows.read_as(stored.owner))
}
