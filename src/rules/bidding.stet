// The rules for how a book changes from round 1 on. book_rules.stet compares the books themselves.
part of state

// The supply and the closed rounds never change.
inline fn closed_rounds_never_change(before: State, after: State) -> Bool {
  after.books.all_changes(before.books, (id, old_row, new_row) => {
    match (inside(old_row), inside(new_row)) {
      (some(earlier), some(book)) => book_rules.keeps_settled(earlier, book)
      (none, some(book)) =>
        book.rounds_closed() == 0 and after.auctions.get(id)?.terms.supply == book.supply
      (_, none) => false
    }
  })
}

// Rounds come in turn, and each keeps its price and its time.
inline fn rounds_come_in_turn(before: State, after: State, tx: Tx) -> Bool {
  all_book_edits(before, after, (was, book) => book_rules.keeps_clock(was, book, tx.now))
}

// A round waits for its buyers, and closes on what they sent.
inline fn rounds_close_on_answers(before: State, after: State, tx: Tx) -> Bool {
  all_book_edits(before, after, (was, book) => book_rules.closes_on_answers(was, book, tx.now))
}

// A round gives each buyer just the tons that they won.
inline fn rounds_give_what_was_won(before: State, after: State) -> Bool {
  all_book_edits(before, after, book_rules.secures_what_is_left)
    and all_book_edits(before, after, book_rules.shares_remainder)
}

// A stop comes between rounds, and changes nothing else.
inline fn stops_change_nothing_else(before: State, after: State) -> Bool {
  all_book_edits(before, after, book_rules.stops_as_it_stands)
}

// Only its auctioneer moves an auction on, and buyers answer for themselves, in time.
inline fn moves_come_from_the_right_person(before: State, after: State, tx: Tx) -> Bool {
  after.books.all_changes(before.books, (id, old_row, new_row) => {
    runs_it = is_run_by(before, id, tx)
    match (inside(old_row), inside(new_row)) {
      (some(earlier), some(book)) => (runs_it or book_rules.has_same_clock(earlier, book))
        and book_rules.has_only_own_standing_prices(earlier, book, tx.user_id)
        and book_rules.has_only_own_answers(earlier, book, tx.user_id, tx.now, buyer_id => {
          schedule_of(after, id, buyer_id)
        })
      (none, some(book)) => runs_it
        and book_rules.has_only_scheduled_answers(book, tx.now, buyer_id => {
          schedule_of(after, id, buyer_id)
        })
      (_, none) => false
    }
  })
}

// Only a buyer says that they'd rather not have the remainder.
inline fn boxes_are_ticked_by_buyer(before: State, after: State, tx: Tx) -> Bool {
  all_new_books(before, after, (_, book) => {
    book.positions.all(position => not position.avoids_remainder)
  })
    and all_book_edits(before, after, (was, book) => {
      book_rules.has_only_own_remainder_choices(was, book, tx.user_id)
    })
}
