// The rules for opening round 1.
part of state

// Round 1 fixes the terms and the buyers.
inline fn start_fixes_terms_and_buyers(before: State, after: State) -> Bool {
  terms_are_fixed = after.auctions.all_changes(
    before.auctions,
    (id, was, _) => was is none or not after.books.has(id),
  )
  buyers_are_fixed =
    after.entries.all_changes(before.entries, ((id, _), _, _) => not after.books.has(id))
  terms_are_fixed and buyers_are_fixed
}

// Round 1 opens as the terms say.
inline fn start_is_as_announced(before: State, after: State, tx: Tx) -> Bool {
  all_new_books(before, after, (id, book) => {
    after.auctions.get(id) is some(auction)
      and book_rules.opens_as_announced(book, auction.terms, tx.now)
  })
}

// Round 1 seats just the admitted buyers, with their limits.
inline fn start_seats_the_admitted(before: State, after: State) -> Bool {
  all_new_books(before, after, (id, book) => {
    not book.positions.is_empty()
      and book_rules.has_one_seat_each(book)
      and seats_only_admitted(before, id, book)
      and seats_all_admitted(before, id, book)
  })
}

fn seats_only_admitted(state: State, id: Str, book: Book) -> Bool {
  book.positions.all(position => {
    admission_of(state, id, position.buyer_id) is some(:admitted(limit))
      and position.limit == min(limit else book.supply, book.supply)
  })
}

fn seats_all_admitted(state: State, id: Str, book: Book) -> Bool {
  claim result == every buyer_id: Text {
    admission_of(state, id, buyer_id) is not some(:admitted(_))
      or book.positions.any(position => position.buyer_id == buyer_id)
  }

  state.entries.all().under(id).keys().all(((_, buyer_id)) => {
    admission_of(state, id, buyer_id) is not some(:admitted(_))
      or book.positions.any(position => position.buyer_id == buyer_id)
  })
}
