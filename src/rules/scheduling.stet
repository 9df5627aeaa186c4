// The rules for schedules. Those for the answers that they give are in bidding.stet.
part of state

// Only its buyer writes a schedule.
inline fn schedules_are_written_by_buyer(before: State, after: State, tx: Tx) -> Bool {
  after.schedules.all_changes(before.schedules, ((id, buyer_id), old_row, new_row) => {
    buyer_id == tx.user_id or match (inside(old_row), inside(new_row)) {
      (some(was), some(schedule)) => schedule == Schedule { ..was, is_on_hold: true }
        and (has_new_terms(before, after, id) or admission_of(after, id, buyer_id) == :declined)
      (none, some(_)) => false
      (_, none) => not after.auctions.has(id)
    }
  })
}

// New terms or a refusal put a schedule on hold, and withdrawing removes it.
inline fn schedules_follow_terms_and_entry(before: State, after: State) -> Bool {
  is_held_for_terms = after.auctions.all_changes(before.auctions, (id, _, _) => {
    not has_new_terms(before, after, id) or are_all_on_hold(after, id)
  })

  follows_entry = after.entries.all_changes(before.entries, ((id, buyer_id), was, _) => {
    was is none or not after.auctions.has(id) or suits_entry(after, id, buyer_id)
  })
    and after.schedules.all_changes(before.schedules, ((id, buyer_id), _, row) => {
      inside(row)?.is_on_hold != false or after.books.has(id) or suits_entry(after, id, buyer_id)
    })

  is_held_for_terms and follows_entry
}

// Whether the change edited any of this auction's terms but its start time. It doesn't call
// `Terms.without_start`, which is the code that it checks.
fn has_new_terms(before: State, after: State, id: Str) -> Bool {
  was = before.auctions.get(id) else return false
  auction = after.auctions.get(id) else return false
  Terms { ..was.terms, starts: none } != Terms { ..auction.terms, starts: none }
}

fn are_all_on_hold(state: State, id: Str) -> Bool {
  claim result == every buyer_id: Text { schedule_of(state, id, buyer_id)?.is_on_hold != false }

  state.schedules.all()
    .under(id)
    .keys()
    .all(((_, buyer_id)) => { schedule_of(state, id, buyer_id)?.is_on_hold != false })
}

// A buyer who hasn't entered has no schedule, and a declined buyer's is on hold.
fn suits_entry(state: State, id: Str, buyer_id: Str) -> Bool {
  schedule = schedule_of(state, id, buyer_id) else return true
  admission = admission_of(state, id, buyer_id) else return false
  admission is not :declined or schedule.is_on_hold
}

// A buyer with a schedule has no standing price.
inline fn schedules_exclude_standing_prices(before: State, after: State, tx: Tx) -> Bool {
  after.schedules.all_changes(before.schedules, ((id, buyer_id), _, row) => {
    row is none or standing_price_of(after, id, buyer_id) is none
  })
    and after.books.all_changes(before.books, (id, old_row, new_row) => {
      was = inside(old_row) else return true
      book = inside(new_row) else return true
      not after.schedules.has((id, tx.user_id)) or book_rules.sets_no_standing_price(was, book)
    })
}

fn standing_price_of(state: State, id: Str, buyer_id: Str) -> Price? {
  row = state.books.get(id)
  book = try inside(row)
  book.positions[try book.seat_of(buyer_id)].standing_price
}
