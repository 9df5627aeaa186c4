// A buyer saves, replaces or removes the schedule that bids for them.
import calls { Seen }
import server/backend { Tx, User }
import server/private_rows { Private }
import ../share/terms { Terms }
import ./access
import ./state { State }
import ./steps { SentStep, to_schedule }

// A schedule is an offer on the terms that its buyer saw, whatever their start time.
export mutation save(
  _user: User,
  edit db: State,
  edit tx: Tx,
  id: Text,
  seen: Seen<Terms>,
  steps: List<SentStep>,
) {
  seated = access.book_to_schedule_in(db, tx, id)
  terms = access.terms(db, id)
  Seen.of(seen.value.without_start()).check_unchanged(
    terms.without_start(),
    "The terms have just changed. Look them over, and save again.",
  )

  schedule = to_schedule(steps, seated?.0.price else terms.opening_price)
  db.schedules.put((id, tx.user_id), Private(tx.user_id, schedule))
  if seated is some((was, seat)) {
    var book = copy was
    book.take_up_schedule(seat, schedule, tx.now)
    prove book.seat_of(tx.user_id) == seat
    db.books.put(id, Private(id, book))
  }
}

// This leaves any answer that has already been given in the open round.
export mutation remove(_user: User, edit db: State, edit tx: Tx, id: Text) {
  _ = access.book_to_schedule_in(db, tx, id)
  db.schedules.remove((id, tx.user_id))
}
