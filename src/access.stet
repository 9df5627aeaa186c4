// Who may see and do what. Queries and mutations get their rows from these functions, and don't
// test the user themselves.
import calls
import server/backend { Staff, Tx }
import server/members
import server/private_rows { Private }
import ../share/schedule { Schedule }
import ../share/shown { BuyerFigures, DeskFigures, Phase }
import ../share/terms { Terms }
import ../share/units { SomeTons }
import ./book { Book }
import ./figures
import ./position { Position }
import ./roles { Role }
import ./state { Entry, State }

// Every user may read an auction's terms.
pub fn terms(db: State, id: Str) -> Terms {
  db.auctions.get(id)?.terms
    else fail calls.not_found("That auction doesn't exist, or was deleted.")
}

// For a change to the terms or the buyers, which are fixed once round 1 has opened.
pub fn terms_before_start(db: State, id: Str) -> Terms {
  if db.books.has(id) {
    fail calls.invalid("Bidding has started, so the terms and the buyers can't change.")
  }

  terms(db, id)
}

// Whether this person runs the auction. An auctioneer who entered it as a buyer stays one.
pub fn runs(db: State, user_id: Str, rank: Int, id: Str) -> Bool {
  claim result == (rank >= Role.auctioneer.rank() and db.entries.row((id, user_id)) is none)

  rank >= Role.auctioneer.rank() and not db.entries.has((id, user_id))
}

pub fn check_runs(db: State, user_id: Str, rank: Int, id: Str) {
  _ = terms(db, id)
  if rank < Role.auctioneer.rank() { fail calls.forbidden("Only an auctioneer can do that.") }
  if not runs(db, user_id, rank, id) {
    fail calls.forbidden("You entered this auction as a buyer, so you can't run it.")
  }
}

// ## Accounts

// Every change to someone else's account takes this. Staff who entered an auction don't get it
// until that has finished, or they could lock their rivals out.
pub fn account_permission(db: State, staff: Staff) -> members.Permission {
  claim succeeds == every id: Text {
    not db.auctions.has(id)
      or not db.entries.has((id, staff.id))
      or saved_book(db, id)?.stage == :finished
  }

  if db.auctions.all().keys().any(id => is_still_in(db, staff.id, id)) {
    fail calls.forbidden(
      "You entered an auction as a buyer, so you can't manage people until it has finished."
    )
  }

  members.as_staff(staff)
}

fn is_still_in(db: State, user_id: Str, id: Str) -> Bool {
  db.entries.has((id, user_id)) and phase(db, id) is not :finished
}

// ## Entries

pub fn check_may_enter(db: State, rank: Int, id: Str) {
  _ = terms_before_start(db, id)
  if rank >= Role.auctioneer.rank() { fail calls.forbidden("Auctioneers can't bid.") }
}

pub fn own_entry(db: State, user_id: Str, id: Str) -> Entry? {
  claim if result is not none { db.entries.row((id, user_id))?.owner == user_id }

  stored = try db.entries.get((id, user_id))
  stored.read(private_rows.read_as(user_id))
}

// Everyone who has asked to take part, by their id.
pub fn entries(db: State, user_id: Str, rank: Int, id: Str) -> Map<Text, Entry> {
  claim if succeeds { runs(db, user_id, rank, id) }
  claim if succeeds {
    every buyer_id: Text {
      result.get(buyer_id) == own_entry(db, buyer_id, id)
        and result.has(buyer_id) == (db.entries.row((id, buyer_id)) is not none)
    }
  }

  check_runs(db, user_id, rank, id)
  var found = Map<Text, Entry>()
  for (_, buyer_id) in db.entries.all().under(id).keys() {
    found[buyer_id] = own_entry(db, buyer_id, id) else panic("each entry is owned by its buyer")
  }

  found
}

// The limit that a buyer who isn't admitted will get back when they are.
pub fn kept_limit(db: State, user_id: Str, rank: Int, id: Str, buyer_id: Str) -> SomeTons? {
  claim if succeeds { runs(db, user_id, rank, id) }

  check_runs(db, user_id, rank, id)
  stored = try db.kept_limits.get((id, buyer_id))
  stored.read(private_rows.read_as(stored.owner))
}

// ## Schedules

pub fn own_schedule(db: State, user_id: Str, id: Str) -> Schedule? {
  claim if result is not none { db.schedules.row((id, user_id))?.owner == user_id }

  stored = try db.schedules.get((id, user_id))
  stored.read(private_rows.read_as(user_id))
}

pub fn is_on_hold(db: State, user_id: Str, id: Str) -> Bool {
  own_schedule(db, user_id, id)?.is_on_hold == true
}

// Returns whether the buyer had a schedule that wasn't on hold already. Don't tell the caller.
pub fn hold_schedule(edit db: State, id: Str, buyer_id: Str) -> Bool {
  schedule = schedule_of(db, id, buyer_id) else return false
  if schedule.is_on_hold { return false }
  db.schedules.put((id, buyer_id), Private(buyer_id, Schedule { ..schedule, is_on_hold: true }))
  true
}

// A buyer's rounds are answered by a schedule or by a standing price, and never by both.
pub fn check_may_stand(db: State, user_id: Str, id: Str) {
  if db.schedules.has((id, user_id)) {
    fail calls.invalid(
      "You have a schedule, so you can't leave a standing price too.",
      field: "standing_price",
    )
  }
}

// Has the buyers' schedules answer in the book's open round. The caller gets only those answers,
// and never sees a schedule.
pub fn follow_schedules(db: State, id: Str, edit book: Book, now: Moment) {
  claim book == Book { ..old book, positions: book.positions }
  claim book.positions.size == old book.positions.size
  claim every i, was in old book.positions {
    schedule = if book.takes_answers(now) { saved_schedule(db, id, was.buyer_id) } else { none }
    answer = was.answer else schedule?.answer(book.price, was.secured(), was.demand())
    book.positions[i] == Position { ..was, answer }
  }

  schedules = book.positions.map(position => schedule_of(db, id, position.buyer_id))
  book.follow_schedules(schedules, now)
}

// For claims. It's never built, so no code can get a schedule from it.
pub spec fn saved_schedule(db: State, id: Str, buyer_id: Str) -> Schedule? {
  schedule_of(db, id, buyer_id)
}

fn schedule_of(db: State, id: Str, buyer_id: Str) -> Schedule? {
  stored = try db.schedules.get((id, buyer_id))
  stored.read(private_rows.read_as(stored.owner))
}

// ## Books
// A whole book has the open round's answers, which nobody may see. So getting one takes a Tx, which
// no query has.

pub fn book_to_run(db: State, tx: Tx, id: Str) -> Book {
  claim if succeeds { runs(db, tx.user_id, tx.role, id) }

  check_runs(db, tx.user_id, tx.role, id)
  book_of(db, id) else fail calls.invalid("Bidding hasn't started.")
}

// Returns the book, and the caller's seat in it.
pub fn book_to_bid_in(db: State, tx: Tx, id: Str) -> (Book, Size) {
  claim if succeeds { result.0.positions[result.1].buyer_id == tx.user_id }

  _ = terms(db, id)
  book = book_of(db, id) else fail calls.invalid("Bidding hasn't started.")
  seat = book.seat_of(tx.user_id) else fail calls.forbidden("You aren't a buyer in this auction.")
  (book, seat)
}

// Refuses anyone who may not save or remove a schedule now. From round 1 on, it returns the book
// and their seat.
pub fn book_to_schedule_in(db: State, tx: Tx, id: Str) -> (Book, Size)? {
  if db.books.has(id) {
    (book, seat) = book_to_bid_in(db, tx, id)
    if book.stage is :finished { fail calls.invalid("The auction has finished.") }
    return (book, seat)
  }

  _ = terms(db, id)
  entry =
    own_entry(db, tx.user_id, id) else fail calls.forbidden("You haven't entered this auction.")
  if entry.admission is :declined { fail calls.forbidden("The auctioneer has declined you.") }
  none
}

// Returns none before round 1, and for anyone who isn't one of the auction's buyers.
pub fn buyer_figures(db: State, user_id: Str, id: Str) -> BuyerFigures? {
  book = try book_of(db, id)
  auction = try db.auctions.get(id)
  figures.for_buyer(book, try book.seat_of(user_id), auction.terms.shows_total_demand)
}

// Returns none before round 1.
pub fn desk_figures(db: State, user_id: Str, rank: Int, id: Str) -> DeskFigures? {
  claim if succeeds { runs(db, user_id, rank, id) }

  entered = entries(db, user_id, rank, id)
  figures.for_auctioneer(try book_of(db, id), db.names, entered)
}

// Every user may know this much.
pub fn phase(db: State, id: Str) -> Phase {
  book = book_of(db, id) else return :upcoming
  if book.stage is :finished { :finished } else { :under_way }
}

// For claims. It's never built, so no code can get a book from it.
pub spec fn saved_book(db: State, id: Str) -> Book? { book_of(db, id) }

fn book_of(db: State, id: Str) -> Book? {
  stored = try db.books.get(id)
  stored.read(private_rows.read_as(id))
}
