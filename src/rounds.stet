// What moves an auction on: an auctioneer opens and closes rounds, and buyers answer. Each call
// about a round names the one that its sender was looking at, so one that comes late can't land in
// a later round.
import calls { Seen }
import server/backend { Staff, Tx, User }
import server/private_rows { Private }
import ../share/terms { Terms }
import ../share/units { max_tons, Price, SomeTons, Tons }
import ./access
import ./book { Book, Buyer }
import ./book_rules
import ./round_mail
import ./state { Entry, State }

pub type Minutes = Int where 1 <= it <= 10_080, "Allow from one minute to one week."

// All that opening round 1 fixes for good. `admitted` has each buyer's id and limit. Other
// applicants aren't in it, or anyone could hold up the start by asking to take part.
pub data Lineup { terms: Terms, admitted: List<(Text, SomeTons?)> }

export mutation start(
  _staff: Staff,
  edit db: State,
  edit tx: Tx,
  id: Text,
  seen: Seen<Lineup>,
  minutes: Minutes,
) {
  entries = access.entries(db, tx.user_id, tx.role, id)
  terms = access.terms_before_start(db, id)
  admitted = admitted_limits(entries)
  seen.check_unchanged(
    Lineup { terms, admitted },
    "The terms or the buyers have just changed. Look them over, and try again.",
  )

  if terms.starts is some(starts) and tx.now < starts {
    fail calls.invalid("Buyers were told a later start. To begin now, edit the terms first.")
  }

  if admitted.is_empty() { fail calls.invalid("Admit at least one buyer first.") }
  buyers = admitted_buyers(entries)
  var book = Book(terms.supply, buyers, terms.opening_price, tx.now + 1m * minutes)
  access.follow_schedules(db, id, edit book, tx.now)
  prove every i in 0..book.positions.size {
    book.positions[i].buyer_id == buyers[i].id
      and book.positions[i].limit == min(buyers[i].limit, terms.supply)
  }

  prove book_rules.has_one_seat_each(book)
  prove every buyer in buyers { book.positions.any(it => it.buyer_id == buyer.id) }
  prove every buyer_id: Text {
    access.own_entry(db, buyer_id, id)?.admission is not some(:admitted(_))
      or book.positions.any(it => it.buyer_id == buyer_id)
  }

  prove every position in book.positions {
    access.own_entry(db, position.buyer_id, id)?.admission is some(:admitted(limit))
      and position.limit == min(limit else book.supply, book.supply)
  }

  round_mail.queue(edit tx, id, book)
  db.books.insert(id, Private(id, book))
}

// This has no loop, since the privacy proofs couldn't tell that two runs of one agree.
fn admitted_limits(entries: Map<Text, Entry>) -> List<(Text, SomeTons?)> {
  entries.map((id, entry) => (copy id, entry.admission)).filter_map(((id, admission)) => {
    if admission is :admitted(limit) { some((copy id, limit)) } else { none }
  })
}

fn admitted_buyers(entries: Map<Text, Entry>) -> List<Buyer> {
  claim every buyer in result {
    entries.get(buyer.id)?.admission is some(:admitted(limit))
      and buyer.limit == (limit else max_tons)
  }

  claim every id, entry in entries {
    entry.admission is not :admitted(_) or result.any(buyer => buyer.id == id)
  }

  claim every i in 0..result.size {
    every j in 0..i { result[i].id != result[j].id }
  }

  var buyers = List<Buyer>()
  for id, entry in entries {
    if entry.admission is :admitted(limit) { buyers.push(Buyer { id, limit: limit else max_tons }) }
  }

  buyers
}

export mutation answer(
  _user: User,
  edit db: State,
  edit tx: Tx,
  id: Text,
  round: Int,
  tons: Tons,
  standing_price: Price? = none,
) {
  var (book, seat) = access.book_to_bid_in(db, tx, id)
  book.answer(seat, round, tons, tx.now)
  if standing_price is not none { access.check_may_stand(db, tx.user_id, id) }
  book.set_standing_price(seat, standing_price)
  db.books.put(id, Private(id, book))
}

// This leaves any answer that has already been given in the open round.
export mutation stop_standing(_user: User, edit db: State, edit tx: Tx, id: Text) {
  var (book, seat) = access.book_to_bid_in(db, tx, id)
  book.set_standing_price(seat, none)
  db.books.put(id, Private(id, book))
}

// This names no round, since the choice stays from one to the next.
export mutation set_avoids_remainder(
  _user: User,
  edit db: State,
  edit tx: Tx,
  id: Text,
  avoids_remainder: Bool,
) {
  var (book, seat) = access.book_to_bid_in(db, tx, id)
  book.set_avoids_remainder(seat, avoids_remainder)
  db.books.put(id, Private(id, book))
}

export mutation close(_staff: Staff, edit db: State, edit tx: Tx, id: Text, round: Int) {
  var book = access.book_to_run(db, tx, id)
  spec before = book
  book.close_round(round, tx.now)

  // The store's rules are too much to prove of a close all at once.
  prove book_rules.keeps_settled(before, book)
  prove book_rules.closes_on_answers(before, book, tx.now)
  prove book_rules.secures_what_is_left(before, book)
  prove book_rules.shares_remainder(before, book)
  prove book_rules.has_only_own_standing_prices(before, book, tx.user_id)
  prove book_rules.has_only_own_remainder_choices(before, book, tx.user_id)
  round_mail.queue(edit tx, id, book)
  db.books.put(id, Private(id, book))
}

export mutation open(
  _staff: Staff,
  edit db: State,
  edit tx: Tx,
  id: Text,
  round: Int,
  price: Price,
  minutes: Minutes,
) {
  var book = access.book_to_run(db, tx, id)
  spec before = book
  book.open_round(round, price, tx.now + 1m * minutes)
  access.follow_schedules(db, id, edit book, tx.now)
  prove book_rules.keeps_settled(before, book)
  round_mail.queue(edit tx, id, book)
  db.books.put(id, Private(id, book))
}

// The minutes count from the deadline, or from now if that has passed.
export mutation extend(
  _staff: Staff,
  edit db: State,
  edit tx: Tx,
  id: Text,
  round: Int,
  minutes: Minutes,
) {
  var book = access.book_to_run(db, tx, id)
  spec before = book
  was_time_up = tx.now >= book.deadline
  book.extend(round, max(book.deadline, tx.now) + 1m * minutes)
  access.follow_schedules(db, id, edit book, tx.now)
  prove book_rules.has_only_own_standing_prices(before, book, tx.user_id)
  prove book_rules.has_only_own_answers(before, book, tx.user_id, tx.now, buyer_id => {
    access.saved_schedule(db, id, buyer_id)
  })

  // Any mail that hadn't gone by the old deadline may have been dropped.
  if was_time_up { round_mail.queue(edit tx, id, book) }
  db.books.put(id, Private(id, book))
}

// `round` is the latest closed round on the auctioneer's screen.
export mutation stop(_staff: Staff, edit db: State, edit tx: Tx, id: Text, round: Int) {
  var book = access.book_to_run(db, tx, id)
  book.stop(round)
  round_mail.queue(edit tx, id, book)
  db.books.put(id, Private(id, book))
}
