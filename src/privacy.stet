// Proves that what a person is sent doesn't depend on the bids that are hidden from them. Each
// proof saves one book and asks, and then saves another that differs only in what's hidden and asks
// again. Nothing calls this code. Add a proof here for each new query that reads a book.
import calls { Seen }
import server/backend { Staff, Tx, User }
import server/private_rows { Private }
import ../share/terms { Terms }
import ../share/units { Price, SomeTons, Tons }
import ./access
import ./book { Book }
import ./figures
import ./listings
import ./position { Position }
import ./roles { Role }
import ./rooms
import ./round_mail
import ./rounds { Minutes }
import ./schedules
import ./state { Entry, State }
import ./statement
import ./steps { SentStep }

// ## What's hidden
// These don't call access.stet or figures.stet, or a slip there would change the rule too.

// Whether all that differs between two of this auction's books is hidden from this user.
spec fn look_alike(db: State, user: User, id: Str, one: Book, other: Book) -> Bool {
  is_auctioneer = user.role >= Role.auctioneer.rank() and db.entries.row((id, user.id)) is none
  shows_totals = db.auctions.row(id)?.terms.shows_total_demand == true
  is_bystander = own_position(one, user.id) is none and own_position(other, user.id) is none
  if is_bystander and not is_auctioneer {
    return (one.stage is :finished) == (other.stage is :finished)
  }

  other == Book { ..one, positions: other.positions }
    and own_position(one, user.id) == own_position(other, user.id)
    and if is_auctioneer {
      differ_only_in_open_bids(one.positions, other.positions)
    } else {
      not shows_totals or have_same_totals(one, other)
    }
}

spec fn own_position(book: Book, user_id: Str) -> Position? {
  seat = try book.positions.find_where(position => position.buyer_id == user_id)
  book.positions[seat]
}

// An auctioneer may know who has answered, but not with what, or anyone's standing price, or who
// would rather not have the remainder.
spec fn differ_only_in_open_bids(one: [Position], other: [Position]) -> Bool {
  one.size == other.size and every i in 0..one.size {
    one[i].buyer_id == other[i].buyer_id
      and one[i].limit == other[i].limit
      and one[i].history == other[i].history
      and one[i].remainder == other[i].remainder
      and (one[i].answer is none) == (other[i].answer is none)
  }
}

spec fn have_same_totals(one: Book, other: Book) -> Bool {
  every round in 0..one.rounds_closed() {
    one.positions.sum(it => it.history[round].asked)
      == other.positions.sum(it => it.history[round].asked)
  }
}

// ## The proofs

// A refusal can give a secret away too, so it's compared like any reply.
pub type Outcome<T, E> = replied(T) | refused(E)

pub fn outcome<T, E>(call: fn() -> T fails E) -> Outcome<T, E> {
  :replied(call() catch refusal { return :refused(refusal) })
}

fn with_book(db: State, id: Str, book: Book) -> State {
  var changed = copy db
  changed.books.put(id, Private(id, book))
  changed
}

// Whether `ask` ends in the same way, whichever of the two books is saved.
inline fn cannot_tell<T, E>(
  db: State,
  id: Str,
  one: Book,
  other: Book,
  ask: fn(State) -> T fails E,
) -> ProofOnly<Bool> {
  (first, second) = (with_book(db, id, one), with_book(db, id, other))
  (from_first, from_second) = (outcome(() => ask(first)), outcome(() => ask(second)))
  proof_only(identical(from_first, from_second))
}

pub fn room_hides_bids(
  db: State,
  user: User,
  id: Text,
  one: Book,
  other: Book,
  asked_id: Text,
) -> ProofOnly<Bool> fails nothing {
  proved require look_alike(db, user, id, one, other)
  claim result

  proof figures_agree(db, user, id, one, other)
  cannot_tell(db, id, one, other, saved => rooms.one(user, saved, asked_id))
}

pub fn list_hides_bids(db: State, user: User, id: Text, one: Book, other: Book) -> ProofOnly<Bool>
    fails nothing {
  proved require look_alike(db, user, id, one, other)
  claim result

  proof figures_agree(db, user, id, one, other)
  (first, second) = (with_book(db, id, one), with_book(db, id, other))
  prove every asked_id: Text {
    if listings.listing(user, first, asked_id) returns listing {
      if listings.listing(user, second, asked_id) returns again { listing == again }
    }
  }

  from_first = outcome(() => listings.all(user, first))
  from_second = outcome(() => listings.all(user, second))
  proof_only(identical(from_first, from_second))
}

pub fn sales_hides_bids(
  db: State,
  user: User,
  id: Text,
  one: Book,
  other: Book,
  asked_id: Text,
) -> ProofOnly<Bool> fails nothing {
  proved require look_alike(db, user, id, one, other)
  claim result

  proof figures_agree(db, user, id, one, other)
  cannot_tell(db, id, one, other, saved => statement.winnings(saved, user.id, user.role, asked_id))
}

pub fn mail_hides_bids(
  db: State,
  user: User,
  id: Text,
  one: Book,
  other: Book,
  asked_id: Text,
  round: Int,
  now: Moment,
) -> ProofOnly<Bool> fails nothing {
  proved require look_alike(db, user, id, one, other)
  claim result

  proof figures_agree(db, user, id, one, other)
  (first, second) = (with_book(db, id, one), with_book(db, id, other))
  mail = round_mail.reminder(first, user.id, asked_id, round, now)
  again = round_mail.reminder(second, user.id, asked_id, round, now)
  proof_only(mail == again)
}

// ## Entries
// A buyer can't tell who else has asked to take part, or what the auctioneer decided.

spec fn is_hidden_entry(db: State, user: User, id: Str, rival_id: Str) -> Bool {
  rival_id != user.id
    and (user.role < Role.auctioneer.rank() or db.entries.row((id, user.id)) is not none)
}

// Whether `ask` ends in the same way once this entry has been saved, with any kept limit.
inline fn cannot_tell_entry<T, E>(
  db: State,
  id: Str,
  rival_id: Str,
  entry: Entry,
  kept_limit: SomeTons?,
  ask: fn(State) -> T fails E,
) -> ProofOnly<Bool> {
  var changed = copy db

  // allow(lost-edit): it's only there to be compared.
  changed.entries.put((id, rival_id), Private(rival_id, entry))
  if kept_limit is some(tons) {
    changed.kept_limits.put((id, rival_id), Private(rival_id, tons))
  }

  (from_first, from_second) = (outcome(() => ask(db)), outcome(() => ask(changed)))
  proof_only(identical(from_first, from_second))
}

pub fn room_hides_entries(
  db: State,
  user: User,
  id: Text,
  rival_id: Text,
  entry: Entry,
  kept_limit: SomeTons?,
) -> ProofOnly<Bool> fails nothing {
  proved require is_hidden_entry(db, user, id, rival_id)
  claim result

  cannot_tell_entry(db, id, rival_id, entry, kept_limit, saved => rooms.one(user, saved, id))
}

pub fn listing_hides_entries(
  db: State,
  user: User,
  id: Text,
  rival_id: Text,
  entry: Entry,
  kept_limit: SomeTons?,
) -> ProofOnly<Bool> fails nothing {
  proved require is_hidden_entry(db, user, id, rival_id)
  claim result

  cannot_tell_entry(db, id, rival_id, entry, kept_limit, saved => listings.listing(user, saved, id))
}

pub fn sales_hides_entries(
  db: State,
  user: User,
  id: Text,
  rival_id: Text,
  entry: Entry,
  kept_limit: SomeTons?,
) -> ProofOnly<Bool> fails nothing {
  proved require is_hidden_entry(db, user, id, rival_id)
  claim result

  cannot_tell_entry(
    db,
    id,
    rival_id,
    entry,
    kept_limit,
    saved => statement.winnings(saved, user.id, user.role, id),
  )
}

pub fn mail_hides_entries(
  db: State,
  user: User,
  id: Text,
  rival_id: Text,
  entry: Entry,
  kept_limit: SomeTons?,
  round: Int,
  now: Moment,
) -> ProofOnly<Bool> fails nothing {
  proved require is_hidden_entry(db, user, id, rival_id)
  claim result

  cannot_tell_entry(
    db,
    id,
    rival_id,
    entry,
    kept_limit,
    saved => round_mail.reminder(saved, user.id, id, round, now),
  )
}

// ## What's shown

// A server that showed nothing would keep every secret too. So each buyer is sent their own tons.
pub fn room_shows_own_lots(db: State, user: User, id: Text, book: Book, own: Position) -> Bool
    fails nothing {
  proved require own_position(book, user.id) == own
  proved require db.auctions.has(id) and db.entries.has((id, user.id))
  claim result

  room = rooms.one(user, with_book(db, id, book), id) catch _ { return false }
  room.part is :bidding(shown) and shown.lots == own.lots()
}

// ## Refusals
// The calls that change a book have no result, so all that they can tell is in a refusal. main.stet
// lists the calls that may get a whole book, and each of those needs a proof here.

// Two states whose books differ only in what's hidden from the user, who makes a call in each.
pub data Worlds { db: State, user: User, id: Text, one: Book, other: Book }

spec fn Worlds.are_alike(self, tx: Tx, same_tx: Tx) -> Bool {
  look_alike(@db, @user, @id, @one, @other)
    and tx.user_id == @user.id
    and tx.role == @user.role
    and (same_tx.user_id, same_tx.role, same_tx.now) == (tx.user_id, tx.role, tx.now)
}

// Whether `call` ends in the same way in both.
inline fn Worlds.end_alike<E>(
  self,
  edit tx: Tx,
  edit same_tx: Tx,
  call: fn(edit State, edit Tx) fails E,
) -> ProofOnly<Bool> {
  proved require @are_alike(tx, same_tx)

  var first = with_book(@db, @id, @one), second = with_book(@db, @id, @other)
  prove access.saved_book(first, @id) == @one and access.saved_book(second, @id) == @other
  prove access.runs(first, tx.user_id, tx.role, @id)
    == access.runs(second, same_tx.user_id, same_tx.role, @id)
  prove first.auctions.has(@id) == second.auctions.has(@id)
  prove if access.runs(first, tx.user_id, tx.role, @id) {
    @other == Book { ..@one, positions: @other.positions }
      and @one.may_close(tx.now) == @other.may_close(tx.now)
  }

  prove (@one.seat_of(tx.user_id) is none) == (@other.seat_of(same_tx.user_id) is none)
  prove if @one.seat_of(tx.user_id) is some(seat)
      and @other.seat_of(same_tx.user_id) is some(other_seat) {
    @other == Book { ..@one, positions: @other.positions }
      and @one.positions[seat] == @other.positions[other_seat]
  }

  // allow(lost-edit): only how it ends is compared.
  from_first = outcome(() => call(edit first, edit tx))

  // allow(lost-edit): likewise.
  from_second = outcome(() => call(edit second, edit same_tx))
  proof_only(identical(from_first, from_second))
}

pub fn answer_hides_bids(
  worlds: Worlds,
  edit tx: Tx,
  edit same_tx: Tx,
  round: Int,
  tons: Tons,
  standing_price: Price?,
) -> ProofOnly<Bool> fails nothing {
  proved require worlds.are_alike(tx, same_tx)
  claim result

  worlds.end_alike(edit tx, edit same_tx, (db, its_tx) => {
    rounds.answer(worlds.user, edit db, edit its_tx, worlds.id, round, tons, standing_price)
  })
}

pub fn stop_standing_hides_bids(worlds: Worlds, edit tx: Tx, edit same_tx: Tx) -> ProofOnly<Bool>
    fails nothing {
  proved require worlds.are_alike(tx, same_tx)
  claim result

  worlds.end_alike(edit tx, edit same_tx, (db, its_tx) => {
    rounds.stop_standing(worlds.user, edit db, edit its_tx, worlds.id)
  })
}

pub fn remainder_choice_hides_bids(
  worlds: Worlds,
  edit tx: Tx,
  edit same_tx: Tx,
  avoids_remainder: Bool,
) -> ProofOnly<Bool> fails nothing {
  proved require worlds.are_alike(tx, same_tx)
  claim result

  worlds.end_alike(edit tx, edit same_tx, (db, its_tx) => {
    rounds.set_avoids_remainder(worlds.user, edit db, edit its_tx, worlds.id, avoids_remainder)
  })
}

pub fn close_hides_bids(
  worlds: Worlds,
  staff: Staff,
  edit tx: Tx,
  edit same_tx: Tx,
  round: Int,
) -> ProofOnly<Bool> fails nothing {
  proved require worlds.are_alike(tx, same_tx)
  claim result

  worlds.end_alike(edit tx, edit same_tx, (db, its_tx) => {
    rounds.close(staff, edit db, edit its_tx, worlds.id, round)
  })
}

pub fn open_hides_bids(
  worlds: Worlds,
  staff: Staff,
  edit tx: Tx,
  edit same_tx: Tx,
  round: Int,
  price: Price,
  minutes: Minutes,
) -> ProofOnly<Bool> fails nothing {
  proved require worlds.are_alike(tx, same_tx)
  claim result

  worlds.end_alike(edit tx, edit same_tx, (db, its_tx) => {
    rounds.open(staff, edit db, edit its_tx, worlds.id, round, price, minutes)
  })
}

pub fn extend_hides_bids(
  worlds: Worlds,
  staff: Staff,
  edit tx: Tx,
  edit same_tx: Tx,
  round: Int,
  minutes: Minutes,
) -> ProofOnly<Bool> fails nothing {
  proved require worlds.are_alike(tx, same_tx)
  claim result

  worlds.end_alike(edit tx, edit same_tx, (db, its_tx) => {
    rounds.extend(staff, edit db, edit its_tx, worlds.id, round, minutes)
  })
}

pub fn stop_hides_bids(
  worlds: Worlds,
  staff: Staff,
  edit tx: Tx,
  edit same_tx: Tx,
  round: Int,
) -> ProofOnly<Bool> fails nothing {
  proved require worlds.are_alike(tx, same_tx)
  claim result

  worlds.end_alike(edit tx, edit same_tx, (db, its_tx) => {
    rounds.stop(staff, edit db, edit its_tx, worlds.id, round)
  })
}

pub fn save_schedule_hides_bids(
  worlds: Worlds,
  edit tx: Tx,
  edit same_tx: Tx,
  seen: Seen<Terms>,
  steps: List<SentStep>,
) -> ProofOnly<Bool> fails nothing {
  proved require worlds.are_alike(tx, same_tx)
  claim result

  worlds.end_alike(edit tx, edit same_tx, (db, its_tx) => {
    schedules.save(worlds.user, edit db, edit its_tx, worlds.id, seen, steps)
  })
}

pub fn remove_schedule_hides_bids(worlds: Worlds, edit tx: Tx, edit same_tx: Tx) -> ProofOnly<Bool>
    fails nothing {
  proved require worlds.are_alike(tx, same_tx)
  claim result

  worlds.end_alike(edit tx, edit same_tx, (db, its_tx) => {
    schedules.remove(worlds.user, edit db, edit its_tx, worlds.id)
  })
}

// ## Both are shown the same figures

proof fn figures_agree(db: State, user: User, id: Str, one: Book, other: Book) {
  require look_alike(db, user, id, one, other)

  spec shows_totals = db.auctions.row(id)?.terms.shows_total_demand == true
  claim (one.seat_of(user.id) is none) == (other.seat_of(user.id) is none)
  claim if one.seat_of(user.id) is some(seat) and other.seat_of(user.id) is some(other_seat) {
    figures.for_buyer(one, seat, shows_totals) == figures.for_buyer(other, other_seat, shows_totals)
  }

  claim if access.runs(db, user.id, user.role, id) {
    every entries: Map<Text, Entry> {
      if figures.for_auctioneer(one, db.names, entries) returns desk {
        if figures.for_auctioneer(other, db.names, entries) returns again { desk == again }
      }
    }
  }

  if access.runs(db, user.id, user.role, id) {
    prove have_same_totals(one, other)
    prove every entries: Map<Text, Entry> {
      every i in 0..one.positions.size {
        if figures.as_bidder(one.positions[i], db.names, entries) returns bidder {
          if figures.as_bidder(other.positions[i], db.names, entries) returns again {
            bidder == again
          }
        }
      }
    }
  }

  prove if one.rounds_closed() == other.rounds_closed() and have_same_totals(one, other) {
    figures.total_demands(one) == figures.total_demands(other)
  }
}
