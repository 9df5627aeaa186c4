// Proves that what a person is sent doesn't depend on the part of a book that's hidden from them,
// such as who their rivals are, and their bids and ticks. privacy.stet says how.
import calls { Seen }
import server/backend { Staff, Tx, User }
import server/private_rows { Private }
import ../share/terms { Terms }
import ../share/units { Price, Tons }
import ./access
import ./book { Book }
import ./figures
import ./listings
import ./position { Position }
import ./privacy { are_sent_by, Worlds }
import ./roles { Role }
import ./rooms
import ./round_mail
import ./rounds { Minutes }
import ./schedules
import ./state { Entry, State }
import ./statement
import ./steps { SentStep }

// Which of two books is saved for the auction with this id.
pub data HiddenBook { db: State, user: User, id: Text, one: Book, other: Book }

fn HiddenBook.worlds(self) -> Worlds {
  Worlds { first: with_book(@db, @id, @one), second: with_book(@db, @id, @other) }
}

fn with_book(db: State, id: Str, book: Book) -> State {
  var changed = copy db
  changed.books.put(id, Private(id, book))
  changed
}

// ## What's hidden
// These don't call access.stet or figures.stet, or a slip there would change the rule too.

// Whether all that differs between the two books is hidden from the user.
spec fn HiddenBook.is_hidden(self) -> Bool {
  HiddenBook { db, user, id, one, other } = self
  is_auctioneer = user.role >= Role.auctioneer.rank() and db.entries.row((id, user.id)) is none
  shows_totals = db.auctions.row(id)?.terms.shows_total_demand == true
  is_bystander = own_position(one, user.id) is none and own_position(other, user.id) is none
  if is_bystander and not is_auctioneer {
    return (one.stage is :finished) == (other.stage is :finished)
  }

  other == Book { ..one, positions: other.positions }
    and own_position(one, user.id) == own_position(other, user.id)
    and if is_auctioneer {
      differ_only_in_open_bids(one.positions, other.positions)
    } else {
      not shows_totals or have_same_totals(one, other)
    }
}

spec fn own_position(book: Book, user_id: Str) -> Position? {
  seat = try book.positions.find_where(position => position.buyer_id == user_id)
  book.positions[seat]
}

// An auctioneer may know who has answered, but not with what, or anyone's standing price, or who
// would rather not have the remainder.
spec fn differ_only_in_open_bids(one: [Position], other: [Position]) -> Bool {
  one.size == other.size and every i in 0..one.size {
    one[i].buyer_id == other[i].buyer_id
      and one[i].limit == other[i].limit
      and one[i].history == other[i].history
      and one[i].remainder == other[i].remainder
      and (one[i].answer is none) == (other[i].answer is none)
  }
}

spec fn have_same_totals(one: Book, other: Book) -> Bool {
  every round in 0..one.rounds_closed() {
    one.positions.sum(it => it.history[round].asked)
      == other.positions.sum(it => it.history[round].asked)
  }
}

// ## Replies and mail

pub fn room_hides_bids(secret: HiddenBook, asked_id: Text) -> ProofOnly<Bool> fails nothing {
  proved require secret.is_hidden()
  claim result

  proof figures_agree(secret)
  secret.worlds().read_alike(db => rooms.one(secret.user, db, asked_id))
}

pub fn list_hides_bids(secret: HiddenBook) -> ProofOnly<Bool> fails nothing {
  proved require secret.is_hidden()
  claim result

  proof figures_agree(secret)
  worlds = secret.worlds()
  prove every asked_id: Text {
    if listings.listing(secret.user, worlds.first, asked_id) returns listing {
      if listings.listing(secret.user, worlds.second, asked_id) returns again { listing == again }
    }
  }

  worlds.read_alike(db => listings.all(secret.user, db))
}

pub fn sales_hides_bids(secret: HiddenBook, asked_id: Text) -> ProofOnly<Bool> fails nothing {
  proved require secret.is_hidden()
  claim result

  proof figures_agree(secret)
  secret.worlds()
    .read_alike(db => statement.winnings(db, secret.user.id, secret.user.role, asked_id))
}

pub fn mail_hides_bids(
  secret: HiddenBook,
  asked_id: Text,
  round: Int,
  now: Moment,
) -> ProofOnly<Bool> fails nothing {
  proved require secret.is_hidden()
  claim result

  proof figures_agree(secret)
  secret.worlds().read_alike(db => round_mail.reminder(db, secret.user.id, asked_id, round, now))
}

// A server that showed nothing would keep every secret too. So each buyer is sent their own tons.
pub fn room_shows_own_lots(db: State, user: User, id: Text, book: Book, own: Position) -> Bool
    fails nothing {
  proved require own_position(book, user.id) == own
  proved require db.auctions.has(id) and db.entries.has((id, user.id))
  claim result

  room = rooms.one(user, with_book(db, id, book), id) catch _ { return false }
  room.part is :bidding(shown) and shown.lots == own.lots()
}

// ## Refusals
// The calls that change a book have no result, so all that they can tell is in a refusal. main.stet
// lists the calls that may get a whole book, and each of those needs a proof here.

spec fn HiddenBook.is_hidden_from_sender(self, tx: Tx, same_tx: Tx) -> Bool {
  @is_hidden() and are_sent_by(@user, tx, same_tx) and tx.role == @user.role
}

// The same as `worlds`, with the steps that each of these proofs needs: a request finds its sender
// in the same place in both.
inline fn HiddenBook.worlds_for_request(self, tx: Tx, same_tx: Tx) -> Worlds {
  proved require @is_hidden_from_sender(tx, same_tx)

  Worlds { first, second } = @worlds()
  prove access.saved_book(first, @id) == @one and access.saved_book(second, @id) == @other
  prove access.runs(first, tx.user_id, tx.role, @id)
    == access.runs(second, same_tx.user_id, same_tx.role, @id)
  prove first.auctions.has(@id) == second.auctions.has(@id)
  prove if access.runs(first, tx.user_id, tx.role, @id) {
    @other == Book { ..@one, positions: @other.positions }
      and @one.may_close(tx.now) == @other.may_close(tx.now)
  }

  prove (@one.seat_of(tx.user_id) is none) == (@other.seat_of(same_tx.user_id) is none)
  prove if @one.seat_of(tx.user_id) is some(seat)
      and @other.seat_of(same_tx.user_id) is some(other_seat) {
    @other == Book { ..@one, positions: @other.positions }
      and @one.positions[seat] == @other.positions[other_seat]
  }

  Worlds { first, second }
}

pub fn answer_hides_bids(
  secret: HiddenBook,
  edit tx: Tx,
  edit same_tx: Tx,
  round: Int,
  tons: Tons,
  standing_price: Price?,
) -> ProofOnly<Bool> fails nothing {
  proved require secret.is_hidden_from_sender(tx, same_tx)
  claim result

  secret.worlds_for_request(tx, same_tx).reply_alike(edit tx, edit same_tx, (db, its_tx) => {
    rounds.answer(secret.user, edit db, edit its_tx, secret.id, round, tons, standing_price)
  })
}

pub fn stop_standing_hides_bids(
  secret: HiddenBook,
  edit tx: Tx,
  edit same_tx: Tx,
) -> ProofOnly<Bool> fails nothing {
  proved require secret.is_hidden_from_sender(tx, same_tx)
  claim result

  secret.worlds_for_request(tx, same_tx).reply_alike(edit tx, edit same_tx, (db, its_tx) => {
    rounds.stop_standing(secret.user, edit db, edit its_tx, secret.id)
  })
}

pub fn remainder_choice_hides_bids(
  secret: HiddenBook,
  edit tx: Tx,
  edit same_tx: Tx,
  avoids_remainder: Bool,
) -> ProofOnly<Bool> fails nothing {
  proved require secret.is_hidden_from_sender(tx, same_tx)
  claim result

  secret.worlds_for_request(tx, same_tx).reply_alike(edit tx, edit same_tx, (db, its_tx) => {
    rounds.set_avoids_remainder(secret.user, edit db, edit its_tx, secret.id, avoids_remainder)
  })
}

pub fn close_hides_bids(
  secret: HiddenBook,
  staff: Staff,
  edit tx: Tx,
  edit same_tx: Tx,
  round: Int,
) -> ProofOnly<Bool> fails nothing {
  proved require secret.is_hidden_from_sender(tx, same_tx)
  claim result

  secret.worlds_for_request(tx, same_tx).reply_alike(edit tx, edit same_tx, (db, its_tx) => {
    rounds.close(staff, edit db, edit its_tx, secret.id, round)
  })
}

pub fn open_hides_bids(
  secret: HiddenBook,
  staff: Staff,
  edit tx: Tx,
  edit same_tx: Tx,
  round: Int,
  price: Price,
  minutes: Minutes,
) -> ProofOnly<Bool> fails nothing {
  proved require secret.is_hidden_from_sender(tx, same_tx)
  claim result

  secret.worlds_for_request(tx, same_tx).reply_alike(edit tx, edit same_tx, (db, its_tx) => {
    rounds.open(staff, edit db, edit its_tx, secret.id, round, price, minutes)
  })
}

pub fn extend_hides_bids(
  secret: HiddenBook,
  staff: Staff,
  edit tx: Tx,
  edit same_tx: Tx,
  round: Int,
  minutes: Minutes,
) -> ProofOnly<Bool> fails nothing {
  proved require secret.is_hidden_from_sender(tx, same_tx)
  claim result

  secret.worlds_for_request(tx, same_tx).reply_alike(edit tx, edit same_tx, (db, its_tx) => {
    rounds.extend(staff, edit db, edit its_tx, secret.id, round, minutes)
  })
}

pub fn stop_hides_bids(
  secret: HiddenBook,
  staff: Staff,
  edit tx: Tx,
  edit same_tx: Tx,
  round: Int,
) -> ProofOnly<Bool> fails nothing {
  proved require secret.is_hidden_from_sender(tx, same_tx)
  claim result

  secret.worlds_for_request(tx, same_tx).reply_alike(edit tx, edit same_tx, (db, its_tx) => {
    rounds.stop(staff, edit db, edit its_tx, secret.id, round)
  })
}

pub fn save_schedule_hides_bids(
  secret: HiddenBook,
  edit tx: Tx,
  edit same_tx: Tx,
  seen: Seen<Terms>,
  steps: List<SentStep>,
) -> ProofOnly<Bool> fails nothing {
  proved require secret.is_hidden_from_sender(tx, same_tx)
  claim result

  secret.worlds_for_request(tx, same_tx).reply_alike(edit tx, edit same_tx, (db, its_tx) => {
    schedules.save(secret.user, edit db, edit its_tx, secret.id, seen, steps)
  })
}

pub fn remove_schedule_hides_bids(
  secret: HiddenBook,
  edit tx: Tx,
  edit same_tx: Tx,
) -> ProofOnly<Bool> fails nothing {
  proved require secret.is_hidden_from_sender(tx, same_tx)
  claim result

  secret.worlds_for_request(tx, same_tx).reply_alike(edit tx, edit same_tx, (db, its_tx) => {
    schedules.remove(secret.user, edit db, edit its_tx, secret.id)
  })
}

// ## The user is shown the same figures from both books

proof fn figures_agree(secret: HiddenBook) {
  require secret.is_hidden()

  spec db = secret.db
  spec user = secret.user
  spec one = secret.one
  spec other = secret.other
  spec shows_totals = db.auctions.row(secret.id)?.terms.shows_total_demand == true
  claim (one.seat_of(user.id) is none) == (other.seat_of(user.id) is none)
  claim if one.seat_of(user.id) is some(seat) and other.seat_of(user.id) is some(other_seat) {
    figures.for_buyer(one, seat, shows_totals) == figures.for_buyer(other, other_seat, shows_totals)
  }

  claim if access.runs(db, user.id, user.role, secret.id) {
    every entries: Map<Text, Entry> {
      if figures.for_auctioneer(one, db.names, entries) returns desk {
        if figures.for_auctioneer(other, db.names, entries) returns again { desk == again }
      }
    }
  }

  if access.runs(db, user.id, user.role, secret.id) {
    prove have_same_totals(one, other)
    prove every entries: Map<Text, Entry> {
      every i in 0..one.positions.size {
        if figures.as_bidder(one.positions[i], db.names, entries) returns bidder {
          if figures.as_bidder(other.positions[i], db.names, entries) returns again {
            bidder == again
          }
        }
      }
    }
  }

  prove if one.rounds_closed() == other.rounds_closed() and have_same_totals(one, other) {
    figures.total_demands(one) == figures.total_demands(other)
  }
}
