// What each call in rounds.stet saves, and when an answer is taken. `State.rules` can't say that,
// since it doesn't see the request. Nothing calls this code. The claims aren't on the mutations
// themselves, because the proofs of the store's rules would then stop looking inside those.
import calls { Seen }
import server/backend { Staff, Tx, User }
import ../share/units { Price, Tons }
import ./access { saved_book }
import ./book_rules
import ./position { Position }
import ./rounds { Lineup, Minutes }
import ./state { State }

pub spec fn saved_position(db: State, id: Str, buyer_id: Str) -> Position? {
  book = try saved_book(db, id)
  book.positions[try book.seat_of(buyer_id)]
}

pub fn start_gives_its_time(
  staff: Staff,
  edit db: State,
  edit tx: Tx,
  id: Text,
  seen: Seen<Lineup>,
  minutes: Minutes,
) {
  claim if succeeds { saved_book(db, id)?.deadline == tx.now + 1m * minutes }

  rounds.start(staff, edit db, edit tx, id, seen, minutes)
}

pub fn answer_is_saved_as_sent(
  user: User,
  edit db: State,
  edit tx: Tx,
  id: Text,
  round: Int,
  tons: Tons,
  standing_price: Price?,
) {
  claim succeeds
    == (old db.auctions.has(id)
      and saved_book(old db, id) is some(was)
      and saved_position(old db, id, tx.user_id) is some(buyer)
      and was.stage == :open
      and round == was.round
      and tx.now < was.deadline
      and buyer.secured() <= tons <= buyer.demand()
      and (standing_price is not some(highest)
        or (highest > was.price and not old db.schedules.has((id, tx.user_id)))))
  claim if succeeds {
    saved_position(db, id, tx.user_id) is some(buyer)
      and buyer.answer == tons
      and buyer.standing_price == standing_price
      and saved_position(old db, id, tx.user_id)?.avoids_remainder == buyer.avoids_remainder
  }

  rounds.answer(user, edit db, edit tx, id, round, tons, standing_price)
}

pub fn stop_standing_keeps_the_answer(user: User, edit db: State, edit tx: Tx, id: Text) {
  claim if succeeds {
    saved_position(old db, id, tx.user_id) is some(buyer)
      and saved_position(db, id, tx.user_id) == Position { ..buyer, standing_price: none }
  }

  rounds.stop_standing(user, edit db, edit tx, id)
}

pub fn remainder_choice_is_saved_as_sent(
  user: User,
  edit db: State,
  edit tx: Tx,
  id: Text,
  avoids_remainder: Bool,
) {
  claim succeeds
    == (old db.auctions.has(id)
      and saved_position(old db, id, tx.user_id) is not none
      and saved_book(old db, id)?.stage != :finished)

  // Nothing else changes, so it isn't an answer.
  claim if succeeds {
    saved_position(old db, id, tx.user_id) is some(buyer)
      and saved_position(db, id, tx.user_id) == Position { ..buyer, avoids_remainder }
  }

  claim if succeeds {
    saved_book(old db, id) is some(was)
      and saved_book(db, id) is some(saved)
      and book_rules.has_same_clock(was, saved)
      and saved.positions.size == was.positions.size
      and every i, rival in was.positions {
        rival.buyer_id == tx.user_id or saved.positions[i] == rival
      }
  }

  claim identical(db.schedules, old db.schedules)

  rounds.set_avoids_remainder(user, edit db, edit tx, id, avoids_remainder)
}

pub fn close_ends_the_named_round(staff: Staff, edit db: State, edit tx: Tx, id: Text, round: Int) {
  claim if succeeds {
    saved_book(db, id) is some(saved) and saved.round == round and saved.stage != :open
  }

  rounds.close(staff, edit db, edit tx, id, round)
}

pub fn open_announces_as_sent(
  staff: Staff,
  edit db: State,
  edit tx: Tx,
  id: Text,
  round: Int,
  price: Price,
  minutes: Minutes,
) {
  claim if succeeds {
    saved_book(db, id) is some(saved)
      and saved.stage == :open
      and saved.round == round
      and saved.price == price
      and saved.deadline == tx.now + 1m * minutes
  }

  rounds.open(staff, edit db, edit tx, id, round, price, minutes)
}

pub fn extend_adds_its_minutes(
  staff: Staff,
  edit db: State,
  edit tx: Tx,
  id: Text,
  round: Int,
  minutes: Minutes,
) {
  claim if succeeds {
    saved_book(old db, id) is some(was)
      and saved_book(db, id) is some(saved)
      and was.round == round
      and saved.deadline == max(was.deadline, tx.now) + 1m * minutes
  }

  rounds.extend(staff, edit db, edit tx, id, round, minutes)
}

pub fn stop_leaves_what_was_secured(
  staff: Staff,
  edit db: State,
  edit tx: Tx,
  id: Text,
  round: Int,
) {
  claim succeeds
    == (old db.auctions.has(id)
      and access.runs(old db, tx.user_id, tx.role, id)
      and saved_book(old db, id) is some(was)
      and was.stage == :between_rounds
      and round == was.round)
  claim if succeeds {
    saved_book(old db, id) is some(was)
      and saved_book(db, id) is some(saved)
      and saved.stage == :finished
      and saved.is_stopped
      and saved.positions == was.positions
      and every position in saved.positions { position.won() == position.secured() }
  }

  rounds.stop(staff, edit db, edit tx, id, round)
}
