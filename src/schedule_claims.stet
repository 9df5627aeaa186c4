// When each call in schedules.stet is taken, and what it saves. As with round_claims.stet, nothing
// calls this code.
import calls { Seen }
import server/backend { Tx, User }
import ../share/terms { Terms }
import ./access { saved_book, saved_schedule }
import ./position { Position }
import ./round_claims { saved_position }
import ./schedules
import ./state { State }
import ./steps { are_acceptable, is_as_sent, SentStep }

// Whether the buyer is waiting or admitted, or has a seat in an auction that hasn't finished.
spec fn has_a_say(db: State, id: Str, buyer_id: Str) -> Bool {
  db.auctions.has(id)
    and if db.books.has(id) {
      saved_position(db, id, buyer_id) is not none and saved_book(db, id)?.stage != :finished
    } else {
      access.own_entry(db, buyer_id, id)?.admission is some(:waiting | :admitted(_))
    }
}

pub fn schedule_is_saved_as_sent(
  user: User,
  edit db: State,
  edit tx: Tx,
  id: Text,
  seen: Seen<Terms>,
  steps: List<SentStep>,
) {
  claim succeeds
    == (has_a_say(old db, id, tx.user_id)
      and (old db.auctions.row(id))?.terms is some(terms)
      and Terms { ..seen.value, starts: none } == Terms { ..terms, starts: none }
      and are_acceptable(steps, saved_book(old db, id)?.price else terms.opening_price))
  claim if succeeds {
    saved_schedule(db, id, tx.user_id) is some(saved) and is_as_sent(saved, steps)
  }

  // It ends any standing price, and answers just if the round is taking answers and none is in.
  claim if succeeds
      and saved_book(old db, id) is some(was)
      and saved_position(old db, id, tx.user_id) is some(buyer) {
    given = saved_schedule(db, id, tx.user_id)?.answer(was.price, buyer.secured(), buyer.demand())
    is_due = was.stage == :open and tx.now < was.deadline and buyer.answer is none
    saved_position(db, id, tx.user_id) == Position {
      ..buyer,
      standing_price: none,
      answer: if is_due { given } else { buyer.answer },
    }
  }

  spec before = db
  schedules.save(user, edit db, edit tx, id, seen, steps)
  prove saved_book(db, id)?.seat_of(tx.user_id) == saved_book(before, id)?.seat_of(tx.user_id)
}

pub fn removing_keeps_the_answer(user: User, edit db: State, edit tx: Tx, id: Text) {
  claim succeeds == has_a_say(old db, id, tx.user_id)
  claim if succeeds { saved_schedule(db, id, tx.user_id) is none }
  claim saved_book(db, id) == saved_book(old db, id)

  schedules.remove(user, edit db, edit tx, id)
}
