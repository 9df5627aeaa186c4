// Mail to a buyer whose schedule has been put on hold by new terms. It has none of its figures.
import json { Json }
import server/backend { Tx }
import server/jobs
import ./access
import ./buyer_mail { Letter }
import ./state { database, State }

data Hold { auction_id: Text, buyer_id: Text }

Hold is Json { is_saved = true }

data Holds {}

Holds is jobs.Queue {
  name = "hold_notices"
  Value = Hold
}

pub fn queue(edit tx: Tx, auction_id: Str, buyer_id: Str) {
  Holds {}.add(edit tx, auction_id, Hold { auction_id, buyer_id })
}

pub fn send_queued() {
  buyer_mail.send_queued(
    Holds {},
    hold => compose(database.state(), hold.buyer_id, hold.auction_id),
  )
}

// Returns none once the schedule is off hold or gone, or the auction has finished.
pub fn compose(db: State, buyer_id: Str, id: Str) -> Letter? {
  title = try db.auctions.get(id)?.terms.title
  if not access.is_on_hold(db, buyer_id, id) or access.phase(db, id) is :finished { return none }
  Letter {
    buyer_id,
    auction_id: id,
    subject: "Your schedule for {title} is on hold",
    text: "The auctioneer has changed the terms, so your schedule won't answer for you until you save it again. Look the terms over here:",
  }
}
