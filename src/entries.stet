// Buyers ask to take part in an auction, and an auctioneer admits or declines each of them.
import calls
import server/backend { Staff, Tx, User }
import server/private_rows { Private }
import ../share/units { max_buyers, SomeTons }
import ./access
import ./admission { Admission }
import ./state { Entry, State }

// Asking again changes nothing, so it can't undo the auctioneer's decision.
export mutation enter(user: User, edit db: State, edit tx: Tx, id: Text) {
  access.check_may_enter(db, user, id)
  if db.entries.has((id, tx.user_id)) { return }
  email = tx.members.get(tx.user_id)?.name else panic("they're signed in")
  db.entries.insert((id, tx.user_id), Private(tx.user_id, Entry { email }))
}

export mutation withdraw(_user: User, edit db: State, edit tx: Tx, id: Text) {
  _ = access.terms_before_start(db, id)
  entry = access.own_entry(db, tx.user_id, id)
    else fail calls.not_found("You haven't entered this auction.")
  if entry.admission is :declined {
    fail calls.invalid("The auctioneer has already declined you.")
  }

  db.entries.remove((id, tx.user_id))
}

// With no `limit`, the buyer may ask for the whole supply.
export mutation admit(
  _staff: Staff,
  edit db: State,
  edit tx: Tx,
  id: Text,
  buyer_id: Text,
  limit: SomeTons?,
) {
  decide(edit db, tx, id, buyer_id, :admitted(limit))
}

export mutation decline(_staff: Staff, edit db: State, edit tx: Tx, id: Text, buyer_id: Text) {
  decide(edit db, tx, id, buyer_id, :declined)
}

fn decide(edit db: State, tx: Tx, id: Str, buyer_id: Str, admission: Admission) {
  entries = access.entries(db, tx.user_id, tx.role, id)
  _ = access.terms_before_start(db, id)
  entry = entries.get(buyer_id) else fail calls.not_found("That buyer has withdrawn.")
  others =
    entries.count((other_id, other) => other_id != buyer_id and other.admission is :admitted(_))
  if admission is :admitted(_) and others >= max_buyers {
    fail calls.invalid("An auction can have up to {max_buyers} buyers.")
  }

  db.entries.put((id, buyer_id), Private(buyer_id, Entry { ..entry, admission }))
}
