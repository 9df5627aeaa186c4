// Buyers ask to take part in an auction, and an auctioneer admits or declines each of them.
import calls { Edit, Seen }
import server/backend { Staff, Tx, User }
import server/private_rows { Private }
import ../share/units { max_buyers, SomeTons }
import ./access
import ./admission { Admission }
import ./state { Entry, State }

// Asking again changes nothing, so it can't undo the auctioneer's decision.
export mutation enter(_user: User, edit db: State, edit tx: Tx, id: Text) {
  access.check_may_enter(db, tx.role, id)
  if db.entries.has((id, tx.user_id)) { return }
  email = tx.members.get(tx.user_id)?.name else panic("they're signed in")
  db.entries.insert((id, tx.user_id), Private(tx.user_id, Entry { email }))
}

export mutation withdraw(_user: User, edit db: State, edit tx: Tx, id: Text) {
  _ = access.terms_before_start(db, id)
  entry = access.own_entry(db, tx.user_id, id)
    else fail calls.not_found("You haven't entered this auction.")
  if entry.admission is :declined {
    fail calls.invalid("The auctioneer has already declined you.")
  }

  keep_limit(edit db, id, tx.user_id, entry.admission)
  db.entries.remove((id, tx.user_id))
  db.schedules.remove((id, tx.user_id))
}

// Call this when an admission ends, so that its limit doesn't end with it.
fn keep_limit(edit db: State, id: Str, buyer_id: Str, admission: Admission) {
  match admission {
    :admitted(some(tons)) => db.kept_limits.put((id, buyer_id), Private(buyer_id, tons))
    :admitted(none) => db.kept_limits.remove((id, buyer_id))
    :waiting | :declined => {}
  }
}

const decided_elsewhere = "That buyer's entry has just changed. Look it over, and try again."

// A buyer gets back any limit that they had, and admitting them twice leaves it as it is.
export mutation admit(
  _staff: Staff,
  edit db: State,
  edit tx: Tx,
  id: Text,
  buyer_id: Text,
  seen: Seen<Admission>,
) {
  entry = entry_to_decide(db, tx, id, buyer_id)
  if entry.admission is :admitted(_) { return }
  seen.check_unchanged(entry.admission, decided_elsewhere)
  admitted =
    access.entries(db, tx.user_id, tx.role, id).count((_, other) => other.admission is :admitted(_))
  if admitted >= max_buyers {
    fail calls.invalid("An auction can have up to {max_buyers} buyers.")
  }

  limit = access.kept_limit(db, tx.user_id, tx.role, id, buyer_id)
  db.kept_limits.remove((id, buyer_id))
  db.entries.put((id, buyer_id), Private(buyer_id, Entry { ..entry, admission: :admitted(limit) }))
}

export mutation decline(
  _staff: Staff,
  edit db: State,
  edit tx: Tx,
  id: Text,
  buyer_id: Text,
  seen: Seen<Admission>,
) {
  entry = entry_to_decide(db, tx, id, buyer_id)
  if entry.admission is :declined { return }
  seen.check_unchanged(entry.admission, decided_elsewhere)
  keep_limit(edit db, id, buyer_id, entry.admission)
  db.entries.put((id, buyer_id), Private(buyer_id, Entry { ..entry, admission: :declined }))
  _ = access.hold_schedule(edit db, id, buyer_id)
}

// With no `tons`, the buyer may ask for the whole supply.
pub data Limit { tons: SomeTons? }

export mutation set_limit(
  _staff: Staff,
  edit db: State,
  edit tx: Tx,
  id: Text,
  buyer_id: Text,
  change: Edit<Limit>,
) -> Limit {
  entry = entry_to_decide(db, tx, id, buyer_id)
  :admitted(tons) = entry.admission else fail calls.invalid("That buyer isn't admitted.")
  limit = change.over(Limit { tons })
  db.entries.put((id, buyer_id), Private(buyer_id, Entry {
    ..entry,
    admission: :admitted(limit.tons),
  }))

  limit
}

fn entry_to_decide(db: State, tx: Tx, id: Str, buyer_id: Str) -> Entry {
  entries = access.entries(db, tx.user_id, tx.role, id)
  _ = access.terms_before_start(db, id)
  entries.get(buyer_id) else fail calls.not_found("That buyer has withdrawn.")
}
