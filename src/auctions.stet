// An auctioneer publishes an auction, and may change or delete it until round 1 opens.
import calls { Edit, Seen }
import server/backend { Staff, Tx }
import ../share/schedule { Schedule }
import ../share/terms { Terms }
import ./access { saved_schedule }
import ./hold_mail
import ./state { Auction, State }

export mutation add(_staff: Staff, edit db: State, edit tx: Tx, terms: Terms) -> Text {
  check_start(terms, tx.now)
  id = tx.new_id()
  db.auctions.insert(id, Auction { terms })
  id
}

export query terms_to_edit(staff: Staff, db: State, id: Text) -> Terms {
  access.check_runs(db, staff.id, staff.role, id)
  access.terms_before_start(db, id)
}

export mutation update(
  _staff: Staff,
  edit db: State,
  edit tx: Tx,
  id: Text,
  change: Edit<Terms>,
) -> Terms {
  access.check_runs(db, tx.user_id, tx.role, id)
  saved = access.terms_before_start(db, id)
  terms = change.over(saved)
  if terms.starts != saved.starts { check_start(terms, tx.now) }
  db.auctions.put(id, Auction { terms })

  // A schedule is an offer on the terms that its buyer saw.
  if terms.without_start() != saved.without_start() { hold_schedules(edit db, edit tx, id) }
  terms
}

// Mails each buyer whose schedule wasn't on hold already.
fn hold_schedules(edit db: State, edit tx: Tx, id: Str) {
  spec before = db
  keys = db.schedules.all().under(id).keys()
  for done, (_, buyer_id) in keys {
    invariant every i in 0..done { saved_schedule(db, id, keys[i].1)?.is_on_hold != false }
    invariant every key: (Text, Text) {
      db.schedules.row(key) == before.schedules.row(key)
        or (key.0 == id
          and db.schedules.row(key)?.owner == key.1
          and saved_schedule(before, id, key.1) is some(was)
          and saved_schedule(db, id, key.1) == Schedule { ..was, is_on_hold: true })
    }

    if access.hold_schedule(edit db, id, buyer_id) { hold_mail.queue(edit tx, id, buyer_id) }
  }
}

export mutation delete(_staff: Staff, edit db: State, edit tx: Tx, id: Text, seen: Seen<Terms>) {
  access.check_runs(db, tx.user_id, tx.role, id)
  seen.check_unchanged(access.terms_before_start(db, id))
  for key in db.entries.all().under(id).keys() { db.entries.remove(key) }
  for key in db.kept_limits.all().under(id).keys() { db.kept_limits.remove(key) }
  for key in db.schedules.all().under(id).keys() { db.schedules.remove(key) }
  db.auctions.remove(id)
}

fn check_start(terms: Terms, now: Moment) {
  if terms.starts is some(starts) and starts < now {
    fail calls.invalid("That time has already passed.", field: "starts")
  }
}
