// The list of auctions, and their terms.
import calls
import server/backend { Staff, Tx, User }
import ./state { Auction, State }
import ./terms { Terms }

pub data Listing { key id: Text, terms: Terms }

// Gives the newest first.
export query list(_user: User, db: State) -> List<Listing> {
  db.auctions.all().reversed().map(row => Listing { id: row.key(), terms: row.value().terms })
}

export mutation add(_staff: Staff, edit db: State, edit tx: Tx, terms: Terms) -> Text {
  check_start(terms, tx.now)
  id = tx.new_id()
  db.auctions.insert(id, Auction { terms })
  id
}

fn check_start(terms: Terms, now: Moment) {
  if terms.starts is some(starts) and starts < now {
    fail calls.invalid("That time has already passed.", field: "starts")
  }
}
