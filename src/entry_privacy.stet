// Proves that a buyer can't tell who else has asked to take part, or what the auctioneer decided.
// privacy.stet says how.
import server/backend { User }
import server/private_rows { Private }
import ../share/units { SomeTons }
import ./listings
import ./privacy { Worlds }
import ./roles { Role }
import ./rooms
import ./round_mail
import ./state { Entry, State }
import ./statement

// Whether a rival has this entry, and any kept limit, in the auction with this id.
pub data HiddenEntry {
  db: State,
  user: User,
  id: Text,
  rival_id: Text,
  entry: Entry,
  kept_limit: SomeTons?,
}

fn HiddenEntry.worlds(self) -> Worlds {
  var changed = copy @db
  changed.entries.put((@id, @rival_id), Private(@rival_id, @entry))
  if @kept_limit is some(tons) {
    changed.kept_limits.put((@id, @rival_id), Private(@rival_id, tons))
  }

  Worlds { first: copy @db, second: changed }
}

// It's hidden from everyone else who doesn't run the auction.
spec fn HiddenEntry.is_hidden(self) -> Bool {
  @rival_id != @user.id
    and (@user.role < Role.auctioneer.rank() or @db.entries.row((@id, @user.id)) is not none)
}

pub fn room_hides_entries(secret: HiddenEntry) -> ProofOnly<Bool> fails nothing {
  proved require secret.is_hidden()
  claim result

  secret.worlds().read_alike(db => rooms.one(secret.user, db, secret.id))
}

pub fn listing_hides_entries(secret: HiddenEntry) -> ProofOnly<Bool> fails nothing {
  proved require secret.is_hidden()
  claim result

  secret.worlds().read_alike(db => listings.listing(secret.user, db, secret.id))
}

pub fn sales_hides_entries(secret: HiddenEntry) -> ProofOnly<Bool> fails nothing {
  proved require secret.is_hidden()
  claim result

  secret.worlds()
    .read_alike(db => statement.winnings(db, secret.user.id, secret.user.role, secret.id))
}

pub fn mail_hides_entries(secret: HiddenEntry, round: Int, now: Moment) -> ProofOnly<Bool>
    fails nothing {
  proved require secret.is_hidden()
  claim result

  secret.worlds().read_alike(db => round_mail.reminder(db, secret.user.id, secret.id, round, now))
}
