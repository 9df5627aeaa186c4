// Proves that what a person is sent doesn't depend on anyone else's schedule. privacy.stet says
// how. The answers that a schedule gives are in the book, which bid_privacy.stet covers.
import calls { Edit, Seen }
import server/backend { Staff, Tx, User }
import server/private_rows { Private }
import ../share/schedule { Schedule }
import ../share/terms { Terms }
import ../share/units { Price, Tons }
import ./admission { Admission }
import ./auctions
import ./entries
import ./hold_mail
import ./listings
import ./privacy { are_sent_by, Worlds }
import ./rooms
import ./round_mail
import ./rounds { Lineup, Minutes }
import ./schedules
import ./state { State }
import ./statement
import ./steps { SentStep }

// Whether its owner has this schedule, in place of any other, in the auction with this id.
pub data HiddenSchedule { db: State, user: User, id: Text, owner_id: Text, schedule: Schedule }

fn HiddenSchedule.worlds(self) -> Worlds {
  var changed = copy @db
  changed.schedules.put((@id, @owner_id), Private(@owner_id, @schedule))
  Worlds { first: copy @db, second: changed }
}

// It's hidden from everyone else, including the auctioneer.
spec fn HiddenSchedule.is_hidden(self) -> Bool { @owner_id != @user.id }

// ## Replies and mail

pub fn room_hides_schedules(secret: HiddenSchedule, id: Text) -> ProofOnly<Bool> fails nothing {
  proved require secret.is_hidden()
  claim result

  secret.worlds().read_alike(db => rooms.one(secret.user, db, id))
}

pub fn listing_hides_schedules(secret: HiddenSchedule, id: Text) -> ProofOnly<Bool> fails nothing {
  proved require secret.is_hidden()
  claim result

  secret.worlds().read_alike(db => listings.listing(secret.user, db, id))
}

pub fn sales_hides_schedules(secret: HiddenSchedule, id: Text) -> ProofOnly<Bool> fails nothing {
  proved require secret.is_hidden()
  claim result

  secret.worlds().read_alike(db => statement.winnings(db, secret.user.id, secret.user.role, id))
}

pub fn mail_hides_schedules(
  secret: HiddenSchedule,
  id: Text,
  round: Int,
  now: Moment,
) -> ProofOnly<Bool> fails nothing {
  proved require secret.is_hidden()
  claim result

  secret.worlds().read_alike(
    db => (
      round_mail.reminder(db, secret.user.id, id, round, now),
      hold_mail.compose(db, secret.user.id, id),
    )
  )
}

// ## The calls that look at a schedule

spec fn HiddenSchedule.is_hidden_from_sender(self, tx: Tx, same_tx: Tx) -> Bool {
  @is_hidden() and are_sent_by(@user, tx, same_tx)
}

pub fn update_hides_schedules(
  secret: HiddenSchedule,
  staff: Staff,
  edit tx: Tx,
  edit same_tx: Tx,
  change: Edit<Terms>,
) -> ProofOnly<Bool> fails nothing {
  proved require secret.is_hidden_from_sender(tx, same_tx)
  claim result

  secret.worlds().reply_alike(edit tx, edit same_tx, (db, its_tx) => {
    auctions.update(staff, edit db, edit its_tx, secret.id, change)
  })
}

pub fn decline_hides_schedules(
  secret: HiddenSchedule,
  staff: Staff,
  edit tx: Tx,
  edit same_tx: Tx,
  buyer_id: Text,
  seen: Seen<Admission>,
) -> ProofOnly<Bool> fails nothing {
  proved require secret.is_hidden_from_sender(tx, same_tx)
  claim result

  secret.worlds().reply_alike(edit tx, edit same_tx, (db, its_tx) => {
    entries.decline(staff, edit db, edit its_tx, secret.id, buyer_id, seen)
  })
}

pub fn start_hides_schedules(
  secret: HiddenSchedule,
  staff: Staff,
  edit tx: Tx,
  edit same_tx: Tx,
  seen: Seen<Lineup>,
  minutes: Minutes,
) -> ProofOnly<Bool> fails nothing {
  proved require secret.is_hidden_from_sender(tx, same_tx)
  claim result

  secret.worlds().reply_alike(edit tx, edit same_tx, (db, its_tx) => {
    rounds.start(staff, edit db, edit its_tx, secret.id, seen, minutes)
  })
}

pub fn open_hides_schedules(
  secret: HiddenSchedule,
  staff: Staff,
  edit tx: Tx,
  edit same_tx: Tx,
  round: Int,
  price: Price,
  minutes: Minutes,
) -> ProofOnly<Bool> fails nothing {
  proved require secret.is_hidden_from_sender(tx, same_tx)
  claim result

  secret.worlds().reply_alike(edit tx, edit same_tx, (db, its_tx) => {
    rounds.open(staff, edit db, edit its_tx, secret.id, round, price, minutes)
  })
}

pub fn extend_hides_schedules(
  secret: HiddenSchedule,
  staff: Staff,
  edit tx: Tx,
  edit same_tx: Tx,
  round: Int,
  minutes: Minutes,
) -> ProofOnly<Bool> fails nothing {
  proved require secret.is_hidden_from_sender(tx, same_tx)
  claim result

  secret.worlds().reply_alike(edit tx, edit same_tx, (db, its_tx) => {
    rounds.extend(staff, edit db, edit its_tx, secret.id, round, minutes)
  })
}

pub fn answer_hides_schedules(
  secret: HiddenSchedule,
  edit tx: Tx,
  edit same_tx: Tx,
  round: Int,
  tons: Tons,
  standing_price: Price?,
) -> ProofOnly<Bool> fails nothing {
  proved require secret.is_hidden_from_sender(tx, same_tx)
  claim result

  secret.worlds().reply_alike(edit tx, edit same_tx, (db, its_tx) => {
    rounds.answer(secret.user, edit db, edit its_tx, secret.id, round, tons, standing_price)
  })
}

pub fn save_hides_schedules(
  secret: HiddenSchedule,
  edit tx: Tx,
  edit same_tx: Tx,
  seen: Seen<Terms>,
  steps: List<SentStep>,
) -> ProofOnly<Bool> fails nothing {
  proved require secret.is_hidden_from_sender(tx, same_tx)
  claim result

  secret.worlds().reply_alike(edit tx, edit same_tx, (db, its_tx) => {
    schedules.save(secret.user, edit db, edit its_tx, secret.id, seen, steps)
  })
}
