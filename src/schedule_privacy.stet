// Proves that what a person is sent doesn't depend on anyone else's schedule. Each proof asks, and
// then saves any schedule for someone else, in place of any that they had, and asks again. The
// answers that it gives are in the book, which privacy.stet covers. Nothing calls this code.
import calls { Edit, Seen }
import server/backend { Staff, Tx, User }
import server/private_rows { Private }
import ../share/schedule { Schedule }
import ../share/terms { Terms }
import ../share/units { Price, Tons }
import ./admission { Admission }
import ./auctions
import ./entries
import ./hold_mail
import ./listings
import ./privacy { outcome }
import ./rooms
import ./round_mail
import ./rounds { Lineup, Minutes }
import ./schedules
import ./state { State }
import ./statement
import ./steps { SentStep }

// A schedule that the user mustn't learn of, in the auction with this id.
pub data Secret { db: State, user: User, id: Text, owner_id: Text, schedule: Schedule }
  where owner_id != user.id

fn Secret.once_saved(self) -> State {
  var changed = copy @db
  changed.schedules.put((@id, @owner_id), Private(@owner_id, @schedule))
  changed
}

// ## Replies and mail

inline fn Secret.is_kept_from<T, E>(self, ask: fn(State) -> T fails E) -> ProofOnly<Bool> {
  changed = @once_saved()
  (from_first, from_second) = (outcome(() => ask(@db)), outcome(() => ask(changed)))
  proof_only(identical(from_first, from_second))
}

pub fn room_hides_schedules(secret: Secret, id: Text) -> ProofOnly<Bool> fails nothing {
  claim result

  secret.is_kept_from(db => rooms.one(secret.user, db, id))
}

pub fn listing_hides_schedules(secret: Secret, id: Text) -> ProofOnly<Bool> fails nothing {
  claim result

  secret.is_kept_from(db => listings.listing(secret.user, db, id))
}

pub fn sales_hides_schedules(secret: Secret, id: Text) -> ProofOnly<Bool> fails nothing {
  claim result

  secret.is_kept_from(db => statement.winnings(db, secret.user.id, secret.user.role, id))
}

pub fn mail_hides_schedules(secret: Secret, id: Text, round: Int, now: Moment) -> ProofOnly<Bool>
    fails nothing {
  claim result

  secret.is_kept_from(
    db => (
      round_mail.reminder(db, secret.user.id, id, round, now),
      hold_mail.compose(db, secret.user.id, id),
    )
  )
}

// ## The calls that look at a schedule

spec fn Secret.is_callers(self, tx: Tx, same_tx: Tx) -> Bool {
  tx.user_id == @user.id
    and (same_tx.user_id, same_tx.role, same_tx.now) == (tx.user_id, tx.role, tx.now)
}

// Whether `call` ends in the same way, with the schedule or without it.
inline fn Secret.is_kept_by<T, E>(
  self,
  edit tx: Tx,
  edit same_tx: Tx,
  call: fn(edit State, edit Tx) -> T fails E,
) -> ProofOnly<Bool> {
  var first = copy @db, second = @once_saved()

  // allow(lost-edit): only how it ends is compared.
  from_first = outcome(() => call(edit first, edit tx))

  // allow(lost-edit): likewise.
  from_second = outcome(() => call(edit second, edit same_tx))
  proof_only(identical(from_first, from_second))
}

pub fn update_hides_schedules(
  secret: Secret,
  staff: Staff,
  edit tx: Tx,
  edit same_tx: Tx,
  change: Edit<Terms>,
) -> ProofOnly<Bool> fails nothing {
  proved require secret.is_callers(tx, same_tx)
  claim result

  secret.is_kept_by(edit tx, edit same_tx, (db, its_tx) => {
    auctions.update(staff, edit db, edit its_tx, secret.id, change)
  })
}

pub fn decline_hides_schedules(
  secret: Secret,
  staff: Staff,
  edit tx: Tx,
  edit same_tx: Tx,
  buyer_id: Text,
  seen: Seen<Admission>,
) -> ProofOnly<Bool> fails nothing {
  proved require secret.is_callers(tx, same_tx)
  claim result

  secret.is_kept_by(edit tx, edit same_tx, (db, its_tx) => {
    entries.decline(staff, edit db, edit its_tx, secret.id, buyer_id, seen)
  })
}

pub fn start_hides_schedules(
  secret: Secret,
  staff: Staff,
  edit tx: Tx,
  edit same_tx: Tx,
  seen: Seen<Lineup>,
  minutes: Minutes,
) -> ProofOnly<Bool> fails nothing {
  proved require secret.is_callers(tx, same_tx)
  claim result

  secret.is_kept_by(edit tx, edit same_tx, (db, its_tx) => {
    rounds.start(staff, edit db, edit its_tx, secret.id, seen, minutes)
  })
}

pub fn open_hides_schedules(
  secret: Secret,
  staff: Staff,
  edit tx: Tx,
  edit same_tx: Tx,
  round: Int,
  price: Price,
  minutes: Minutes,
) -> ProofOnly<Bool> fails nothing {
  proved require secret.is_callers(tx, same_tx)
  claim result

  secret.is_kept_by(edit tx, edit same_tx, (db, its_tx) => {
    rounds.open(staff, edit db, edit its_tx, secret.id, round, price, minutes)
  })
}

pub fn extend_hides_schedules(
  secret: Secret,
  staff: Staff,
  edit tx: Tx,
  edit same_tx: Tx,
  round: Int,
  minutes: Minutes,
) -> ProofOnly<Bool> fails nothing {
  proved require secret.is_callers(tx, same_tx)
  claim result

  secret.is_kept_by(edit tx, edit same_tx, (db, its_tx) => {
    rounds.extend(staff, edit db, edit its_tx, secret.id, round, minutes)
  })
}

pub fn answer_hides_schedules(
  secret: Secret,
  edit tx: Tx,
  edit same_tx: Tx,
  round: Int,
  tons: Tons,
  standing_price: Price?,
) -> ProofOnly<Bool> fails nothing {
  proved require secret.is_callers(tx, same_tx)
  claim result

  secret.is_kept_by(edit tx, edit same_tx, (db, its_tx) => {
    rounds.answer(secret.user, edit db, edit its_tx, secret.id, round, tons, standing_price)
  })
}

pub fn save_hides_schedules(
  secret: Secret,
  edit tx: Tx,
  edit same_tx: Tx,
  seen: Seen<Terms>,
  steps: List<SentStep>,
) -> ProofOnly<Bool> fails nothing {
  proved require secret.is_callers(tx, same_tx)
  claim result

  secret.is_kept_by(edit tx, edit same_tx, (db, its_tx) => {
    schedules.save(secret.user, edit db, edit its_tx, secret.id, seen, steps)
  })
}
