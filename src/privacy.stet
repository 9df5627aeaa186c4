// How the privacy proofs work. Each takes a secret, and makes two worlds that differ only in that.
// It then has a user ask the same thing in both, and proves that they can't tell which they're in.
//
// Each kind of secret has a file, with a record that says what the secret is (`worlds`) and whom
// it's hidden from (`is_hidden`). Add a proof there for each new query or request that reads one.
// - bid_privacy.stet: what's in a book. It also proves that a buyer is shown their own lots.
// - entry_privacy.stet: who else has asked to take part, and what was decided about them.
// - schedule_privacy.stet: anyone else's schedule.
//
// Nothing calls any of this code.
import server/backend { Tx, User }
import ./state { State }

pub data Worlds { first: State, second: State }

// A refusal can give a secret away too, so it's compared like any reply.
type Outcome<T, E> = replied(T) | refused(E)

fn outcome<T, E>(call: fn() -> T fails E) -> Outcome<T, E> {
  :replied(call() catch refusal { return :refused(refusal) })
}

// Whether something that only reads, such as a query or a mail, comes out the same in both.
pub inline fn Worlds.read_alike<T, E>(self, ask: fn(State) -> T fails E) -> ProofOnly<Bool> {
  (from_first, from_second) = (outcome(() => ask(@first)), outcome(() => ask(@second)))
  proof_only(identical(from_first, from_second))
}

// Whether a request that makes a change gets the same reply in both. Each world needs its own Tx.
pub inline fn Worlds.reply_alike<T, E>(
  self,
  edit tx: Tx,
  edit same_tx: Tx,
  call: fn(edit State, edit Tx) -> T fails E,
) -> ProofOnly<Bool> {
  var first = copy @first, second = copy @second

  // allow(lost-edit): only how it ends is compared.
  from_first = outcome(() => call(edit first, edit tx))

  // allow(lost-edit): likewise.
  from_second = outcome(() => call(edit second, edit same_tx))
  proof_only(identical(from_first, from_second))
}

// Whether the two are this user's, and were sent with the same role at the same moment.
pub spec fn are_sent_by(user: User, tx: Tx, same_tx: Tx) -> Bool {
  tx.user_id == user.id
    and (same_tx.user_id, same_tx.role, same_tx.now) == (tx.user_id, tx.role, tx.now)
}
