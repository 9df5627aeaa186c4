// How one saved book may follow another. `State.rules` holds every change to these.
import ./book { Book }

// Closed rounds are never rewritten, so secured tons keep their price, and a finished auction never
// changes. Each position's own rule then keeps demand from rising in the rounds that are added.
pub fn keeps_settled(before: Book, after: Book) -> Bool {
  after.supply == before.supply
    and after.positions.size == before.positions.size
    and (before.stage is not :finished or after == before)
    and every i in 0..before.positions.size { after.positions[i].builds_on(before.positions[i]) }
}

pub fn has_same_clock(before: Book, after: Book) -> Bool {
  after.round == before.round
    and after.price == before.price
    and after.deadline == before.deadline
    and after.stage == before.stage
}

// Within a round, an answer is only changed by its buyer, and only before the deadline.
pub fn has_only_own_answer(before: Book, after: Book, user_id: Str, now: Moment) -> Bool {
  if after.round != before.round or after.stage != before.stage { return true }
  after.positions.size == before.positions.size and every i in 0..before.positions.size {
    after.positions[i].answer == before.positions[i].answer
      or (before.positions[i].buyer_id == user_id and now < before.deadline)
  }
}
