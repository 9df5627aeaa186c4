// How one saved book may follow another. `State.rules` holds every change to these. They don't call
// the functions that change a book, since a slip in one of those would then be in the rule too.
import ../share/schedule { Schedule }
import ../share/terms { Terms }
import ../share/units { Price, Tons }
import ./book { Book }
import ./position { Position }
import ./remainder { is_fair_share }

// Closed rounds are never rewritten, so secured tons keep their price, and a finished auction never
// changes. Each position's own rule then keeps demand from rising in the rounds that are added.
pub fn keeps_settled(before: Book, after: Book) -> Bool {
  after.supply == before.supply
    and after.positions.size == before.positions.size
    and (before.stage is not :finished or after == before)
    and every i in 0..before.positions.size { after.positions[i].builds_on(before.positions[i]) }
}

pub fn has_same_clock(before: Book, after: Book) -> Bool {
  after.round == before.round
    and after.price == before.price
    and after.deadline == before.deadline
    and after.stage == before.stage
}

// A round keeps the price that was announced, and its deadline only gets later. Once it has closed
// it stays closed, and unless the auction is stopped, the next one opens at a higher price, with
// time to answer.
pub fn keeps_clock(before: Book, after: Book, now: Moment) -> Bool {
  if before.stage is :open {
    return after.round == before.round
      and after.price == before.price
      and after.deadline >= before.deadline
  }

  has_same_clock(before, after)
    or after.is_stopped
    or (after.round - 1 == before.round and after.price > before.price and gives_time(after, now))
}

// Otherwise a round could be opened and closed before anyone could answer.
fn gives_time(book: Book, now: Moment) -> Bool { book.stage is :open and book.deadline >= now + 1m }

// A round closes only when nobody who has a choice still has time to answer, and it records what
// each buyer had sent. Silence counts as asking for what they've secured.
pub fn closes_on_answers(before: Book, after: Book, now: Moment) -> Bool {
  if not is_closing(before, after) { return true }
  after.positions.size == before.positions.size and every i, was in before.positions {
    (now >= before.deadline or was.answer is not none or was.secured() == was.demand())
      and after.positions[i].demand() == was.asking()
  }
}

// Each buyer secures what their rivals leave, up to what they asked for, and the auction ends just
// when demand fits.
pub fn secures_what_is_left(before: Book, after: Book) -> Bool {
  if not is_closing(before, after) { return true }
  total = before.positions.sum(was => was.asking())
  (after.stage is :finished) == (total <= before.supply)
    and after.positions.size == before.positions.size
    and every i, was in before.positions {
      rivals = total - was.asking()
      after.positions[i].secured() == min(was.asking(), max(0, before.supply - rivals))
    }
}

// When demand fits after round 1, every ton is sold. The remainder goes first to the buyers who
// don't avoid it, up to their cuts, and each group shares in proportion to its cuts.
pub fn shares_remainder(before: Book, after: Book) -> Bool {
  total = before.positions.sum(was => was.asking())
  if not is_closing(before, after) or before.round == 1 or total > before.supply { return true }
  all_cuts = before.positions.sum(was => was.demand()) - total
  willing_cuts =
    before.positions.sum(was => if was.avoids_remainder { 0 } else { was.demand() - was.asking() })
  after.sold() == before.supply
    and has_fair_shares(
      before.positions,
      after.positions,
      before.supply - total,
      willing_cuts,
      all_cuts,
    )
}

fn has_fair_shares(
  before: [Position],
  after: [Position],
  remainder: Tons,
  willing_cuts: Int,
  all_cuts: Int,
) -> Bool {
  claim never panics
  claim result
    == (after.size == before.size and every i, was in before {
      cut = was.demand() - was.asking()
      is_fair_share(
        after[i].remainder,
        remainder,
        cut,
        was.avoids_remainder,
        willing_cuts,
        all_cuts,
      )
    })

  after.size == before.size and every i, was in before {
    (share, cut) = (after[i].remainder, was.demand() - was.asking())
    match (remainder < willing_cuts, was.avoids_remainder) {
      (true, true) => share == 0
      (true, false) => (i128(share) * willing_cuts - remainder * cut).abs() < willing_cuts
      (false, false) => share == cut
      (false, true) => {
        (left, other_cuts) = (i128(remainder) - willing_cuts, i128(all_cuts) - willing_cuts)
        (other_cuts * share - left * cut).abs() < other_cuts
      }
    }
  }
}

fn is_closing(before: Book, after: Book) -> Bool {
  before.stage is :open and after.stage is not :open
}

// An auction is only stopped between rounds, and that changes nobody's tons or prices.
pub fn stops_as_it_stands(before: Book, after: Book) -> Bool {
  if after.is_stopped == before.is_stopped { return true }
  before.stage is :between_rounds and after == Book { ..before, stage: :finished, is_stopped: true }
}

// Round 1 opens as the terms told the buyers that it would.
pub fn opens_as_announced(book: Book, terms: Terms, now: Moment) -> Bool {
  book.round == 1
    and book.supply == terms.supply
    and book.price == terms.opening_price
    and (terms.starts is not some(starts) or starts <= now)
    and gives_time(book, now)
}

// A buyer with two seats would be their own rival.
pub fn has_one_seat_each(book: Book) -> Bool {
  every i in 0..book.positions.size {
    every j in 0..i { book.positions[i].buyer_id != book.positions[j].buyer_id }
  }
}

// A new book comes with its buyers' schedules' answers, and with nothing else said for them.
// `schedule_of` takes a buyer's id.
pub inline fn has_only_scheduled_answers(
  book: Book,
  now: Moment,
  schedule_of: fn(Str) -> Schedule?,
) -> Bool {
  book.positions.all(position => {
    position.answer == scheduled_answer(position, schedule_of(position.buyer_id), book, now)
      and position.standing_price is none
  })
}

// Only a buyer, their standing price or their schedule can answer for them. When a round opens or
// gets more time, those two have to, or the buyer would drop out without knowing.
pub inline fn has_only_own_answers(
  before: Book,
  after: Book,
  user_id: Str,
  now: Moment,
  schedule_of: fn(Str) -> Schedule?,
) -> Bool {
  if after.stage is not :open { return true }
  has_same_time = after.round == before.round and after.deadline == before.deadline
  after.positions.size == before.positions.size and every i in 0..before.positions.size {
    (was, answer) = (before.positions[i], after.positions[i].answer)
    given = if after.round == before.round { was.answer } else { standing_answer(was, after.price) }
    (has_same_time
        and (answer == was.answer or (was.buyer_id == user_id and now < before.deadline)))
      or answer == (given else scheduled_answer(was, schedule_of(was.buyer_id), after, now))
  }
}

pub fn has_only_own_standing_prices(before: Book, after: Book, user_id: Str) -> Bool {
  after.positions.size == before.positions.size and every i, was in before.positions {
    was.buyer_id == user_id or after.positions[i].standing_price == was.standing_price
  }
}

pub fn has_only_own_remainder_choices(before: Book, after: Book, user_id: Str) -> Bool {
  after.positions.size == before.positions.size and every i, was in before.positions {
    was.buyer_id == user_id or after.positions[i].avoids_remainder == was.avoids_remainder
  }
}

pub fn sets_no_standing_price(before: Book, after: Book) -> Bool {
  after.positions.size == before.positions.size and every i, was in before.positions {
    after.positions[i].standing_price is none
      or after.positions[i].standing_price == was.standing_price
  }
}

fn scheduled_answer(position: Position, schedule: Schedule?, book: Book, now: Moment) -> Tons? {
  if now >= book.deadline { return none }
  schedule?.answer(book.price, position.secured(), position.demand())
}

fn standing_answer(position: Position, price: Price) -> Tons? {
  highest = try position.standing_price
  if price <= highest { position.demand() } else { none }
}
