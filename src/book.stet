// An auction from its first round to its last. These are plain values and functions, which know
// nothing of accounts or the store.
part closing

import calls
import ../share/history { Line, Stage }
import ../share/schedule { Schedule }
import ../share/securing { secured_tons }
import ../share/units { max_buyers, Price, SomeTons, Tons }
import ./position { Position }
import ./remainder { Cut, is_fair_share, share_by_preference }

pub data Buyer { id: Text, limit: Tons }

// `round`, `price` and `deadline` are the latest round's. A buyer's seat is their place in
// `positions`. Each function below claims that it never panics, which proves that it keeps the
// `where`.
pub data Book {
  supply: SomeTons,
  positions: List<Position>,
  round: Size = 1,
  price: Price,
  deadline: Moment,
  stage: Stage = :open,
  is_stopped: Bool = false,  // Whether an auctioneer finished it before demand fitted.
}
  where round >= 1,
    positions.size <= max_buyers,
    stage is :finished or not is_stopped,
    positions.sum(position => position.won()) <= supply,  // Total sales never exceed the supply.
    every position in positions { is_in_step(position, stage, round, price) },
    stage is :finished or is_contested(positions, supply, rounds_closed(stage, round))

fn rounds_closed(stage: Stage, round: Int) -> Int {
  if stage is :open { round - 1 } else { round }
}

// Whether a buyer has a line for each closed round, and only what the stage allows.
fn is_in_step(position: Position, stage: Stage, round: Int, price: Price) -> Bool {
  position.history.size == rounds_closed(stage, round)
    and (stage is :open or position.answer is none)
    and (stage is :finished or position.remainder == 0)
    and (position.history.last() is not some(line)
      or if stage is :open { line.price < price } else { line.price == price })
}

// While the auction goes on, buyers want more than there is, and none has secured a ton that a
// rival could still get.
fn is_contested(positions: [Position], supply: Tons, rounds_closed: Int) -> Bool {
  total = total_demand(positions)
  (rounds_closed == 0 or total > supply) and positions.all(position => {
    position.secured() <= secured_tons(supply, position.demand(), total)
  })
}

fn total_demand(positions: [Position]) -> Size {
  require positions.size <= max_buyers

  positions.sum(position => position.demand())
}

pub fn Book.rounds_closed(self) -> Int { rounds_closed(@stage, @round) }

// Opens round 1.
pub fn Book.new(supply: SomeTons, buyers: [Buyer], price: Price, deadline: Moment) -> Book {
  require buyers.size <= max_buyers
  claim result.supply == supply and result.price == price and result.deadline == deadline
  claim result.round == 1 and result.stage == :open

  // Each buyer has one seat, with their own limit, and nothing said or won for them.
  claim result.positions.size == buyers.size
  claim every i, buyer in buyers {
    result.positions[i] == Position { buyer_id: buyer.id, limit: min(buyer.limit, supply) }
  }

  claim never panics

  positions = buyers.map(buyer => Position { buyer_id: buyer.id, limit: min(buyer.limit, supply) })
  Book { supply, positions, price, deadline }
}

pub fn Book.sold(self) -> Tons {
  claim result == @positions.sum(position => position.won()) and result <= @supply
  claim never panics

  @positions.sum(position => position.won())
}

pub fn Book.seat_of(self, buyer_id: Str) -> Size? {
  claim if result is some(seat) {
    seat < @positions.size and @positions[seat].buyer_id == buyer_id
  } else {
    every position in @positions { position.buyer_id != buyer_id }
  }

  @positions.find_where(position => position.buyer_id == buyer_id)
}

// Records what the buyer at `seat` would take in `round`, in place of any earlier answer.
pub fn Book.answer(edit self, seat: Int, round: Int, tons: Tons, now: Moment) {
  require 0 <= seat < @positions.size
  spec buyer = old @positions[seat]
  claim succeeds
    == (old @stage == :open
      and round == old @round
      and now < old @deadline
      and buyer.secured() <= tons <= buyer.demand())
  claim if succeeds { @positions[seat] == Position { ..buyer, answer: tons } }
  claim @positions.size == old @positions.size
  claim every i, rival in old @positions { i == seat or @positions[i] == rival }
  claim self == Book { ..old self, positions: @positions }
  claim if fails { self == old self }
  claim never panics

  if round > @round or round < 1 { fail calls.invalid("Round {round} hasn't opened.") }
  if round < @round or @stage is not :open {
    fail calls.invalid("Round {round} has closed, so that quantity wasn't taken.")
  }

  if now >= @deadline {
    fail calls.invalid("Time is up for round {round}, so that quantity wasn't taken.")
  }

  check_quantity(@positions[seat], tons)
  @positions[seat].answer = tons
}

fn check_quantity(position: Position, tons: Tons) {
  (least, most) = (position.secured().with_commas(), position.demand().with_commas())
  if tons < position.secured() {
    fail calls.invalid("You've secured {least} t, so you can't ask for less.", field: "tons")
  }

  if tons > position.demand() {
    reason = if position.history.is_empty() {
      "That's over your limit"
    } else {
      "Demand can't rise"
    }

    fail calls.invalid("{reason}, so ask for {most} t or less.", field: "tons")
  }
}

// Announces the price for `round`, which has to be the next one.
pub fn Book.open_round(edit self, round: Int, price: Price, deadline: Moment) {
  claim succeeds
    == (old @stage == :between_rounds and round == old @round + 1 and price > old @price)
  claim if succeeds {
    self == Book { ..old self, positions: @positions, round, price, deadline, stage: :open }
  }

  claim if fails { self == old self }

  // A standing price repeats its buyer's demand, unless this price is above it. Nobody else is
  // answered for, and nothing else about a buyer changes.
  claim @positions.size == old @positions.size
  claim if succeeds {
    every i, buyer in old @positions {
      stays_in = buyer.standing_price is some(highest) and highest >= price
      @positions[i]
        == Position { ..buyer, answer: if stays_in { some(buyer.demand()) } else { none } }
    }
  }

  claim never panics

  if @stage is :finished { fail calls.invalid("The auction has finished.") }
  if round <= @round { fail calls.invalid("Round {round} has already been opened.") }
  if @stage is :open or round - 1 > @round { fail calls.invalid("Round {@round} comes first.") }
  if price <= @price {
    fail calls.invalid("The price has to rise above ${@price}.", field: "price")
  }

  positions = @positions.map(position => position.at_opening(price))
  prove total_demand(positions) == total_demand(@positions)
  self = Book { ..self, positions, round, price, deadline, stage: :open }
}

// Has later rounds answered with the buyer's demand as it then stands, for as long as their price
// is at most `highest`. With none, the buyer answers each round themselves.
pub fn Book.set_standing_price(edit self, seat: Int, highest: Price?) {
  require 0 <= seat < @positions.size
  claim succeeds == (old @stage != :finished and (highest is not some(price) or price > old @price))
  claim if fails { self == old self }
  claim if succeeds {
    @positions[seat] == Position { ..old @positions[seat], standing_price: highest }
  }

  claim @positions.size == old @positions.size
  claim every i, rival in old @positions { i == seat or @positions[i] == rival }
  claim self == Book { ..old self, positions: @positions }
  claim never panics

  if @stage is :finished { fail calls.invalid("The auction has finished.") }
  if highest is some(price) and price <= @price {
    fail calls.invalid(
      "Enter a price above ${@price}, or leave this blank.",
      field: "standing_price",
    )
  }

  @positions[seat].standing_price = highest
}

// Records whether the buyer at `seat` would rather not have any of the remainder.
pub fn Book.set_avoids_remainder(edit self, seat: Int, avoids_remainder: Bool) {
  require 0 <= seat < @positions.size
  claim succeeds == (old @stage != :finished)
  claim if fails { self == old self }
  claim if succeeds {
    @positions[seat] == Position { ..old @positions[seat], avoids_remainder }
  }

  claim @positions.size == old @positions.size
  claim every i, rival in old @positions { i == seat or @positions[i] == rival }
  claim self == Book { ..old self, positions: @positions }
  claim never panics

  if @stage is :finished { fail calls.invalid("The auction has finished.") }
  @positions[seat].avoids_remainder = avoids_remainder
}

pub fn Book.takes_answers(self, now: Moment) -> Bool {
  claim result == (@stage == :open and now < @deadline)

  @stage is :open and now < @deadline
}

// Has each buyer's schedule answer for them, if the round is taking answers and they have none in.
// `schedules` has each seat's.
pub fn Book.follow_schedules(edit self, schedules: [Schedule?], now: Moment) {
  require schedules.size == @positions.size
  claim self == Book { ..old self, positions: @positions }
  claim @positions.size == old @positions.size
  claim every i, was in old @positions {
    @positions[i] == if @takes_answers(now) { was.following(schedules[i], @price) } else { was }
  }

  claim never panics

  if not @takes_answers(now) { return }
  positions = List.filled_by(@positions.size, i => @positions[i].following(schedules[i], @price))
  prove total_demand(positions) == total_demand(@positions)
  self = Book { ..self, positions }
}

// A schedule that has just been saved ends its buyer's standing price. It answers for them if the
// round is taking answers, and they have none in.
pub fn Book.take_up_schedule(edit self, seat: Int, schedule: Schedule, now: Moment) {
  require 0 <= seat < @positions.size
  spec buyer = Position { ..old @positions[seat], standing_price: none }
  claim @positions[seat]
    == if @takes_answers(now) { buyer.following(schedule, @price) } else { buyer }
  claim @positions.size == old @positions.size
  claim every i, rival in old @positions { i == seat or @positions[i] == rival }
  claim self == Book { ..old self, positions: @positions }
  claim never panics

  @positions[seat].standing_price = none
  if @takes_answers(now) {
    @positions[seat] = @positions[seat].following(schedule, @price)
  }
}

// Gives the buyers until `deadline`, unless they already have longer.
pub fn Book.extend(edit self, round: Int, deadline: Moment) {
  claim succeeds == (old @stage == :open and round == old @round)
  claim if succeeds { @deadline == max(old @deadline, deadline) } else { self == old self }
  claim self == Book { ..old self, deadline: @deadline }
  claim @deadline >= old @deadline  // Nobody loses time that they were given.
  claim never panics

  @check_open(round)
  @deadline = max(@deadline, deadline)
}

// Finishes the auction as it stands after `round`, which has to be the latest, and closed.
pub fn Book.stop(edit self, round: Int) {
  claim succeeds == (old @stage == :between_rounds and round == old @round)
  claim if succeeds {
    self == Book { ..old self, stage: :finished, is_stopped: true }
  } else {
    self == old self
  }

  // Nobody is sold any of the remainder.
  claim if succeeds {
    every position in @positions { position.won() == position.secured() }
  }

  claim never panics

  if @stage is :finished { fail calls.invalid("The auction has finished.") }
  if @stage is :open {
    fail calls.invalid("Round {@round} is open, and has to be closed first.")
  }

  if round != @round {
    fail calls.invalid("The latest round is round {@round}. Look it over, and try again.")
  }

  self = Book { ..self, stage: :finished, is_stopped: true }
}

fn Book.check_open(self, round: Int) {
  if round != @round or @stage is not :open { fail calls.invalid("Round {round} isn't open.") }
}
