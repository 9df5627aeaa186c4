import random
import ../share/units { Dollars, max_tons }

const start = Moment.epoch()

// Round 1 of an auction of 100 tons, which is open for ten minutes at $10.
fn new_book(buyers: Int, supply: SomeTons = 100) -> Book {
  Book(supply, List.filled_by(buyers, i => Buyer { id: "{i}", limit: max_tons }), 10, start + 10m)
}

// Round 1 has closed, with both buyers asking for 70 tons and so securing 30.
fn after_round_one() -> Book { played([[70, 70]]) }

// Plays a round for each list of answers, at $10, $11 and so on.
fn played(rounds: [List<Tons>], supply: SomeTons = 100, ticks: [Bool] = []) -> Book {
  var book = new_book(rounds[0].size, supply)
  for seat, is_ticked in ticks { book.set_avoids_remainder(seat, is_ticked) }
  for i, answers in rounds {
    if i > 0 { book.open_round(i + 1, book.price + 1, start + 10m) }
    for seat, tons in answers { book.answer(seat, i + 1, tons, start) }
    book.close_round(i + 1, start)
  }

  book
}

// Each buyer's lots, as in "10 at 11.00, 5 at 12.00".
fn lots_of(book: Book) -> List<Text> {
  book.positions.map(it => it.lots().map(lot => "{lot.tons} at {lot.price}").join(", "))
}

fn in_round_two() -> Book {
  var book = after_round_one()
  book.open_round(2, 11, start + 10m)
  book
}

test "an answer can be corrected either way until the deadline" {
  var book = in_round_two()
  for tons in [30, 70, 50] { book.answer(1, 2, tons, start + 10m - 1ms) }
  expect book.answer(1, 2, 60, start + 10m) fails e
    and e.message == "Time is up for round 2, so that quantity wasn't taken."
  expect book.positions.map(it => it.answer) == [none, some(50)]
}

test "demand can't rise, pass a buyer's limit, or drop below what's secured" {
  var book = in_round_two(), first = new_book(2)
  expect book.answer(0, 2, 71, start) fails e
    and e.message == "Demand can't rise, so ask for 70 t or less."
  expect book.answer(0, 2, 29, start) fails e
    and e.message == "You've secured 30 t, so you can't ask for less."
  expect first.answer(0, 1, 101, start) fails e
    and e.message == "That's over your limit, so ask for 100 t or less."
}

test "a quantity for any round but the open one is refused" {
  var book = in_round_two(), paused = after_round_one()
  closed = "Round 1 has closed, so that quantity wasn't taken."
  expect book.answer(0, 1, 50, start) fails e and e.message == closed
  expect paused.answer(0, 1, 50, start) fails e and e.message == closed
  expect book.answer(0, 3, 50, start) fails e and e.message == "Round 3 hasn't opened."
}

test "rounds open in order, each at a higher price" {
  var book = after_round_one()
  expect book.open_round(2, each(9.99, 10), start) fails e
    and e.message == "The price has to rise above $10.00."
  expect book.open_round(3, 11, start) fails e and e.message == "Round 1 comes first."
  book.open_round(2, 10.01, start)
  expect book.open_round(2, 12, start) fails e and e.message == "Round 2 has already been opened."
  expect book.open_round(3, 12, start) fails e and e.message == "Round 2 comes first."
}

test "a standing price answers up to and at itself, with the demand as it then stands" {
  var book = new_book(4)
  for seat in 0..4 { book.answer(seat, 1, 60 + seat, start) }
  book.set_standing_price(0, 10.99)
  book.set_standing_price(1, 11)
  book.set_standing_price(2, 11.01)
  book.close_round(1, start)
  book.open_round(2, 11, start + 10m)
  expect book.positions.map(it => it.answer) == [none, some(61), some(62), none]
}

test "more time can be given in the open round, and none can be taken away" {
  var book = in_round_two()
  book.extend(2, start + 15m)
  book.extend(2, start + 1m)
  expect book.deadline == start + 15m
  expect book.extend(1, start + 20m) fails e and e.message == "Round 1 isn't open."
}

// ## Closing a round

test "buyers secure what their rivals leave, and the remainder goes to those who cut back" {
  book = played([[80, 60, 50], [70, 50, 40], [70, 35, 20], [70, 15, 10]])

  // Demand ends 5 tons short. The cuts of 20 and 10 share that at round 3's price.
  expect lots_of(book) == [
    "10 at 11.00, 35 at 12.00, 25 at 13.00",
    "10 at 12.00, 3 at 12.00, 5 at 13.00",
    "2 at 12.00, 10 at 13.00",
  ]
  expect book.stage is :finished and book.sold() == 100
}

test "if demand fits in round 1, everyone gets what they asked for and the rest is unsold" {
  book = played([[30, 0, 45]])
  expect lots_of(book) == ["30 at 10.00", "", "45 at 10.00"]
  expect book.stage is :finished and book.sold() == 75
}

test "one ton too many means another round, and an exact fit leaves no remainder" {
  expect played([[51, 50]]).stage is :between_rounds
  expect lots_of(played([[51, 50], [50, 50]])) == ["50 at 10.00", "49 at 10.00, 1 at 11.00"]
}

test "if everyone walks away, nobody pays the price that they turned down" {
  expect lots_of(played([[100, 100, 100], [0, 0, 0]]))
    == ["33 at 10.00", "33 at 10.00", "34 at 10.00"]
}

test "a round waits for a silent buyer until the deadline, and they keep what they've secured" {
  var book = in_round_two()
  book.answer(0, 2, 60, start)
  expect book.close_round(2, start + 10m - 1ms) fails e and e.message.contains("still have time")
  book.close_round(2, start + 10m)
  expect lots_of(book) == ["30 at 10.00, 2 at 10.00, 30 at 11.00", "30 at 10.00, 8 at 10.00"]
}

test "a round doesn't wait for a buyer who has dropped out" {
  var book = played([[70, 70, 0]])
  book.open_round(2, 11, start + 10m)
  for seat in 0..2 { book.answer(seat, 2, 70, start) }
  expect book.may_close(start)
}

test "a round closes once, and nothing follows the last" {
  var book = played([[70, 70], [50, 50]])
  expect book.close_round(2, start) fails e and e.message == "Round 2 isn't open."
  expect book.open_round(3, 20, start) fails e and e.message == "The auction has finished."
}

test "the largest auction doesn't overflow" {
  book = played([List.filled(max_buyers, max_tons), List.filled(max_buyers, 1)], max_tons)
  expect book.positions.all(it => it.won() == 50_000)
}

// Hands out the tons one at a time, as the brief words it, and returns each buyer's price for each
// ton. It leaves out the remainder.
fn plain_prices(rounds: [List<Tons>], supply: Int) -> List<List<Dollars>> {
  var prices = List.filled(rounds[0].size, List<Dollars>())
  for i, answers in rounds {
    for seat, asked in answers {
      rivals = answers[..seat].sum() + answers[seat + 1..].sum()
      while prices[seat].size < asked and rivals + prices[seat].size < supply {
        prices[seat].push(Dollars.units(1_000 + 100 * i))
      }
    }
  }

  prices
}

type FewBuyers = Int where 1 <= it <= 6
type SmallSupply = Int where 1 <= it <= 40

test "any auction agrees with a plain model" (buyers: FewBuyers, supply: SmallSupply, seed: u32) {
  var rng = random.new(seed), book = new_book(buyers, supply), rounds = List<List<Tons>>()
  while book.stage is not :finished {
    if not rounds.is_empty() { book.open_round(book.round + 1, book.price + 1, start + 10m) }
    answers: List<Tons> = book.positions.map(it => {
      room = it.demand() - it.secured()
      it.demand() - min(rng.below(room + 1), rng.below(room + 1))
    })

    for seat, tons in answers { book.answer(seat, book.round, tons, start) }
    book.close_round(book.round, start)
    rounds.push(answers)
  }

  for seat, expected in plain_prices(rounds, supply) {
    secured = book.positions[seat].lots().filter(lot => not lot.is_remainder)
    expect secured.flat_map(lot => List.filled(lot.tons, Dollars(lot.price))) == expected
  }

  expect book.sold() == min(supply, rounds[0].sum())
}

test "ticks only move the remainder, and those who made them get it last" (
  buyers: FewBuyers,
  supply: SmallSupply,
  seed: u32,
) {
  var rng = random.new(seed)
  ticks = List.filled_by(buyers, _ => rng.below(2) == 0)
  last: List<Tons> = List.filled_by(buyers, _ => rng.below(supply / buyers + 1))
  rounds: List<List<Tons>> = if buyers == 1 {
    [last]
  } else {
    [List.filled(buyers, Tons(supply)), last]
  }

  (plain, ticked) = (played(rounds, supply), played(rounds, supply, ticks))
  expect ticked.stage is :finished and ticked.sold() == plain.sold()
  expect ticked.positions.map(it => it.history) == plain.positions.map(it => it.history)
  if ticked.positions.any(it => it.avoids_remainder and it.remainder > 0) {
    expect ticked.positions.all(it => it.avoids_remainder or it.remainder == it.last_cut())
  }

  if ticks.all(it => it == ticks[0]) { expect lots_of(ticked) == lots_of(plain) }
}
