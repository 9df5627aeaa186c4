import ../share/units { max_tons }

pub const start = Moment.epoch()

// Round 1 of an auction of 100 tons, which is open for ten minutes at $10.
pub fn new_book(buyers: Int, supply: SomeTons = 100) -> Book {
  Book(supply, List.filled_by(buyers, i => Buyer { id: "{i}", limit: max_tons }), 10, start + 10m)
}

// Round 1 has closed, with both buyers asking for 70 tons and so securing 30.
fn after_round_one() -> Book {
  history = [position.Line { price: 10, asked: 70, secured: 30 }]
  positions = ["ann", "bo"].map(buyer_id => Position { buyer_id, limit: 100, history })
  Book { ..new_book(2), positions, stage: :between_rounds }
}

fn in_round_two() -> Book {
  var book = after_round_one()
  book.open_round(2, 11, start + 10m)
  book
}

test "an answer can be corrected either way until the deadline" {
  var book = in_round_two()
  for tons in [30, 70, 50] { book.answer(1, 2, tons, start + 10m - 1ms) }
  expect book.answer(1, 2, 60, start + 10m) fails e
    and e.message == "Time is up for round 2, so that quantity wasn't taken."
  expect book.positions.map(it => it.answer) == [none, some(50)]
}

test "demand can't rise, pass a buyer's limit, or drop below what's secured" {
  var book = in_round_two(), first = new_book(2)
  expect book.answer(0, 2, 71, start) fails e
    and e.message == "Demand can't rise, so ask for 70 t or less."
  expect book.answer(0, 2, 29, start) fails e
    and e.message == "You've secured 30 t, so you can't ask for less."
  expect first.answer(0, 1, 101, start) fails e
    and e.message == "That's over your limit, so ask for 100 t or less."
}

test "a quantity for any round but the open one is refused" {
  var book = in_round_two(), paused = after_round_one()
  closed = "Round 1 has closed, so that quantity wasn't taken."
  expect book.answer(0, 1, 50, start) fails e and e.message == closed
  expect paused.answer(0, 1, 50, start) fails e and e.message == closed
  expect book.answer(0, 3, 50, start) fails e and e.message == "Round 3 hasn't opened."
}

test "rounds open in order, each at a higher price" {
  var book = after_round_one()
  expect book.open_round(2, each(9.99, 10), start) fails e
    and e.message == "The price has to rise above $10.00."
  expect book.open_round(3, 11, start) fails e and e.message == "Round 1 comes first."
  book.open_round(2, 10.01, start)
  expect book.open_round(2, 12, start) fails e and e.message == "Round 2 has already been opened."
  expect book.open_round(3, 12, start) fails e and e.message == "Round 2 comes first."
}

test "more time can be given in the open round, and none can be taken away" {
  var book = in_round_two()
  book.extend(2, start + 15m)
  book.extend(2, start + 1m)
  expect book.deadline == start + 15m
  expect book.extend(1, start + 20m) fails e and e.message == "Round 1 isn't open."
}
