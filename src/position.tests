fn line(price: Price, asked: Tons, secured: Tons) -> Line { Line { price, asked, secured } }

test "each round's new tons are a lot, and the remainder costs the price before the last" {
  history = [
    line(10, 80, 0), line(11, 70, 15), line(12, 70, 15), line(13, 60, 20), line(14, 30, 30),
  ]
  ann = Position { buyer_id: "ann", limit: 100, history, remainder: 7 }
  expect ann.won() == 37
  expect ann.lots() == [
    Lot { round: 2, tons: 15, price: 11 },
    Lot { round: 4, tons: 5, price: 13 },
    Lot { round: 4, tons: 7, price: 13, is_remainder: true },
    Lot { round: 5, tons: 10, price: 14 },
  ]
}

test "before round 1 has closed, a buyer has nothing and may ask for up to their limit" {
  ann = Position { buyer_id: "ann", limit: 100 }
  expect ann.lots().is_empty() and ann.demand() == 100 and ann.asking() == 0 and ann.owes_answer()
}

test "a history can't have demand that rises, tons that are lost, or a price that doesn't rise" {
  expect is_in_order([line(10, 80, 20), line(11, 80, 20)])
  expect not is_in_order([line(10, 80, 20), line(11, 81, 20)])
  expect not is_in_order([line(10, 80, 20), line(11, 80, 19)])
  expect not is_in_order([line(10, 80, 20), line(10, 80, 20)])
}
