// What buyers win, and what it costs them.
import ./units { Dollars, Price, Tons }

// Tons that were won at one price. `round` is the one that had that price.
pub data Lot { round: Int, tons: Tons, price: Price, is_remainder: Bool = false }

pub fn Lot.cost(self) -> Dollars { Dollars(@price) * @tons }

pub fn total_tons(lots: [Lot]) -> Int { lots.sum(lot => lot.tons) }
pub fn total_cost(lots: [Lot]) -> Dollars { lots.sum(lot => lot.cost()) }

// To the nearest cent, or none if there are no tons.
pub fn average_price(lots: [Lot]) -> Dollars? {
  tons = total_tons(lots)
  if tons > 0 { total_cost(lots).div(tons, :half_up) } else { none }
}

test "the average price is weighted by tons" {
  lots = [Lot { round: 1, tons: 1, price: 10 }, Lot { round: 2, tons: 2, price: 11 }]
  expect total_cost(lots) == 32 and average_price(lots) == 10.67
  expect average_price([]) is none
}
