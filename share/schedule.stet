// The tons that a buyer wants at each price, which they leave to bid for them.
import json { Json }
import ./units { Price, SomeTons, Tons }

pub const max_steps = 20

// These tons, at any price up to this one.
pub data Step { tons: SomeTons, price: Price }

// One that's on hold answers nothing until its buyer saves it again.
pub data Schedule { steps: List<Step>, is_on_hold: Bool = false }
  where 1 <= steps.size <= max_steps, is_in_order(steps)

pub Schedule is Json  // Its buyer is sent all of it.

// From step to step, prices rise and tons fall.
fn is_in_order(steps: [Step]) -> Bool {
  every i in 1..steps.size {
    steps[i].price > steps[i - 1].price and steps[i].tons < steps[i - 1].tons
  }
}

pub fn Schedule.last_price(self) -> Price { @steps[@steps.size - 1].price }

// The tons of the first step whose price is at least this, and past the last step nothing.
fn Schedule.offer(self, price: Price) -> Tons {
  claim every i, step in @steps {
    if step.price >= price and every j in 0..i { @steps[j].price < price } { result == step.tons }
  }

  claim if @steps.all(step => step.price < price) { result == 0 }

  @steps.first_where(step => step.price >= price)?.tons else 0
}

// What it asks for at `price`, for a buyer who may ask for from `secured` to `demand`. The code,
// the store's rules and the page all go by this.
pub fn Schedule.answer(self, price: Price, secured: Tons, demand: Tons) -> Tons? {
  require secured <= demand
  claim (result is none) == @is_on_hold
  claim if result is some(tons) { tons == max(secured, min(@offer(price), demand)) }

  // It never bids for a new ton unless the buyer wrote that they'd take that many at that price.
  claim if result is some(tons) {
    tons == secured or @steps.any(step => step.tons >= tons and step.price >= price)
  }

  if @is_on_hold { none } else { @offer(price).clamp(secured, demand) }
}

const sample = Schedule { steps: [Step { tons: 800, price: 10.50 }, Step { tons: 500, price: 13 }] }

test "a step holds up to and at its price, and past the last there's nothing" {
  prices: List<Price> = [0.01, 10.50, 10.51, 13, 13.01]
  expect prices.map(price => sample.offer(price)) == [800, 800, 500, 500, 0]
}

test "an answer stays between what's secured and the demand, and none comes on hold" {
  expect sample.answer(10, 0, 700) == 700 and sample.answer(11, 0, 700) == 500
  expect sample.answer(11, 600, 700) == 600 and sample.answer(14, 100, 700) == 100
  expect Schedule { ..sample, is_on_hold: true }.answer(10, 0, 700) is none
}
