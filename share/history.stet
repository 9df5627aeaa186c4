// Where an auction has got to, and how each closed round ended for a buyer.
import ./units { Price, Tons }

pub type Stage = open | between_rounds | finished

// How a round ended for one buyer. `secured` is a running total, so the tons that cost this line's
// price are those that it has over the line before.
pub data Line { price: Price, asked: Tons, secured: Tons } where secured <= asked

// What any remainder would cost if the open round were the last, which is the price of the round
// before it. Round 1 has no remainder. This is for warnings, and `Position.lots` prices the sale.
pub fn remainder_price(history: [Line]) -> Price? { history.last()?.price }
