// Where an auction has got to, and how each closed round ended for a buyer.
import ./units { Price, Tons }

// How a round ended for one buyer. `secured` is a running total, so the tons that cost this line's
// price are those that it has over the line before.
pub data Line { price: Price, asked: Tons, secured: Tons } where secured <= asked

pub type Stage = open | between_rounds | finished
