// What a buyer and an auctioneer are shown of an auction. src/figures.stet picks it out of a book.
import ./history { Line, Stage }
import ./lots { Lot }
import ./units { Price, Tons }

pub type Phase = upcoming | under_way | finished

// The latest round. `is_stopped` says that the auction was stopped after it.
pub data Round {
  number: Int,
  price: Price,
  deadline: Moment,
  stage: Stage,
  is_stopped: Bool = false,
}

pub data BuyerFigures {
  round: Round,
  demand: Tons,
  secured: Tons,
  answer: Tons?,
  standing_price: Price?,
  avoids_remainder: Bool,
  history: List<Line>,
  lots: List<Lot>,
  total_demands: List<Int>,  // One for each closed round, or none at all if the terms hide them.
}

pub fn BuyerFigures.owes_answer(self) -> Bool {
  @round.stage is :open and @answer is none and @secured < @demand
}

// A buyer who is `settled` has secured all that they still want, and has nothing to answer.
pub type Response = awaited | answered | settled

// A buyer as the auctioneer sees them, which is without their open answer, their standing price or
// their choice about the remainder.
pub data Bidder {
  key id: Text,
  name: Text,
  email: Text,  // Two buyers can choose the same name.
  response: Response,
  history: List<Line>,
  lots: List<Lot>,
}

pub data DeskFigures { round: Round, bidders: List<Bidder>, total_demands: List<Int> }
