// What a buyer and an auctioneer are shown of an auction. src/figures.stet picks it out of a book.
import ./history { Line, remainder_price, Stage }
import ./lots { Lot }
import ./units { Price, Tons }

pub type Phase = upcoming | under_way | finished

// The latest round. `is_stopped` says that the auction was stopped after it.
pub data Round {
  number: Int,
  price: Price,
  deadline: Moment,
  stage: Stage,
  is_stopped: Bool = false,
}

pub data BuyerFigures {
  round: Round,
  demand: Tons,
  secured: Tons,
  answer: Tons?,
  standing_price: Price?,
  avoids_remainder: Bool,
  history: List<Line>,
  lots: List<Lot>,
  total_demands: List<Int>,  // One for each closed round, or none at all if the terms hide them.
}

// They've secured all that they still want, and demand can't rise, so they have no more to answer.
pub fn BuyerFigures.has_stopped_bidding(self) -> Bool { @secured == @demand }

pub fn BuyerFigures.owes_answer(self) -> Bool {
  @round.stage is :open and @answer is none and not @has_stopped_bidding()
}

pub fn BuyerFigures.remainder_price(self) -> Price? { remainder_price(@history) }

// A buyer who is `settled` has secured all that they still want, and has nothing to answer.
pub type Response = awaited | answered | settled

// A buyer as the auctioneer sees them, which is without their open answer, their standing price or
// their choice about the remainder.
pub data Bidder {
  key id: Text,
  name: Text,
  email: Text,  // Two buyers can choose the same name.
  response: Response,
  history: List<Line>,
  lots: List<Lot>,
}

pub data DeskFigures { round: Round, bidders: List<Bidder>, total_demands: List<Int> }

// `round` counts from 1, and has to have closed.
pub fn DeskFigures.closed_price(self, round: Int) -> Price { @any_history()[round - 1].price }

pub fn DeskFigures.remainder_price(self) -> Price? { remainder_price(@any_history()) }

// An auction has at least one buyer, and each has a line for every closed round, even once they've
// stopped bidding. So the first one's history has the same prices as anyone else's.
fn DeskFigures.any_history(self) -> [Line] { @bidders[0].history }
