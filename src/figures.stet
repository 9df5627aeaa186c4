// The parts of a book that a buyer and an auctioneer are shown.
import ../share/lots { Lot }
import ../share/units { Price, Tons }
import ./book { Book, Stage }
import ./position { Line, Position }

pub type Phase = upcoming | under_way | finished

// The latest round.
pub data Round { number: Int, price: Price, deadline: Moment, stage: Stage }

pub data BuyerFigures {
  round: Round,
  demand: Tons,
  secured: Tons,
  answer: Tons?,
  standing_price: Price?,
  history: List<Line>,
  lots: List<Lot>,
  total_demands: List<Int>,  // One for each closed round, or none at all if the terms hide them.
}

pub fn BuyerFigures.owes_answer(self) -> Bool {
  @round.stage is :open and @answer is none and @secured < @demand
}

// A buyer who is `settled` has secured all that they still want, and has nothing to answer.
pub type Response = awaited | answered | settled

// A buyer as the auctioneer sees them, which is without their open answer or standing price.
pub data Bidder {
  key id: Text,
  name: Text,
  response: Response,
  history: List<Line>,
  lots: List<Lot>,
}

pub data DeskFigures { round: Round, bidders: List<Bidder>, total_demands: List<Int> }

pub fn for_buyer(book: Book, seat: Size, shows_total_demand: Bool) -> BuyerFigures {
  position = book.positions[seat]
  BuyerFigures {
    round: latest_round(book),
    demand: position.demand(),
    secured: position.secured(),
    answer: position.answer,
    standing_price: position.standing_price,
    history: position.history,
    lots: position.lots(),
    total_demands: if shows_total_demand { total_demands(book) } else { [] },
  }
}

pub fn for_auctioneer(book: Book, name_of: fn(Str) -> Text) -> DeskFigures {
  bidders = book.positions.map(position => Bidder {
    id: position.buyer_id,
    name: name_of(position.buyer_id),
    response: response_of(position),
    history: position.history,
    lots: position.lots(),
  })

  DeskFigures { round: latest_round(book), bidders, total_demands: total_demands(book) }
}

fn latest_round(book: Book) -> Round {
  Round { number: book.round, price: book.price, deadline: book.deadline, stage: book.stage }
}

fn response_of(position: Position) -> Response {
  if not position.has_choice() { return :settled }
  if position.owes_answer() { :awaited } else { :answered }
}

fn total_demands(book: Book) -> List<Int> {
  List.filled_by(book.rounds_closed(), i => book.positions.sum(it => it.history[i].asked))
}
