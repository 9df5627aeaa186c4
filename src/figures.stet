// Picks out the parts of a book that a buyer and an auctioneer are shown.
import server/store
import ../share/shown { Bidder, BuyerFigures, DeskFigures, Response, Round }
import ./book { Book }
import ./position { Position }
import ./state { Entry, UserName }

pub fn for_buyer(book: Book, seat: Size, shows_total_demand: Bool) -> BuyerFigures {
  require seat < book.positions.size
  spec own = book.positions[seat]
  claim result.lots == own.lots() and result.history == own.history
  claim result.demand == own.demand() and result.secured == own.secured()
  claim result.answer == own.answer and result.standing_price == own.standing_price
  claim result.avoids_remainder == own.avoids_remainder
  claim result.round == latest_round(book)
  claim result.total_demands == if shows_total_demand { total_demands(book) } else { [] }
  claim never panics

  position = book.positions[seat]
  BuyerFigures {
    round: latest_round(book),
    demand: position.demand(),
    secured: position.secured(),
    answer: position.answer,
    standing_price: position.standing_price,
    avoids_remainder: position.avoids_remainder,
    history: position.history,
    lots: position.lots(),
    total_demands: if shows_total_demand { total_demands(book) } else { [] },
  }
}

pub fn for_auctioneer(
  book: Book,
  names: store.Table<Text, UserName>,
  entries: Map<Text, Entry>,
) -> DeskFigures {
  claim result.bidders.size == book.positions.size
  claim every i, position in book.positions {
    result.bidders[i] == as_bidder(position, names, entries)
  }

  claim result.round == latest_round(book) and result.total_demands == total_demands(book)

  bidders = book.positions.map(position => as_bidder(position, names, entries))
  DeskFigures { round: latest_round(book), bidders, total_demands: total_demands(book) }
}

pub fn as_bidder(
  position: Position,
  names: store.Table<Text, UserName>,
  entries: Map<Text, Entry>,
) -> Bidder {
  Bidder {
    id: position.buyer_id,
    name: names.get(position.buyer_id) else "",
    email: entries.get(position.buyer_id)?.email else panic("only those who entered are seated"),
    response: response_of(position),
    history: position.history,
    lots: position.lots(),
  }
}

fn latest_round(book: Book) -> Round {
  Round {
    number: book.round,
    price: book.price,
    deadline: book.deadline,
    stage: book.stage,
    is_stopped: book.is_stopped,
  }
}

fn response_of(position: Position) -> Response {
  if not position.has_choice() { return :settled }
  if position.owes_answer() { :awaited } else { :answered }
}

pub fn total_demands(book: Book) -> List<Int> {
  claim result.size == book.rounds_closed()
  claim every i in 0..result.size { result[i] == book.positions.sum(it => it.history[i].asked) }
  claim never panics

  List.filled_by(book.rounds_closed(), i => book.positions.sum(it => it.history[i].asked))
}
