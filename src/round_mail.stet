// Mail to buyers who aren't at their screens: that a round needs their answer, or that the auction
// has finished. It never has a quantity in it.
import json { Json }
import server/backend { Tx }
import server/jobs
import ./access
import ./book { Book }
import ./buyer_mail { Letter }
import ./state { database, State }

data Notice { auction_id: Text, buyer_id: Text, round: Int, is_result: Bool }

Notice is Json { is_saved = true }

data Notices {}

Notices is jobs.Queue {
  name = "round_notices"
  Value = Notice
}

// Call this in the change that opens or closes a round, has it take answers again, or stops the
// auction.
pub fn queue(edit tx: Tx, auction_id: Str, book: Book) {
  is_result = book.stage is :finished
  for position in book.positions {
    if is_result or (book.stage is :open and position.owes_answer()) {
      notice = Notice { auction_id, buyer_id: position.buyer_id, round: book.round, is_result }
      Notices {}.add(edit tx, auction_id, notice)
    }
  }
}

pub fn send_queued() {
  buyer_mail.send_queued(Notices {}, notice => compose(database.state(), notice, Clock.now()))
}

fn compose(db: State, notice: Notice, now: Moment) -> Letter? {
  Notice { auction_id, buyer_id, round, is_result } = notice
  if not is_result { return reminder(db, buyer_id, auction_id, round, now) }

  title = try db.auctions.get(auction_id)?.terms.title
  Letter {
    buyer_id,
    auction_id,
    subject: "{title} has finished",
    text: "The auction is over. See what you won, and at what prices:",
  }
}

// The only mail that's made from a book.
pub fn reminder(db: State, buyer_id: Str, id: Str, number: Int, now: Moment) -> Letter? {
  title = try db.auctions.get(id)?.terms.title
  figures = try access.buyer_figures(db, buyer_id, id)
  round = figures.round
  if round.number != number or not figures.owes_answer() or now >= round.deadline { return none }

  remainder = if figures.remainder_price() is some(price) {
    " If this round is the last, you may still be sold some or all of the tons you give up, at ${price}."
  } else {
    ""
  }

  Letter {
    buyer_id,
    auction_id: id,
    subject: "Round {round.number} of {title} is open",
    text: "The price is ${round.price} a ton, and you have {in_words(round.deadline - now)} to answer. If you don't, your demand falls to the tons that you've secured.{remainder}",
  }
}

fn in_words(left: Duration) -> Text {
  minutes = left.ms().ceil_div(60_000)
  if minutes < 120 { minutes.with_noun("minute", "minutes") } else { "{minutes / 60} hours" }
}

expect [1ms, 10m - 1s, 4h - 1s].map(left => in_words(left)) == ["1 minute", "10 minutes", "4 hours"]
