// Mail to buyers who aren't at their screens: that a round needs their answer, or that the auction
// has finished. It never has a quantity in it.
import error
import json { Json }
import smtp
import server/backend { Tx }
import server/jobs
import server/mail
import ./access
import ./book { Book }
import ./mail_settings { Mailer }
import ./state { database, State }

data Notice { auction_id: Text, buyer_id: Text, round: Int, is_result: Bool }

Notice is Json { is_saved = true }

data Notices {}

Notices is jobs.Queue {
  name = "round_notices"
  Value = Notice
}

// Call this in the change that opens or closes a round, has it take answers again, or stops the
// auction.
pub fn queue(edit tx: Tx, auction_id: Str, book: Book) {
  is_result = book.stage is :finished
  for position in book.positions {
    if is_result or (book.stage is :open and position.owes_answer()) {
      notice = Notice { auction_id, buyer_id: position.buyer_id, round: book.round, is_result }
      Notices {}.add(edit tx, auction_id, notice)
    }
  }
}

// The usual waits between tries grow to ten minutes, which is longer than many rounds.
pub const retries = jobs.Options { waits: [1s, 5s, 15s, 30s] }

// Runs until the server stops. account_mail.stet logs what's wrong if the settings are.
pub fn send_queued() {
  mailer = mail_settings.mailer() catch _ { return }
  site_url = mail_settings.site_url() catch _ { return }
  Notices {}.run_calls(database, :one_peer, job => send(mailer, site_url, job.value), retries)
}

// A try may come long after the notice was queued, so this goes by the auction as it is now.
fn send(mailer: Mailer, site_url: Href, notice: Notice) {
  (subject, text) = compose(notice, Clock.now()) else return
  send_to_buyer(mailer, site_url, notice.buyer_id, notice.auction_id, subject, text)
}

// Ends the text with a link to the auction.
pub fn send_to_buyer(
  mailer: Mailer,
  site_url: Href,
  buyer_id: Str,
  auction_id: Str,
  subject: Str,
  text: Str,
) {
  member = database.members().get(buyer_id) else return
  if member.disabled { return }
  address =
    smtp.Address.parse_international(member.name) else fail jobs.give_up(error.other("bad address"))

  link: Href = "{site_url}/auctions/{auction_id}"
  message = smtp.Mail {
    sender: smtp.Mailbox { name: "Quarry Clock", address: mailer.sender },
    to: [smtp.Mailbox { name: "", address }],
    subject,
    text: "{text}\n\n{link}\n",
  }

  jobs.require_sent(mail.try_send_smtp(mailer.relay, "", message))
}

// Returns the subject and the text, or none if it's too late for them to be of use.
fn compose(notice: Notice, now: Moment) -> (Text, Text)? {
  if notice.is_result {
    title = try database.state().auctions.get(notice.auction_id)?.terms.title
    return ("{title} has finished", "The auction is over. See what you won, and at what prices:")
  }

  reminder(database.state(), notice.buyer_id, notice.auction_id, notice.round, now)
}

// The only mail that's made from a book.
pub fn reminder(db: State, buyer_id: Str, id: Str, number: Int, now: Moment) -> (Text, Text)? {
  title = try db.auctions.get(id)?.terms.title
  figures = try access.buyer_figures(db, buyer_id, id)
  round = figures.round
  if round.number != number or not figures.owes_answer() or now >= round.deadline { return none }

  remainder = if figures.history.last() is some(last) {
    " If this round is the last, you may still be sold some or all of the tons you give up, at ${last.price}."
  } else {
    ""
  }

  (
    "Round {round.number} of {title} is open",
    "The price is ${round.price} a ton, and you have {in_words(round.deadline - now)} to answer. If you don't, your demand falls to the tons that you've secured.{remainder}",
  )
}

fn in_words(left: Duration) -> Text {
  minutes = left.ms().ceil_div(60_000)
  if minutes < 120 { minutes.with_noun("minute", "minutes") } else { "{minutes / 60} hours" }
}

expect [1ms, 10m - 1s, 4h - 1s].map(left => in_words(left)) == ["1 minute", "10 minutes", "4 hours"]
