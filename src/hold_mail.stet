// Mail to a buyer whose schedule has been put on hold by new terms. It has none of its figures.
import json { Json }
import server/backend { Tx }
import server/jobs
import ./access
import ./mail_settings
import ./round_mail
import ./state { database, State }

data Hold { auction_id: Text, buyer_id: Text }

Hold is Json { is_saved = true }

data Holds {}

Holds is jobs.Queue {
  name = "hold_notices"
  Value = Hold
}

pub fn queue(edit tx: Tx, auction_id: Str, buyer_id: Str) {
  Holds {}.add(edit tx, auction_id, Hold { auction_id, buyer_id })
}

// Runs until the server stops. account_mail.stet logs what's wrong if the settings are.
pub fn send_queued() {
  mailer = mail_settings.mailer() catch _ { return }
  site_url = mail_settings.site_url() catch _ { return }
  Holds {}.run_calls(database, :one_peer, job => {
    Hold { auction_id, buyer_id } = job.value
    (subject, text) = compose(database.state(), buyer_id, auction_id) else return
    round_mail.send_to_buyer(mailer, site_url, buyer_id, auction_id, subject, text)
  }, round_mail.retries)
}

// Returns the subject and the text, or none if it's too late for them to be of use.
pub fn compose(db: State, buyer_id: Str, id: Str) -> (Text, Text)? {
  title = try db.auctions.get(id)?.terms.title
  if not access.is_on_hold(db, buyer_id, id) or access.phase(db, id) is :finished { return none }
  (
    "Your schedule for {title} is on hold",
    "The auctioneer has changed the terms, so your schedule won't answer for you until you save it again. Look the terms over here:",
  )
}
