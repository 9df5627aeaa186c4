// Sends a buyer mail about an auction. Each kind, such as round_mail.stet and hold_mail.stet, has a
// queue of its own, and says only who is mailed and in what words.
import error
import smtp
import server/jobs
import server/mail
import ./mail_settings { Mailer }
import ./state { database }

// Its text is followed by a link to the auction.
pub data Letter { buyer_id: Text, auction_id: Text, subject: Text, text: Text }

// The usual waits between tries grow to ten minutes, which is longer than many rounds.
const retries = jobs.Options { waits: [1s, 5s, 15s, 30s] }

// Runs until the server stops. A try may come long after its job was queued, so each calls
// `compose` afresh, which returns none if it's too late for the mail to be of use.
pub fn send_queued<Q: jobs.Queue>(queue: Q, compose: concurrent fn(Q.Value) -> Letter?) {
  // account_mail.stet logs what's wrong with the settings.
  (mailer, site_url) = mail_settings.read_all() catch _ { return }
  queue.run_calls(database, :one_peer, job => {
    if compose(job.value) is some(letter) { send(mailer, site_url, letter) }
  }, retries)
}

fn send(mailer: Mailer, site_url: Href, letter: Letter) {
  member = database.members().get(letter.buyer_id) else return
  if member.disabled { return }
  address =
    smtp.Address.parse_international(member.name) else fail jobs.give_up(error.other("bad address"))

  link: Href = "{site_url}/auctions/{letter.auction_id}"
  message = smtp.Mail {
    sender: smtp.Mailbox { name: "Quarry Clock", address: mailer.sender },
    to: [smtp.Mailbox { name: "", address }],
    subject: letter.subject,
    text: "{letter.text}\n\n{link}\n",
  }

  jobs.require_sent(mail.try_send_smtp(mailer.relay, "", message))
}
