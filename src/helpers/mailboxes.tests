// Reads the mail that a scene's users have been sent since a checkpoint.
import server/scenarios { Checkpoint, becomes_true, last_as_reply, wait }
import ./sales { buyer_names }

// The text of the newest mail to them.
pub fn last_mail(name: Str, since: Checkpoint) -> Text {
  last_as_reply(since.outgoing_calls("MAIL {name}@example.com")).body
}

// Returns the code in the newest mail to them, which starts with that or with a link that ends in
// it.
pub fn mailed_code(name: Str, since: Checkpoint) -> Text {
  to_them: Text = "MAIL {name.lower_ascii()}@example.com"
  expect becomes_true(20s, () => not since.outgoing_calls(to_them).is_empty())
  line = copy last_as_reply(since.outgoing_calls(to_them)).body.lines()[0]
  Text(line.cut('#').1 else line)
}

// How many mails Ann, Bo and Cy have each been sent.
pub fn mail_counts(since: Checkpoint) -> List<Int> {
  wait(20s)
  buyer_names.map(name => Int(since.outgoing_calls("MAIL {name}@example.com").size))
}
