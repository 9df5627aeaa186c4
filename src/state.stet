// What the server saves, and the rules that it follows. Rows are held in memory, and each change is
// synced to a log on disk before the reply is sent.
import server/members
import server/private_rows { Private }
import server/saved_state
import server/store
import ../share/schedule { Schedule }
import ../share/terms { Terms }
import ../share/units { Price, SomeTons }
import ./admission { Admission }
import ./book { Book }
import ./book_rules
import ./roles { Role }

// A form shows the message that follows each `where`.
pub type UserName = Text
  where not it.is_blank() and it.char_count() <= 100, "Enter a name of up to 100 characters."

// Until it has a book, an auction is only its terms.
pub data Auction { terms: Terms }

// A buyer's request to take part. The auctioneer goes by the address, since a name can be anything.
pub data Entry { email: Text, admission: Admission = :waiting }

// Only access.stet can look inside the private rows.
pub type State {
  // By user id. Show these to others, and not email addresses.
  pub names: store.Table<Text, UserName> = store.Table(),
  pub auctions: store.Table<Text, Auction> = store.Table(),  // by id
  // By auction and buyer. Each is owned by its buyer.
  pub entries: store.Table<(Text, Text), Private<Entry>> = store.Table(),
  // The limit of each buyer who has one but isn't admitted, and so may have no entry. These have
  // the same keys and owners as entries.
  pub kept_limits: store.Table<(Text, Text), Private<SomeTons>> = store.Table(),
  // These too have the same keys and owners as entries.
  pub schedules: store.Table<(Text, Text), Private<Schedule>> = store.Table(),
  // By auction, which is also its owner. An auction has a book from when round 1 opens.
  pub books: store.Table<Text, Private<Book>> = store.Table(),
}

pub State is store.Tables

pub const database = saved_state.Database<State>.new()

// Users sign in with an email address that they've shown is theirs. Their session is in a cookie.
pub const store_options: saved_state.Options = saved_state.Options {
  members: members.Options {
    token_transport: :cookie,
    names: :confirmed_emails,
    // So that an admin who leaves can be removed by another.
    top_role: Role.admin.rank(),
  },
}

pub State is saved_state.Stored {
  keeps_members = true
  keeps_jobs = true
  staff_role = Role.auctioneer.rank()  // The lowest rank for an export that takes `Staff`.

  // This runs after every change, whichever mutation, job or sign-up made it. If a rule is broken,
  // nothing is saved. state.tests breaks each one on purpose.
  fn rules(before: State, after: State, edit tx: saved_state.Tx) {
    // A new table won't compile until it's listed here. Give it a rule, or write `name: _`.
    State { names, auctions, entries, kept_limits, schedules, books } = after
    is_staff = tx.role >= Role.auctioneer.rank()

    only_own_name = names.all_changes(before.names, (member_id, _, _) => member_id == tx.user_id)
    tx.guard_rule("only staff can set someone else's name", only_own_name or is_staff)

    by_its_auctioneer = auctions.all_changes(before.auctions, (id, was, _) => {
      if was is none { is_staff } else { is_run_by(before, id, tx) }
    })

    kept_terms = tx.keeps_rule(
      "only an auctioneer adds an auction, and only one who hasn't entered it edits or deletes it",
      by_its_auctioneer,
    )
    proved require kept_terms

    is_fair_entry = entries.all_changes(before.entries, ((id, buyer_id), old_row, new_row) => {
      is_own = buyer_id == tx.user_id
      match (inside(old_row), inside(new_row)) {
        (none, some(entry)) =>
          is_own and not is_staff and entry.admission is :waiting and auctions.has(id)
        (some(was), some(entry)) => is_run_by(before, id, tx) and entry.email == was.email
        // Clearing a refusal would let them ask again.
        (was, none) => (is_own and was?.admission != :declined) or not auctions.has(id)
      }
    })

    kept_entries = tx.keeps_rule(
      "a buyer only enters or withdraws themselves, and only its auctioneer admits them",
      is_fair_entry,
    )
    proved require kept_entries

    limits_stay = entries.all_changes(before.entries, ((id, buyer_id), _, _) => {
      keeps_limit(before, after, id, buyer_id, tx)
    })
      and kept_limits.all_changes(before.kept_limits, ((id, buyer_id), _, _) => {
        keeps_limit(before, after, id, buyer_id, tx)
      })

    kept_each_limit = tx.keeps_rule("a limit stays until its auctioneer changes it", limits_stay)
    proved require kept_each_limit

    is_by_its_buyer = schedules.all_changes(
      before.schedules,
      ((id, buyer_id), old_row, new_row) => {
        buyer_id == tx.user_id or match (inside(old_row), inside(new_row)) {
          (some(was), some(schedule)) => schedule == Schedule { ..was, is_on_hold: true }
            and (has_new_terms(before, after, id) or admission_of(after, id, buyer_id) == :declined)
          (none, some(_)) => false
          (_, none) => not auctions.has(id)
        }
      },
    )

    kept_steps = tx.keeps_rule("only its buyer writes a schedule", is_by_its_buyer)
    proved require kept_steps

    is_held_for_terms = auctions.all_changes(before.auctions, (id, _, _) => {
      not has_new_terms(before, after, id) or are_all_on_hold(after, id)
    })

    follows_entry = entries.all_changes(before.entries, ((id, buyer_id), was, _) => {
      was is none or not auctions.has(id) or suits_entry(after, id, buyer_id)
    })
      and schedules.all_changes(before.schedules, ((id, buyer_id), _, row) => {
        inside(row)?.is_on_hold != false or books.has(id) or suits_entry(after, id, buyer_id)
      })

    kept_holds = tx.keeps_rule(
      "new terms or a refusal put a schedule on hold, and withdrawing removes it",
      is_held_for_terms and follows_entry,
    )
    proved require kept_holds

    has_one_stand_in = schedules.all_changes(before.schedules, ((id, buyer_id), _, row) => {
      row is none or standing_price_of(after, id, buyer_id) is none
    })
      and books.all_changes(before.books, (id, old_row, new_row) => {
        was = inside(old_row) else return true
        book = inside(new_row) else return true
        not schedules.has((id, tx.user_id)) or book_rules.sets_no_standing_price(was, book)
      })

    kept_one_stand_in =
      tx.keeps_rule("a buyer with a schedule has no standing price", has_one_stand_in)
    proved require kept_one_stand_in

    terms_are_fixed =
      auctions.all_changes(before.auctions, (id, was, _) => was is none or not books.has(id))
    buyers_are_fixed = entries.all_changes(before.entries, ((id, _), _, _) => not books.has(id))
    kept_lineup =
      tx.keeps_rule("round 1 fixes the terms and the buyers", terms_are_fixed and buyers_are_fixed)
    proved require kept_lineup

    is_as_announced = all_new_books(before, after, (id, book) => {
      auctions.get(id) is some(auction)
        and book_rules.opens_as_announced(book, auction.terms, tx.now)
    })

    kept_opening = tx.keeps_rule("round 1 opens as the terms say", is_as_announced)
    proved require kept_opening

    seats_admitted = all_new_books(before, after, (id, book) => {
      not book.positions.is_empty()
        and book_rules.has_one_seat_each(book)
        and seats_only_admitted(before, id, book)
        and seats_all_admitted(before, id, book)
    })

    kept_seats =
      tx.keeps_rule("round 1 seats just the admitted buyers, with their limits", seats_admitted)
    proved require kept_seats

    is_settled = books.all_changes(before.books, (id, old_row, new_row) => {
      match (inside(old_row), inside(new_row)) {
        (some(earlier), some(book)) => book_rules.keeps_settled(earlier, book)
        (none, some(book)) =>
          book.rounds_closed() == 0 and auctions.get(id)?.terms.supply == book.supply
        (_, none) => false
      }
    })

    kept_settled = tx.keeps_rule("the supply and the closed rounds never change", is_settled)
    proved require kept_settled

    is_on_time =
      all_book_edits(before, after, (was, book) => book_rules.keeps_clock(was, book, tx.now))
    kept_clock =
      tx.keeps_rule("rounds come in turn, and each keeps its price and its time", is_on_time)
    proved require kept_clock

    is_as_sent =
      all_book_edits(before, after, (was, book) => book_rules.closes_on_answers(was, book, tx.now))
    kept_answers =
      tx.keeps_rule("a round waits for its buyers, and closes on what they sent", is_as_sent)
    proved require kept_answers

    is_as_won = all_book_edits(before, after, book_rules.secures_what_is_left)
      and all_book_edits(before, after, book_rules.shares_remainder)
    kept_tons = tx.keeps_rule("a round gives each buyer just the tons that they won", is_as_won)
    proved require kept_tons

    is_as_it_stood = all_book_edits(before, after, book_rules.stops_as_it_stands)
    kept_stop =
      tx.keeps_rule("a stop comes between rounds, and changes nothing else", is_as_it_stood)
    proved require kept_stop

    is_by_right_person = books.all_changes(before.books, (id, old_row, new_row) => {
      runs_it = is_run_by(before, id, tx)
      match (inside(old_row), inside(new_row)) {
        (some(earlier), some(book)) => (runs_it or book_rules.has_same_clock(earlier, book))
          and book_rules.has_only_own_standing_prices(earlier, book, tx.user_id)
          and book_rules.has_only_own_answers(earlier, book, tx.user_id, tx.now, buyer_id => {
            schedule_of(after, id, buyer_id)
          })
        (none, some(book)) => runs_it
          and book_rules.has_only_scheduled_answers(book, tx.now, buyer_id => {
            schedule_of(after, id, buyer_id)
          })
        (_, none) => false
      }
    })

    kept_turns = tx.keeps_rule(
      "only its auctioneer moves an auction on, and buyers answer for themselves, in time",
      is_by_right_person,
    )
    proved require kept_turns

    is_own_choice = all_new_books(before, after, (_, book) => {
      book.positions.all(position => not position.avoids_remainder)
    })
      and all_book_edits(before, after, (was, book) => {
        book_rules.has_only_own_remainder_choices(was, book, tx.user_id)
      })

    kept_choices =
      tx.keeps_rule("only a buyer says that they'd rather not have the remainder", is_own_choice)
    proved require kept_choices
  }

  // A row with another owner couldn't be opened, so its auction would seem not to have started, or
  // its buyer not to have entered.
  fn invariants(before: State, after: State, edit checks: saved_state.Checks) {
    State { entries, kept_limits, schedules, books, .. } = after
    is_owned = books.all_changes(before.books, (id, _, row) => row is none or row?.owner == id)
      and entries.all_changes(before.entries, ((_, buyer_id), _, row) => {
        row is none or row?.owner == buyer_id
      })
      and kept_limits.all_changes(before.kept_limits, ((_, buyer_id), _, row) => {
        row is none or row?.owner == buyer_id
      })
      and schedules.all_changes(before.schedules, ((_, buyer_id), _, row) => {
        row is none or row?.owner == buyer_id
      })

    kept_owners = checks.keeps_rule("each private row is owned as its key says", is_owned)
    proved require kept_owners
  }
}

// Nobody both bids in an auction and runs it.
fn is_run_by(state: State, id: Str, tx: saved_state.Tx) -> Bool {
  tx.role >= Role.auctioneer.rank() and not state.entries.has((id, tx.user_id))
}

// Asking, withdrawing, admitting and declining all leave a buyer's limit as it was.
fn keeps_limit(before: State, after: State, id: Str, buyer_id: Str, tx: saved_state.Tx) -> Bool {
  stays_admitted = admission_of(before, id, buyer_id) is some(:admitted(_))
    and admission_of(after, id, buyer_id) is some(:admitted(_))
  limit_of(after, id, buyer_id) == limit_of(before, id, buyer_id)
    or (is_run_by(before, id, tx) and (stays_admitted or not after.auctions.has(id)))
}

fn limit_of(state: State, id: Str, buyer_id: Str) -> SomeTons? {
  if admission_of(state, id, buyer_id) is some(:admitted(limit)) { return limit }
  row = state.kept_limits.get((id, buyer_id))
  inside(row)
}

fn seats_only_admitted(state: State, id: Str, book: Book) -> Bool {
  book.positions.all(position => {
    admission_of(state, id, position.buyer_id) is some(:admitted(limit))
      and position.limit == min(limit else book.supply, book.supply)
  })
}

fn seats_all_admitted(state: State, id: Str, book: Book) -> Bool {
  claim result == every buyer_id: Text {
    admission_of(state, id, buyer_id) is not some(:admitted(_))
      or book.positions.any(position => position.buyer_id == buyer_id)
  }

  state.entries.all().under(id).keys().all(((_, buyer_id)) => {
    admission_of(state, id, buyer_id) is not some(:admitted(_))
      or book.positions.any(position => position.buyer_id == buyer_id)
  })
}

fn admission_of(state: State, id: Str, buyer_id: Str) -> Admission? {
  row = state.entries.get((id, buyer_id))
  inside(row)?.admission
}

fn schedule_of(state: State, id: Str, buyer_id: Str) -> Schedule? {
  row = state.schedules.get((id, buyer_id))
  inside(row)
}

fn standing_price_of(state: State, id: Str, buyer_id: Str) -> Price? {
  row = state.books.get(id)
  book = try inside(row)
  book.positions[try book.seat_of(buyer_id)].standing_price
}

// Whether the change edited any of this auction's terms but its start time.
fn has_new_terms(before: State, after: State, id: Str) -> Bool {
  was = before.auctions.get(id) else return false
  auction = after.auctions.get(id) else return false
  Terms { ..was.terms, starts: none } != Terms { ..auction.terms, starts: none }
}

fn are_all_on_hold(state: State, id: Str) -> Bool {
  claim result == every buyer_id: Text { schedule_of(state, id, buyer_id)?.is_on_hold != false }

  state.schedules.all()
    .under(id)
    .keys()
    .all(((_, buyer_id)) => { schedule_of(state, id, buyer_id)?.is_on_hold != false })
}

// A buyer who hasn't entered has no schedule, and a declined buyer's is on hold.
fn suits_entry(state: State, id: Str, buyer_id: Str) -> Bool {
  schedule = schedule_of(state, id, buyer_id) else return true
  admission = admission_of(state, id, buyer_id) else return false
  admission is not :declined or schedule.is_on_hold
}

// Whether `rule` is true of each book that the change added, with its auction's id.
inline fn all_new_books(before: State, after: State, rule: fn(Str, Book) -> Bool) -> Bool {
  after.books.all_changes(before.books, (id, old_row, new_row) => {
    book = inside(new_row) else return true
    old_row is not none or rule(id, book)
  })
}

// Whether `rule` is true of each book that was there both before and after the change.
inline fn all_book_edits(before: State, after: State, rule: fn(Book, Book) -> Bool) -> Bool {
  after.books.all_changes(before.books, (_, old_row, new_row) => {
    was = inside(old_row) else return true
    book = inside(new_row) else return true
    rule(was, book)
  })
}

// This is private, so that only the rules can use it.
fn inside<T>(row: Private<T>?) -> read T? {
  from row

  stored = try row
  stored.read(private_rows.read_as(stored.owner))
}
