// What the server saves, and the rules that it follows. Rows are held in memory, and each change is
// synced to a log on disk before the reply is sent.
part rules/entering, rules/scheduling, rules/starting, rules/bidding, rules/lookups

import server/members
import server/private_rows { Private }
import server/saved_state { Tx }
import server/store
import ../share/schedule { Schedule }
import ../share/terms { Terms }
import ../share/units { Price, SomeTons }
import ./admission { Admission }
import ./book { Book }
import ./book_rules
import ./roles { Role }

// A form shows the message that follows each `where`.
pub type UserName = Text
  where not it.is_blank() and it.char_count() <= 100, "Enter a name of up to 100 characters."

// Until it has a book, an auction is only its terms.
pub data Auction { terms: Terms }

// A buyer's request to take part. The auctioneer goes by the address, since a name can be anything.
pub data Entry { email: Text, admission: Admission = :waiting }

// Only access.stet can look inside the private rows.
pub type State {
  // By user id. Show these to others, and not email addresses.
  pub names: store.Table<Text, UserName> = store.Table(),
  pub auctions: store.Table<Text, Auction> = store.Table(),  // by id
  // By auction and buyer. Each is owned by its buyer.
  pub entries: store.Table<(Text, Text), Private<Entry>> = store.Table(),
  // The limit of each buyer who has one but isn't admitted, and so may have no entry. These have
  // the same keys and owners as entries.
  pub kept_limits: store.Table<(Text, Text), Private<SomeTons>> = store.Table(),
  // These too have the same keys and owners as entries.
  pub schedules: store.Table<(Text, Text), Private<Schedule>> = store.Table(),
  // By auction, which is also its owner. An auction has a book from when round 1 opens.
  pub books: store.Table<Text, Private<Book>> = store.Table(),
}

pub State is store.Tables

pub const database = saved_state.Database<State>.new()

// Users sign in with an email address that they've shown is theirs. Their session is in a cookie.
pub const store_options: saved_state.Options = saved_state.Options {
  members: members.Options {
    token_transport: :cookie,
    names: :confirmed_emails,
    // So that an admin who leaves can be removed by another.
    top_role: Role.admin.rank(),
  },
}

pub State is saved_state.Stored {
  keeps_members = true
  keeps_jobs = true
  staff_role = Role.auctioneer.rank()  // The lowest rank for an export that takes `Staff`.

  // This runs after every change, whichever mutation, job or sign-up made it. If a rule is broken,
  // nothing is saved. One with a `proved require` is also proved of every change. That line only
  // works here, and some proofs aren't found unless the rule's function is `inline`. state.tests
  // breaks each rule on purpose.
  fn rules(before: State, after: State, edit tx: Tx) {
    // A new table won't compile until it's listed here. Give it a rule too, if it needs one.
    State { names: _, auctions: _, entries: _, kept_limits: _, schedules: _, books: _ } = after

    // ## Names, terms, entries and limits (rules/entering.stet)

    tx.guard_rule(
      "only staff can set someone else's name",
      names_are_set_by_owner_or_staff(before, after, tx),
    )

    terms_rule = tx.keeps_rule(
      "only an auctioneer adds an auction, and only one who hasn't entered it edits or deletes it",
      terms_are_written_by_auctioneer(before, after, tx),
    )
    proved require terms_rule

    entry_rule = tx.keeps_rule(
      "a buyer only enters or withdraws themselves, and only its auctioneer admits them",
      buyers_enter_and_auctioneer_admits(before, after, tx),
    )
    proved require entry_rule

    limit_rule = tx.keeps_rule(
      "a limit stays until its auctioneer changes it",
      limits_stay_until_changed(before, after, tx),
    )
    proved require limit_rule

    // ## Schedules (rules/scheduling.stet)

    schedule_rule = tx.keeps_rule(
      "only its buyer writes a schedule",
      schedules_are_written_by_buyer(before, after, tx),
    )
    proved require schedule_rule

    hold_rule = tx.keeps_rule(
      "new terms or a refusal put a schedule on hold, and withdrawing removes it",
      schedules_follow_terms_and_entry(before, after),
    )
    proved require hold_rule

    standing_price_rule = tx.keeps_rule(
      "a buyer with a schedule has no standing price",
      schedules_exclude_standing_prices(before, after, tx),
    )
    proved require standing_price_rule

    // ## Opening round 1 (rules/starting.stet)

    lineup_rule = tx.keeps_rule(
      "round 1 fixes the terms and the buyers",
      start_fixes_terms_and_buyers(before, after),
    )
    proved require lineup_rule

    opening_rule =
      tx.keeps_rule("round 1 opens as the terms say", start_is_as_announced(before, after, tx))
    proved require opening_rule

    seat_rule = tx.keeps_rule(
      "round 1 seats just the admitted buyers, with their limits",
      start_seats_the_admitted(before, after),
    )
    proved require seat_rule

    // ## The rounds (rules/bidding.stet)

    history_rule = tx.keeps_rule(
      "the supply and the closed rounds never change",
      closed_rounds_never_change(before, after),
    )
    proved require history_rule

    clock_rule = tx.keeps_rule(
      "rounds come in turn, and each keeps its price and its time",
      rounds_come_in_turn(before, after, tx),
    )
    proved require clock_rule

    closing_rule = tx.keeps_rule(
      "a round waits for its buyers, and closes on what they sent",
      rounds_close_on_answers(before, after, tx),
    )
    proved require closing_rule

    tons_rule = tx.keeps_rule(
      "a round gives each buyer just the tons that they won",
      rounds_give_what_was_won(before, after),
    )
    proved require tons_rule

    stop_rule = tx.keeps_rule(
      "a stop comes between rounds, and changes nothing else",
      stops_change_nothing_else(before, after),
    )
    proved require stop_rule

    turn_rule = tx.keeps_rule(
      "only its auctioneer moves an auction on, and buyers answer for themselves, in time",
      moves_come_from_the_right_person(before, after, tx),
    )
    proved require turn_rule

    box_rule = tx.keeps_rule(
      "only a buyer says that they'd rather not have the remainder",
      boxes_are_ticked_by_buyer(before, after, tx),
    )
    proved require box_rule
  }

  // A row with another owner couldn't be opened, so its auction would seem not to have started, or
  // its buyer not to have entered.
  fn invariants(before: State, after: State, edit checks: saved_state.Checks) {
    State { entries, kept_limits, schedules, books, .. } = after
    is_owned = books.all_changes(before.books, (id, _, row) => row is none or row?.owner == id)
      and entries.all_changes(before.entries, ((_, buyer_id), _, row) => {
        row is none or row?.owner == buyer_id
      })
      and kept_limits.all_changes(before.kept_limits, ((_, buyer_id), _, row) => {
        row is none or row?.owner == buyer_id
      })
      and schedules.all_changes(before.schedules, ((_, buyer_id), _, row) => {
        row is none or row?.owner == buyer_id
      })

    owner_rule = checks.keeps_rule("each private row is owned as its key says", is_owned)
    proved require owner_rule
  }
}
