// These tests break each rule in `State.rules` on purpose. The mutations never do, so nothing else
// would notice if a rule were weakened or removed. The same works for a rule that you add.
import ../share/schedule { Step }
import ../share/units { Tons }

const summer = Auction { terms: Terms { title: "Summer", supply: 100, opening_price: 10 } }
const auctioneer = Role.auctioneer.rank()

const now = Moment.epoch()

// Ann and Bo have each asked for `tons` in round 1, and round 2 is open.
fn spring(tons: Int = 70) -> Book {
  buyers = ["ann", "bo"].map(id => book.Buyer { id, limit: 100 })
  var spring_book = Book(100, buyers, 10, now + 1m)
  for seat in 0..2 { spring_book.answer(seat, 1, tons, now) }
  spring_book.close_round(1, now)
  spring_book.open_round(2, 11, now + 1m)
  spring_book
}

fn save(edit current: State, changed: Book) {
  current.books.put("spring", Private("spring", changed))
}

// Returns whether the rules let `user_id` make this edit, starting from a State in which Summer
// hasn't started and Spring has.
fn is_allowed(user_id: Str, role: Int = 0, at: Moment = now, make_edit: fn(edit State)) -> Bool {
  broken_rule(state_with(spring()), user_id, role, at, make_edit) is none
}

fn state_with(spring_book: Book) -> State {
  var current = State {}
  current.auctions.insert("summer", summer)
  current.auctions.insert("spring", summer)
  enter(edit current, "spring", "ann", :admitted(none))
  enter(edit current, "summer", "bo", :admitted(none))
  enter(edit current, "summer", "cy", :admitted(40))
  enter(edit current, "summer", "di", :waiting)
  enter(edit current, "summer", "ed", :declined)
  save(edit current, spring_book)
  current
}

fn enter(edit current: State, id: Str, buyer_id: Str, admission: Admission) {
  current.entries.put((id, buyer_id), Private(buyer_id, Entry { email: "", admission }))
}

// Summer's round 1, with each buyer's id and limit.
fn summer_book(seats: [(Str, Tons)] = [("bo", 100), ("cy", 40)]) -> Book {
  Book(100, seats.map(((id, limit)) => book.Buyer { id, limit }), 10, now + 1m)
}

fn broken_by_starting(first: Book, terms: Terms = summer.terms, user_id: Str = "quinn") -> Text? {
  var before = state_with(spring())
  before.auctions.put("summer", Auction { terms })
  broken_rule(before, user_id, auctioneer, now, current => {
    current.books.put("summer", Private("summer", first))
  })
}

// The name of the first rule that the edit breaks.
fn broken_rule(
  before: State,
  user_id: Str,
  role: Int,
  at: Moment,
  make_edit: fn(edit State),
) -> Text? {
  var after = copy before, tx = saved_state.fake_tx(user_id, at, role)
  make_edit(edit after)
  saved_state.run_rules(before, after, edit tx)
  tx.broken_rule.map(rule => "{rule.text()}")
}

// The rule that Spring's auctioneer would break by saving one book over the other.
fn broken_by_auctioneer(was: Book, changed: Book, at: Moment = now) -> Text? {
  broken_rule(state_with(was), "quinn", auctioneer, at, current => save(edit current, changed))
}

// Spring, once Ann and Bo have answered in round 2, or stayed silent.
fn spring_with(ann: Tons?, bo: Tons?) -> Book {
  var answered = spring()
  if ann is some(tons) { answered.answer(0, 2, tons, now) }
  if bo is some(tons) { answered.answer(1, 2, tons, now) }
  answered
}

fn once_closed(take open: Book) -> Book {
  open.close_round(open.round, open.deadline)
  open
}

fn spring_between_rounds() -> Book { once_closed(spring_with(70, 70)) }

test "only staff can set someone else's name" {
  expect is_allowed("ann", current => current.names.put("ann", "Ann"))
  expect not is_allowed("bo", current => current.names.put("ann", "Ann"))
  expect is_allowed("bo", Role.auctioneer.rank(), current => current.names.put("ann", "Ann"))
}

test "only an auctioneer can add, edit or delete an auction" {
  expect is_allowed("quinn", auctioneer, current => current.auctions.put("autumn", summer))
  expect not is_allowed("ann", current => current.auctions.put("autumn", summer))
  expect not is_allowed("ann", current => current.auctions.remove("summer"))
}

test "an auctioneer who entered an auction can't change its terms" {
  cheaper = Auction { terms: Terms { ..summer.terms, opening_price: 1 } }
  expect is_allowed("quinn", auctioneer, current => current.auctions.put("summer", cheaper))
  expect not is_allowed("bo", auctioneer, current => current.auctions.put("summer", cheaper))
  expect not is_allowed("bo", auctioneer, current => current.auctions.remove("summer"))
}

test "a buyer only enters or withdraws themselves, and only an auctioneer admits them" {
  key: (Text, Text) = ("summer", "ann")
  waiting = Private("ann", Entry { email: "" })
  admitted = Private("ann", Entry { email: "", admission: :admitted(none) })
  expect is_allowed("ann", current => current.entries.put(key, waiting))
  expect not is_allowed("bo", current => current.entries.put(key, waiting))
  expect not is_allowed("ann", current => current.entries.put(key, admitted))
  expect not is_allowed("ann", current => current.entries.put(("autumn", "ann"), waiting))

  // An auctioneer can't enter anyone, including themselves.
  expect not is_allowed("quinn", auctioneer, current => current.entries.put(key, admitted))
  expect not is_allowed("ann", auctioneer, current => current.entries.put(key, waiting))

  expect is_allowed("di", current => current.entries.remove(("summer", "di")))
  expect not is_allowed("bo", current => current.entries.remove(("summer", "di")))
  expect not is_allowed("quinn", auctioneer, current => current.entries.remove(("summer", "di")))
}

test "only its auctioneer decides on an entry, and a refusal can't be cleared" {
  (user_id, role) = each(("quinn", auctioneer), ("di", auctioneer), ("bo", auctioneer), ("di", 0))
  expect is_allowed(user_id, role, current => enter(edit current, "summer", "di", :admitted(none)))
    == (user_id == "quinn")
  expect not is_allowed("ed", current => current.entries.remove(("summer", "ed")))
  expect not is_allowed("ed", current => enter(edit current, "summer", "ed", :waiting))

  readdressed = Private("di", Entry { email: "someone@example.com" })
  expect not is_allowed(
    user_id,
    role,
    current => current.entries.put(("summer", "di"), readdressed),
  )
}

const limit_rule = "a limit stays until its auctioneer changes it"

fn keep(edit current: State, buyer_id: Str, limit: SomeTons?) {
  current.kept_limits.remove(("summer", buyer_id))
  if limit is some(tons) {
    current.kept_limits.put(("summer", buyer_id), Private(buyer_id, tons))
  }
}

test "a limit can't be lost or changed as its buyer withdraws or is declined" {
  (before, limit) = (state_with(spring()), each(SomeTons.of(40), SomeTons.of(41), none))
  broken = if limit == 40 { none } else { some(limit_rule) }
  expect broken_rule(before, "cy", 0, now, current => {
    current.entries.remove(("summer", "cy"))
    keep(edit current, "cy", limit)
  }) == broken

  expect broken_rule(before, "quinn", auctioneer, now, current => {
    enter(edit current, "summer", "cy", :declined)
    keep(edit current, "cy", limit)
  }) == broken
}

test "a kept limit can't be changed by a buyer, or as its buyer is admitted" {
  var before = state_with(spring())
  keep(edit before, "di", 40)
  limit = each(SomeTons.of(40), SomeTons.of(41), none)
  broken = if limit == 40 { none } else { some(limit_rule) }
  (user_id, role) = each(("di", 0), ("di", auctioneer), ("ann", 0))
  expect broken_rule(before, user_id, role, now, current => keep(edit current, "di", limit))
    == broken
  expect broken_rule(before, "quinn", auctioneer, now, current => {
    enter(edit current, "summer", "di", :admitted(limit))
    keep(edit current, "di", none)
  }) == broken
}

test "each private row is owned as its key says" {
  (entry, book_row) = (Private("bo", Entry { email: "" }), Private("summer", spring()))
  expect not is_allowed(
    "quinn",
    auctioneer,
    current => current.entries.put(("summer", "di"), entry),
  )
  expect not is_allowed("quinn", auctioneer, current => current.books.put("spring", book_row))
}

test "round 1 fixes the terms and the buyers" {
  expect not is_allowed("quinn", auctioneer, current => current.auctions.remove("spring"))
  expect not is_allowed("ann", current => current.entries.remove(("spring", "ann")))
}

test "the supply and the closed rounds never change" {
  expect not is_allowed("quinn", auctioneer, current => current.books.remove("spring"))
  expect not is_allowed("quinn", auctioneer, current => save(edit current, spring(tons: 80)))
  expect not is_allowed("quinn", auctioneer, current => save(edit current, Book {
    ..spring(),
    supply: 101,
  }))

  var repriced = spring()
  repriced.positions[0].history[0].price = 10.50
  expect not is_allowed("quinn", auctioneer, current => save(edit current, repriced))

  supply = each(100, 101)
  expect (broken_by_starting(Book { ..summer_book(), supply }) is none) == (supply == 100)
}

test "the remainder can't be shared again once the auction has finished" {
  finished = once_closed(spring_with(50, 30))
  var reshared = copy finished
  reshared.positions[0].remainder -= 1
  reshared.positions[1].remainder += 1
  expect broken_by_auctioneer(finished, reshared) == "the supply and the closed rounds never change"
}

test "round 1 opens as the terms say" {
  (first, rule) = (summer_book(), "round 1 opens as the terms say")
  expect broken_by_starting(Book { ..first, price: each(9.99, 10.01) }) == rule
  expect broken_by_starting(Book { ..first, deadline: first.deadline - 1ms }) == rule
  expect broken_by_starting(once_closed(first)) == rule
  expect broken_by_starting(first, Terms { ..summer.terms, starts: now + 1ms }) == rule
  expect broken_by_starting(first, Terms { ..summer.terms, starts: now }) is none
}

test "round 1 seats just the admitted buyers, with their limits" {
  rule = "round 1 seats just the admitted buyers, with their limits"

  // Di is waiting, Ed was declined, Ann entered another auction, and Bo already has a seat.
  extra = each("di", "ed", "ann", "bo")
  expect broken_by_starting(summer_book([("bo", 100), ("cy", 40), (extra, 100)])) == rule
  expect broken_by_starting(summer_book([("bo", 100)])) == rule
  expect broken_by_starting(summer_book([("bo", 100), ("cy", 41)])) == rule
  expect broken_by_starting(summer_book([("bo", 99), ("cy", 40)])) == rule
  expect broken_by_starting(summer_book([("cy", 40), ("bo", 100)])) is none
  expect broken_rule(state_with(spring()), "quinn", auctioneer, now, current => {
    current.auctions.put("autumn", summer)
    current.books.put("autumn", Private("autumn", summer_book([])))
  }) == rule
}

const clock_rule = "rounds come in turn, and each keeps its price and its time"

test "the open round keeps its price, and its deadline isn't brought forward" {
  open = spring()
  expect broken_by_auctioneer(open, Book { ..open, price: each(10.99, 11.01) }) == clock_rule
  expect broken_by_auctioneer(open, Book { ..open, deadline: open.deadline - 1ms }) == clock_rule
  expect broken_by_auctioneer(open, Book { ..open, deadline: open.deadline + 1ms }) is none
}

test "a round opens only after the last has closed, and with time to answer" {
  closed = spring_between_rounds()
  var opened = copy closed
  opened.open_round(3, 12, now + 1m)
  expect broken_by_auctioneer(closed, opened) is none
  expect broken_by_auctioneer(closed, opened, at: now + 1ms) == clock_rule
  expect broken_by_auctioneer(spring(), opened) == clock_rule
}

test "between rounds, an auction can't be ended without a stop, or given a round that nobody saw" {
  closed = spring_between_rounds()
  expect broken_by_auctioneer(closed, Book { ..closed, stage: :finished }) == clock_rule

  var skipped = copy closed
  skipped.open_round(3, 12, now + 1m)
  for seat in 0..2 { skipped.answer(seat, 3, 70, now) }
  skipped.close_round(3, now)
  expect broken_by_auctioneer(closed, skipped) == clock_rule
  skipped.open_round(4, 13, now + 1m)
  expect broken_by_auctioneer(closed, skipped) == clock_rule
}

const answers_rule = "a round waits for its buyers, and closes on what they sent"

test "a round can't close with a quantity that its buyer never sent" {
  (sent, late) = (spring_with(70, 60), now + 1h)
  expect broken_by_auctioneer(sent, once_closed(sent)) is none
  forged = once_closed(spring_with(70, each(some(59), some(61), none)))
  expect broken_by_auctioneer(sent, forged) == answers_rule
  expect broken_by_auctioneer(sent, forged, at: late) == answers_rule
  expect broken_by_auctioneer(spring_with(70, none), once_closed(sent), at: late) == answers_rule
}

test "a round can't close on a buyer who still has time to answer" {
  awaited = spring_with(70, none)
  closed = once_closed(awaited)
  expect broken_by_auctioneer(awaited, closed, at: awaited.deadline - 1ms) == answers_rule
  expect broken_by_auctioneer(awaited, closed, at: awaited.deadline) is none
}

const tons_rule = "a round gives each buyer just the tons that they won"

test "a round can't hold back a secured ton, or end the auction before demand fits" {
  sent = spring_with(70, 60)
  var short = once_closed(sent)
  short.positions[0].history[1].secured = 39  // Bo leaves her 40.
  expect broken_by_auctioneer(sent, short) == tons_rule
  expect broken_by_auctioneer(sent, Book { ..once_closed(sent), stage: :finished }) == tons_rule
}

test "the remainder is all sold, in proportion to the cuts" {
  // Cuts of 20 and 40 share 20 tons.
  sent = spring_with(50, 30)
  (ann, bo, is_fair) =
    each((6, 14, true), (7, 13, true), (5, 15, false), (8, 12, false), (6, 13, false))
  var shared = once_closed(sent)
  for edit position in shared.positions { position.remainder = 0 }
  shared.positions[0].remainder = ann
  shared.positions[1].remainder = bo
  expect broken_by_auctioneer(sent, shared) == if is_fair { none } else { some(tons_rule) }
}

// Cuts of 10, 40 and 60 would share 30 tons. With two buyers, either cut could cover it all.
fn three_cuts(ticks: [Bool]) -> Book {
  var sent = Book(100, ["ann", "bo", "cy"].map(id => book.Buyer { id, limit: 100 }), 10, now + 1m)
  for seat in 0..3 { sent.answer(seat, 1, 60, now) }
  sent.close_round(1, now)
  sent.open_round(2, 11, now + 1m)
  for seat in 0..3 {
    sent.answer(seat, 2, [50, 20, 0][seat], now)
    sent.set_avoids_remainder(seat, ticks[seat])
  }

  sent
}

test "the remainder goes first to those who don't avoid it, and the rest to those who do" {
  (ticks, shares, is_fair) = each(
    ([true, false, false], [0, 12, 18], true),
    ([true, false, false], [1, 12, 17], false),
    ([true, false, false], [0, 11, 19], false),
    ([false, true, true], [10, 8, 12], true),
    ([false, true, true], [9, 9, 12], false),
    ([false, true, true], [10, 7, 13], false),
    ([false, true, true], [10, 0, 0], false),
  )
  sent = three_cuts(ticks)
  var shared = once_closed(sent)
  for edit position in shared.positions { position.remainder = 0 }
  for seat in 0..3 { shared.positions[seat].remainder = shares[seat] }
  expect broken_by_auctioneer(sent, shared) == if is_fair { none } else { some(tons_rule) }
}

const stop_rule = "a stop comes between rounds, and changes nothing else"

fn as_stopped(closed: Book) -> Book { Book { ..closed, stage: :finished, is_stopped: true } }

test "a stop can't sell a ton, or end a round that's open" {
  sent = spring_with(70, 60)
  closed = once_closed(sent)
  expect broken_by_auctioneer(closed, as_stopped(closed)) is none

  var shared = as_stopped(closed)
  shared.positions[1].remainder = 1
  expect broken_by_auctioneer(closed, shared) == stop_rule
  expect broken_by_auctioneer(sent, as_stopped(closed)) == tons_rule

  fitting = spring_with(50, 30)
  expect broken_by_auctioneer(fitting, as_stopped(once_closed(fitting))) == stop_rule
}

test "only its auctioneer stops an auction, and nobody can undo that" {
  closed = spring_between_rounds()
  expect broken_rule(state_with(closed), "ann", each(0, auctioneer), now, current => {
    save(edit current, as_stopped(closed))
  }) == turns_rule

  expect broken_by_auctioneer(as_stopped(closed), closed)
    == "the supply and the closed rounds never change"
}

const turns_rule =
  "only its auctioneer moves an auction on, and buyers answer for themselves, in time"

test "only its auctioneer moves an auction on" {
  var extended = spring()
  extended.extend(2, now + 1h)
  expect is_allowed("quinn", auctioneer, current => save(edit current, extended))
  expect not is_allowed("bo", current => save(edit current, extended))
  expect not is_allowed("ann", auctioneer, current => save(edit current, extended))
}

test "buyers answer for themselves, in time" {
  var answered = spring()
  answered.answer(0, 2, 50, now)
  expect is_allowed("ann", current => save(edit current, answered))
  expect not is_allowed("ann", 0, now + 1m, current => save(edit current, answered))
  expect not is_allowed("bo", current => save(edit current, answered))
  expect not is_allowed("quinn", auctioneer, current => save(edit current, answered))
}

test "only a buyer sets their standing price, and it answers just the rounds that are within it" {
  var standing = spring()
  standing.set_standing_price(0, 20)
  expect is_allowed("ann", current => save(edit current, standing))
  expect not is_allowed("quinn", auctioneer, current => save(edit current, standing))

  var closed = spring()
  closed.set_standing_price(0, 20)
  for seat in 0..2 { closed.answer(seat, 2, 70, now) }
  closed.close_round(2, now)
  var opened = copy closed
  opened.open_round(3, each(20, 20.01), now + 1m)
  opened.positions[0].answer = each(some(70), some(69), none)
  is_fair = opened.positions[0].answer == if opened.price == 20 { some(70) } else { none }
  expect broken_by_auctioneer(closed, opened) == if is_fair { none } else { some(turns_rule) }
}

test "an auction can't start with an answer already given" {
  var answered = summer_book(), standing = summer_book()
  answered.answer(0, 1, 50, now)
  standing.set_standing_price(0, 20)
  expect broken_by_starting(answered) == turns_rule and broken_by_starting(standing) == turns_rule
}

test "an auctioneer who entered an auction can't start it" {
  expect broken_by_starting(summer_book(), user_id: each("bo", "di")) == turns_rule
}

test "only a buyer ticks or clears their box about the remainder, and it starts unticked" {
  rule = "only a buyer says that they'd rather not have the remainder"
  var ticked = spring(), first = summer_book()
  ticked.set_avoids_remainder(0, true)
  (was, changed) = each((spring(), copy ticked), (copy ticked, spring()))
  (user_id, role) = each(("ann", 0), ("bo", 0), ("quinn", auctioneer))
  expect broken_rule(state_with(was), user_id, role, now, current => save(edit current, changed))
    == if user_id == "ann" { none } else { some(rule) }

  first.set_avoids_remainder(0, true)
  expect broken_by_starting(first) == rule
}

// ## Schedules

const sixty = Schedule { steps: [Step { tons: 60, price: 20 }] }
const fifty = Schedule { steps: [Step { tons: 50, price: 20 }] }

fn leave(edit current: State, id: Str, buyer_id: Str, left: Schedule?) {
  current.schedules.remove((id, buyer_id))
  if left is some(row) {
    current.schedules.put((id, buyer_id), Private(buyer_id, row))
  }
}

const steps_rule = "only its buyer writes a schedule"

test "only its buyer adds, changes or removes a schedule" {
  (was, changed) = each<(Schedule?, Schedule?)>((none, sixty), (sixty, fifty), (sixty, none))
  var before = state_with(spring())
  leave(edit before, "summer", "bo", was)
  (user_id, role) = each(("bo", 0), ("cy", 0), ("quinn", auctioneer))
  expect broken_rule(before, user_id, role, now, current => {
    leave(edit current, "summer", "bo", changed)
  }) == if user_id == "bo" { none } else { some(steps_rule) }
}

test "a schedule is owned by its buyer" {
  expect not is_allowed("bo", it => it.schedules.put(("summer", "bo"), Private("cy", sixty)))
}

// Whether the auctioneer may save one of Spring's books over the other, if Ann has this schedule.
fn is_fair_to_ann(was: Book, changed: Book, left: Schedule?, at: Moment = now) -> Bool {
  var before = state_with(was)
  leave(edit before, "spring", "ann", left)
  broken = broken_rule(before, "quinn", auctioneer, at, current => save(edit current, changed))
  expect broken is none or broken == turns_rule
  broken is none
}

const held = Schedule { ..sixty, is_on_hold: true }

test "a round that opens or gets more time has just the answer that a schedule gives" {
  (left, answer) = (each<Schedule?>(sixty, held, none), each<Tons?>(60, 59, none))
  is_its_answer = answer == if left == sixty { some(60) } else { none }

  var opened = spring_between_rounds()
  opened.open_round(3, 12, now + 1m)
  opened.positions[0].answer = answer
  expect is_fair_to_ann(spring_between_rounds(), opened, left) == is_its_answer

  extended = Book { ..spring_with(answer, none), deadline: now + 1h }
  expect is_fair_to_ann(spring(), extended, left, at: now + 2m) == is_its_answer

  var before = state_with(spring()), first = summer_book()
  leave(edit before, "summer", "bo", left)
  first.positions[0].answer = answer
  expect broken_rule(before, "quinn", auctioneer, now, current => {
    current.books.put("summer", Private("summer", first))
  }) == if is_its_answer { none } else { some(turns_rule) }
}

test "a schedule doesn't answer after the deadline, or in place of an answer that's in" {
  scheduled = spring_with(60, none)
  expect not is_fair_to_ann(spring(), scheduled, sixty, at: now + 2m)
  expect not is_fair_to_ann(spring(), Book { ..scheduled, deadline: now + 2m }, sixty, at: now + 2m)
  expect not is_fair_to_ann(spring_with(50, none), Book { ..scheduled, deadline: now + 1h }, sixty)
}

const hold_rule = "new terms or a refusal put a schedule on hold, and withdrawing removes it"

// The rule that's broken if Bo's schedule for Summer goes from `was` to `changed` in this edit.
fn broken_for_bo(
  was: Schedule,
  changed: Schedule?,
  user_id: Str,
  make_edit: fn(edit State),
) -> Text? {
  var before = state_with(spring())
  leave(edit before, "summer", "bo", was)
  broken_rule(before, user_id, if user_id == "quinn" { auctioneer } else { 0 }, now, current => {
    make_edit(edit current)
    leave(edit current, "summer", "bo", changed)
  })
}

fn give_cause_to_hold(edit current: State, is_declined: Bool) {
  if is_declined { return enter(edit current, "summer", "bo", :declined) }
  current.auctions.put("summer", Auction { terms: Terms { ..summer.terms, description: "Wet" } })
}

test "new terms or a refusal have to put a schedule on hold, and can't change its steps" {
  is_declined = each(false, true)
  (changed, broken) = each<(Schedule, Text?)>(
    (held, none),
    (sixty, hold_rule),
    (Schedule { ..fifty, is_on_hold: true }, steps_rule),
  )
  expect broken_for_bo(sixty, changed, "quinn", it => give_cause_to_hold(edit it, is_declined))
    == broken
}

test "nothing else puts a schedule on hold, and only its buyer takes it off" {
  later = Auction { terms: Terms { ..summer.terms, starts: now + 1h } }
  expect broken_for_bo(sixty, held, "quinn", it => it.auctions.put("summer", later)) == steps_rule
  expect broken_for_bo(held, sixty, each("quinn", "cy"), _ => {}) == steps_rule
  expect broken_for_bo(held, sixty, "bo", _ => {}) is none
}

test "a buyer who has withdrawn, never asked or is declined has no schedule in force" {
  expect broken_for_bo(sixty, none, "bo", it => it.entries.remove(("summer", "bo"))) is none
  expect broken_for_bo(sixty, sixty, "bo", it => it.entries.remove(("summer", "bo"))) == hold_rule
  buyer_id = each("ann", "ed")
  expect broken_rule(state_with(spring()), buyer_id, 0, now, current => {
    leave(edit current, "summer", buyer_id, sixty)
  }) == hold_rule
}

test "a buyer can't have both a schedule and a standing price, whichever comes first" {
  rule = "a buyer with a schedule has no standing price"
  var standing = spring(), scheduled = state_with(spring())
  standing.set_standing_price(0, 20)
  leave(edit scheduled, "spring", "ann", sixty)
  expect broken_rule(scheduled, "ann", 0, now, it => save(edit it, standing)) == rule
  expect broken_rule(
    state_with(standing),
    "ann",
    0,
    now,
    it => leave(edit it, "spring", "ann", sixty),
  ) == rule
}
