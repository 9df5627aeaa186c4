// Plays random auctions on the real server and on a plain model, which is written from SPEC.md and
// NOTES.md. After every call, the two have to agree on whether it was taken and on what each buyer
// is shown. This covers what the proofs leave out, from the request to the reply.
import calls { Seen }
import random
import server/scenarios { wait }
import ../share/terms { Terms }
import ../share/units { Dollars, Price, Tons }
import ./helpers/sales { Sale, limestone, ready_sale }
import ./main { play }
import ./rooms
import ./rounds
import ./schedules
import ./steps { SentStep }

const supply = 12
const small_sale = Terms { ..limestone, supply, opening_price: 10 }

data Bidder {
  demand: Tons = supply,
  answer: Tons? = none,
  standing_price: Price? = none,
  steps: List<SentStep> = [],  // There are none if they have no schedule.
  is_on_hold: Bool = false,
  secured: List<Price> = [],  // The price of each ton.
  last_cut: Int = 0,
  is_ticked: Bool = false,  // Whether they'd rather not have any of the remainder.
  remainder: Int = 0,
}

data Model {
  bidders: List<Bidder>,
  prices: List<Price>,  // One for each round so far.
  deadline: Moment,
  is_open: Bool = false,
  is_finished: Bool = false,
  is_stopped: Bool = false,
}

fn Model.round(self) -> Int { @prices.size }
fn Model.price(self) -> Price { @prices[@prices.size - 1] }

// Each of these returns whether the call should be taken.
fn Model.answer(edit self, who: Int, round: Int, tons: Tons, standing_price: Price?) -> Bool {
  if not @is_open or round != @round() or Clock.now() >= @deadline { return false }
  if tons > @bidders[who].demand or tons < @bidders[who].secured.size { return false }
  if standing_price is some(highest) and highest <= @price() { return false }
  if standing_price is not none and not @bidders[who].steps.is_empty() { return false }
  @bidders[who].answer = tons
  @bidders[who].standing_price = standing_price
  true
}

fn Model.stop_standing(edit self, who: Int) -> Bool {
  if not @is_finished { @bidders[who].standing_price = none }
  not @is_finished
}

fn Model.tick(edit self, who: Int, is_ticked: Bool) -> Bool {
  if not @is_finished { @bidders[who].is_ticked = is_ticked }
  not @is_finished
}

fn Model.save_schedule(edit self, who: Int, steps: List<SentStep>) -> Bool {
  if @is_finished or steps.is_empty() or steps[steps.size - 1].price < @price() { return false }
  for i, step in steps {
    if step.tons < 1 or steps[..i].any(it => it.price >= step.price or it.tons <= step.tons) {
      return false
    }
  }

  @bidders[who] = Bidder { ..@bidders[who], steps, is_on_hold: false, standing_price: none }
  @follow_schedules()
  true
}

fn Model.remove_schedule(edit self, who: Int) -> Bool {
  if not @is_finished { @bidders[who].steps = [] }
  not @is_finished
}

// Each buyer who has no answer in reads their schedule, and answers in person.
fn Model.follow_schedules(edit self) {
  for who, bidder in copy @bidders {
    if bidder.steps.is_empty() or bidder.is_on_hold or bidder.answer is not none { continue }
    var tons = 0
    for step in reverse bidder.steps {
      if step.price >= @price() { tons = step.tons }
    }

    while tons > bidder.demand { tons -= 1 }
    while tons < bidder.secured.size { tons += 1 }
    _ = @answer(who, @round(), tons, none)
  }
}

fn Model.close(edit self, round: Int) -> Bool {
  is_awaited = @bidders.any(it => it.answer is none and it.demand > it.secured.size)
  if not @is_open or round != @round() or (is_awaited and Clock.now() < @deadline) { return false }
  for edit bidder in @bidders {
    tons = bidder.answer else Tons(bidder.secured.size)
    bidder = Bidder { ..bidder, demand: tons, answer: none, last_cut: bidder.demand - tons }
  }

  (total, price) = (@bidders.sum(it => it.demand), @price())
  for edit bidder in @bidders {
    rivals = total - bidder.demand
    while bidder.secured.size < bidder.demand and rivals + bidder.secured.size < supply {
      bidder.secured.push(price)
    }
  }

  @is_open = false
  @is_finished = total <= supply
  if @is_finished and round > 1 { @share_remainder(supply - total) }
  true
}

// Those who haven't ticked the box take all that they can, and then those who have. Within a group,
// the first few together get their part of its tons, rounded down, which places the odd ones.
fn Model.share_remainder(edit self, remainder: Int) {
  var left = remainder
  for is_ticked in [false, true] {
    cuts = @bidders.filter(it => it.is_ticked == is_ticked).sum(it => it.last_cut)
    tons = min(left, cuts)
    var cuts_so_far = 0, given = 0
    for edit bidder in @bidders {
      if bidder.is_ticked != is_ticked or bidder.last_cut == 0 { continue }
      cuts_so_far += bidder.last_cut
      bidder.remainder = tons * cuts_so_far / cuts - given
      given += bidder.remainder
    }

    left -= tons
  }
}

fn Model.open(edit self, round: Int, price: Price) -> Bool {
  if @is_open or @is_finished or round != @round() + 1 or price <= @price() { return false }
  for edit bidder in @bidders {
    if bidder.standing_price is some(highest) and highest >= price { bidder.answer = bidder.demand }
  }

  @prices.push(price)
  @deadline = Clock.now() + 10m
  @is_open = true
  @follow_schedules()
  true
}

fn Model.extend(edit self, round: Int) -> Bool {
  if not @is_open or round != @round() { return false }
  @deadline = max(@deadline, Clock.now()) + 5m
  @follow_schedules()
  true
}

fn Model.stop(edit self, round: Int) -> Bool {
  if @is_open or @is_finished or round != @round() { return false }
  @is_finished = true
  @is_stopped = true
  true
}

// Up to three steps, which start near `price`.
fn draw_steps(edit rng: random.Rng, price: Price) -> List<SentStep> {
  var steps = List<SentStep>(), tons = 8 + rng.below(9), cents = price.units - 2
  for _ in 0..[0, 1, 2, 2, 3, 3][rng.below(6)] {
    tons -= [0, 1, 1, 2, 2, 3, 4][rng.below(7)]
    cents += [0, 1, 1, 2, 2, 3, 4][rng.below(7)]
    steps.push(SentStep { tons, price: Dollars.units(cents) })
  }

  steps
}

fn change_schedule(sale: Sale, edit model: Model, edit rng: random.Rng, who: Int) {
  buyer = sale.buyers()[who]
  (reply, should_be_taken) = if rng.below(4) == 0 {
    (buyer.post_call(Server.schedules.remove(sale.id)), model.remove_schedule(who))
  } else {
    steps = draw_steps(edit rng, model.price())
    call = Server.schedules.save(sale.id, Seen.of(small_sale), steps)
    (buyer.post_call(call), model.save_schedule(who, steps))
  }

  expect reply.status() == if should_be_taken { 200 } else { 400 }
}

fn change_tick(sale: Sale, edit model: Model, who: Int, is_ticked: Bool) {
  buyer = sale.buyers()[who]
  reply = buyer.post_call(Server.rounds.set_avoids_remainder(sale.id, is_ticked))
  expect reply.status() == if model.tick(who, is_ticked) { 200 } else { 400 }
}

// Some schedules are saved before round 1, and new terms may put those on hold.
fn prepare_schedules(sale: Sale, edit model: Model, edit rng: random.Rng) {
  for _ in 0..4 {
    change_schedule(sale, edit model, edit rng, rng.below(3))
    if rng.below(4) > 0 { continue }
    sale.change_terms(Terms { ..small_sale, title: "Granite" })
    sale.change_terms(small_sale)
    for edit bidder in model.bidders { bidder.is_on_hold = true }
  }
}

// Most steps are valid, so that auctions get somewhere, and the rest only just miss.
fn take_step(sale: Sale, edit model: Model, edit rng: random.Rng, may_stop: Bool) {
  who = rng.below(3)
  (id, buyer) = (copy sale.id, sale.buyers()[who])
  slip = [-1, 1, 0, 0, 0, 0, 0, 0][rng.below(8)]
  round = model.round() + slip
  price = Price(model.price() + Dollars.units([0, 1, 1, 2][rng.below(4)]))
  (reply, should_be_taken) = match rng.below(if may_stop { 18 } else { 16 }) {
    0..=7 => {
      (most, least) = (model.bidders[who].demand, model.bidders[who].secured.size)
      tons = Tons(max(0, [most + 1, most, most - 1, most - 2, most - 3, least - 1][rng.below(6)]))
      standing_price = if rng.below(2) == 0 { some(price) } else { none }
      call = Server.rounds.answer(id, round, tons, standing_price)
      (buyer.post_call(call), model.answer(who, round, tons, standing_price))
    }
    8 => (buyer.post_call(Server.rounds.stop_standing(id)), model.stop_standing(who))
    9..=10 => (sale.office.post_call(Server.rounds.close(id, round)), model.close(round))
    11..=13 => {
      call = Server.rounds.open(id, round + 1, price, 10)
      (sale.office.post_call(call), model.open(round + 1, price))
    }
    14 => (sale.office.post_call(Server.rounds.extend(id, round, 5)), model.extend(round))
    16..=17 => (sale.office.post_call(Server.rounds.stop(id, round)), model.stop(round))
    else => return wait(7m + 10s)  // This never lands on a deadline. book.tests has that case.
  }

  expect reply.status() == if should_be_taken { 200 } else { 400 }
}

fn expect_same_figures(sale: Sale, model: Model) {
  has_fitted = model.is_finished and not model.is_stopped
  var sold = 0
  for who, buyer in sale.buyers() {
    (room, bidder) = (buyer.send(Server.rooms.one(sale.id)), model.bidders[who])
    :bidding(shown) = room.part else panic("they aren't bidding")
    expect (shown.round.number, shown.round.price) == (model.round(), model.price())
    expect (shown.round.stage is :open) == model.is_open
    expect (shown.round.stage is :finished) == model.is_finished
    expect shown.round.is_stopped == model.is_stopped
    expect shown.demand == bidder.demand and shown.secured == bidder.secured.size
    expect shown.answer == bidder.answer and shown.standing_price == bidder.standing_price
    expect shown.avoids_remainder == bidder.is_ticked
    schedule = room.schedule
    expect (schedule?.steps else []).map(it => SentStep { tons: it.tons, price: it.price })
      == bidder.steps
    expect schedule is none or schedule?.is_on_hold == bidder.is_on_hold
    secured = shown.lots.filter(lot => not lot.is_remainder)
    expect secured.flat_map(lot => List.filled(lot.tons, lot.price)) == bidder.secured
    for lot in shown.lots.filter(lot => lot.is_remainder) {
      expect has_fitted and lot.tons <= bidder.last_cut
      expect lot.price == model.prices[model.round() - 2]
    }

    expect shown.lots.filter(lot => lot.is_remainder).sum(lot => lot.tons) == bidder.remainder
    sold += shown.lots.sum(lot => lot.tons)
  }

  expect if has_fitted and model.round() > 1 { sold == supply } else { sold <= supply }
}

test "the server agrees with a plain model of an auction" (seed: u32) with scenarios {
  set_time_limit(10m)
  play(() => {
    sale = ready_sale(small_sale)
    var rng = random.new(seed)
    var model = Model {
      bidders: List.filled(3, Bidder {}),
      prices: [10],
      deadline: Clock.now() + 10m,
    }

    (may_stop, has_schedules) = each((false, false), (true, false), (seed % 2 == 0, true))
    if has_schedules { prepare_schedules(sale, edit model, edit rng) }
    sale.start()
    model.is_open = true
    model.follow_schedules()
    for _ in 0..100 {
      if has_schedules and rng.below(5) == 0 {
        change_schedule(sale, edit model, edit rng, rng.below(3))
      }

      if rng.below(8) == 0 {
        change_tick(sale, edit model, rng.below(3), rng.below(2) == 0)
      }

      take_step(sale, edit model, edit rng, may_stop)
      expect_same_figures(sale, model)
    }
  })
}
