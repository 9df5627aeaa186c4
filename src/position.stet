// One buyer's part in an auction: what they've asked for and secured in each round.
import ../share/history { Line }
import ../share/lots { Lot }
import ../share/schedule { Schedule }
import ../share/units { Price, Tons }

pub data Position {
  buyer_id: Text,
  limit: Tons,  // The most that they may ask for in round 1.
  history: List<Line> = [],  // One for each closed round.
  answer: Tons? = none,  // What they've sent in the open round.
  standing_price: Price? = none,  // Up to this price, each new round is answered for them.
  remainder: Tons = 0,  // Their share of it, which costs the price of the line before the last.
  avoids_remainder: Bool = false,  // Whether they'd rather not have any of it.
}
  where is_in_order(history),
    if answer is some(tons) { secured_in(history) <= tons <= demand_in(history, limit) },
    remainder <= last_cut_in(history)

// From each round to the next, the price rises, demand doesn't, and no secured ton is lost.
fn is_in_order(history: [Line]) -> Bool {
  every i in 1..history.size {
    history[i].price > history[i - 1].price
      and history[i].asked <= history[i - 1].asked
      and history[i].secured >= history[i - 1].secured
  }
}

fn secured_in(history: [Line]) -> Tons { history.last()?.secured else 0 }
fn demand_in(history: [Line], limit: Tons) -> Tons { history.last()?.asked else limit }

fn last_cut_in(history: [Line]) -> Int {
  if history.size < 2 { return 0 }
  history[history.size - 2].asked - history[history.size - 1].asked
}

// The code, its claims and the store's rules all go by these, so each has a claim of its own.
pub fn Position.secured(self) -> Tons {
  claim result == if @history.is_empty() { 0 } else { @history[@history.size - 1].secured }

  secured_in(@history)
}

pub fn Position.demand(self) -> Tons {
  claim result == if @history.is_empty() { @limit } else { @history[@history.size - 1].asked }

  demand_in(@history, @limit)
}

pub fn Position.last_cut(self) -> Tons { last_cut_in(@history) }
pub fn Position.won(self) -> Tons { @secured() + @remainder }

// A buyer who has secured all that they still want has only one possible answer.
pub fn Position.has_choice(self) -> Bool { @secured() < @demand() }
pub fn Position.owes_answer(self) -> Bool { @has_choice() and @answer is none }

// What they ask for if the open round closes now. Silence never commits them to more.
pub fn Position.asking(self) -> Tons {
  claim @secured() <= result <= @demand()
  claim if @answer is some(tons) { result == tons } else { result == @secured() }

  @answer else @secured()
}

// The position once a round has opened at `price`.
pub fn Position.at_opening(self, price: Price) -> Position {
  stays_in = @standing_price is some(highest) and price <= highest
  Position { ..self, answer: if stays_in { some(@demand()) } else { none } }
}

// The position once its buyer's schedule has had its turn at `price`. An answer that's in stays.
pub fn Position.following(self, schedule: Schedule?, price: Price) -> Position {
  claim result == Position { ..self, answer: result.answer }
  claim result.answer == (@answer else schedule?.answer(price, @secured(), @demand()))
  claim never panics

  if @answer is not none { return self }
  Position { ..self, answer: schedule?.answer(price, @secured(), @demand()) }
}

// The position once the open round has closed at `price`.
pub fn Position.after_round(self, price: Price, secured: Tons) -> Position {
  proved require @secured() <= secured <= @asking()
  proved require @history.last() is not some(last) or last.price < price
  claim result == Position { ..self, history: result.history, answer: none, remainder: 0 }
  claim result.history == @history + [Line { price, asked: @asking(), secured }]
  claim result.secured() == secured and result.demand() == @asking()
  claim @history.is_empty() or result.last_cut() == @demand() - @asking()
  claim never panics

  line = Line { price, asked: @asking(), secured }
  Position { ..self, history: @history + [line], answer: none, remainder: 0 }
}

// The tons that they've won at each price, in the order of the rounds that set those prices.
pub fn Position.lots(self) -> List<Lot> {
  claim result.sum(lot => lot.tons) == @won()

  // Nobody is sold a ton at a price at which they didn't ask for it. Nor can several lots together
  // pass what they asked for: the tons that cost a round's price or more fit in its answer.
  claim every line in @history { tons_costing_at_least(result, line.price) <= line.asked }

  claim every lot in result {
    1 <= lot.round <= @history.size
      and lot.price == @history[lot.round - 1].price
      and lot.tons <= @history[lot.round - 1].asked
  }

  // Secured tons have the price of the round that secured them, whatever has happened since.
  claim every lot in result {
    if lot.is_remainder {
      lot.tons == @remainder and lot.round == @history.size - 1
    } else {
      lot.tons == @history[lot.round - 1].secured - secured_in(@history[..lot.round - 1])
    }
  }

  // No lot is listed twice, so none can stand in for another round's.
  claim every i in 1..result.size { comes_before(result[i - 1], result[i]) }

  lots_in(@history, @remainder)
}

// This isn't given the open answer or the standing price, so lots can't give those away.
fn lots_in(history: [Line], remainder: Tons) -> List<Lot> {
  proved require is_in_order(history) and remainder <= last_cut_in(history)

  var lots = List<Lot>()
  for i, line in history {
    invariant lots.sum(lot => lot.tons)
      == secured_in(history[..i]) + if i + 1 >= history.size { remainder } else { 0 }
    invariant every j in 0..history.size {
      tons_costing_at_least(lots, history[j].price)
        <= if j >= i {
          0
        } else {
          secured_in(history[..i]) + if i + 1 >= history.size > j + 1 { remainder } else { 0 }
        }
    }

    tons = line.secured - secured_in(history[..i])
    if tons > 0 { lots.push(Lot { round: i + 1, tons, price: line.price }) }
    if remainder > 0 and i + 2 == history.size {
      lots.push(Lot { round: i + 1, tons: remainder, price: line.price, is_remainder: true })
    }
  }

  lots
}

spec fn comes_before(lot: Lot, next: Lot) -> Bool {
  lot.round < next.round or (lot.round == next.round and next.is_remainder and not lot.is_remainder)
}

spec fn tons_costing_at_least(lots: [Lot], price: Price) -> Int {
  lots.sum(lot => if lot.price >= price { lot.tons } else { 0 })
}

// Whether this keeps all that `earlier` had settled.
pub fn Position.builds_on(self, earlier: Position) -> Bool {
  @buyer_id == earlier.buyer_id
    and @limit == earlier.limit
    and @history.size >= earlier.history.size
    and @history[..earlier.history.size] == earlier.history
}
