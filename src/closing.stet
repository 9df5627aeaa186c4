// What happens when a round closes: buyers secure tons, and if demand fits, the auction ends.
part of book

pub fn Book.may_close(self, now: Moment) -> Bool {
  @stage is :open and (now >= @deadline or not @positions.any(position => position.owes_answer()))
}

pub fn Book.close_round(edit self, round: Int, now: Moment) {
  spec before = old @positions
  spec total = before.sum(position => position.asking())

  // A round isn't closed on a buyer who still has time to answer, and nothing else can hold it up.
  claim succeeds
    == (old @stage == :open
      and round == old @round
      and (now >= old @deadline or every position in before {
        position.answer is not none or position.secured() == position.demand()
      }))

  claim if fails { self == old self }
  claim self == Book { ..old self, positions: @positions, stage: @stage }
  claim @positions.size == before.size
  claim every i in 0..before.size {
    @positions[i].builds_on(before[i])
      and @positions[i].standing_price == before[i].standing_price
      and @positions[i].avoids_remainder == before[i].avoids_remainder
  }

  claim never panics

  // Each buyer has secured what their rivals leave, up to what they asked for.
  claim if succeeds {
    every i in 0..before.size {
      @positions[i].history
        == before[i].history + [
          Line {
            price: @price,
            asked: before[i].asking(),
            secured: secured_tons(@supply, before[i].asking(), total),
          },
        ]
    }
  }

  // The auction ends as soon as demand fits. After round 1, that sells every ton.
  claim if succeeds {
    @stage == if total <= @supply { :finished } else { :between_rounds }
  }

  claim if succeeds and @stage == :finished and round > 1 { @sold() == @supply }

  // The remainder goes to those who have just cut back, in proportion to their cuts, and first to
  // those who don't avoid it.
  claim if succeeds and @stage == :finished and round > 1 {
    every i, position in before {
      is_fair_share(
        @positions[i].remainder,
        @supply - total,
        position.demand() - position.asking(),
        position.avoids_remainder,
        before.sum(it => if it.avoids_remainder { 0 } else { it.demand() - it.asking() }),
        before.sum(it => it.demand()) - total,
      )
    }
  }

  // Nobody is sold a ton that they'd rather not have while a willing buyer could have taken it.
  claim if succeeds and @positions.any(it => it.avoids_remainder and it.remainder > 0) {
    every position in @positions {
      position.avoids_remainder or position.remainder == position.last_cut()
    }
  }

  @check_open(round)
  if not @may_close(now) {
    fail calls.invalid("Some buyers haven't answered yet, and they still have time.")
  }

  settled = after_securing(@positions, @supply, @price)
  asked = total_demand(settled)
  prove asked == total
  prove settled.sum(it => it.last_cut()) == before.sum(it => it.demand()) - total or round == 1
  prove round == 1
    or settled.sum(it => if it.avoids_remainder { 0 } else { it.last_cut() })
      == before.sum(it => if it.avoids_remainder { 0 } else { it.demand() - it.asking() })
  self = if asked > @supply {
    Book { ..self, positions: settled, stage: :between_rounds }
  } else if round == 1 {
    Book { ..self, positions: settled, stage: :finished }
  } else {
    Book { ..self, positions: with_remainder(settled, @supply - asked), stage: :finished }
  }
}

// Gives each buyer a line for the round, with the tons that they've secured.
fn after_securing(positions: [Position], supply: Tons, price: Price) -> List<Position> {
  proved require positions.size <= max_buyers
  proved require every position in positions {
    position.secured() <= secured_tons(supply, position.demand(), total_demand(positions))
      and (position.history.last() is not some(line) or line.price < price)
  }

  claim result.size == positions.size
  claim result.sum(position => position.secured()) <= supply
  claim total_demand(result) == positions.sum(position => position.asking())
  claim total_demand(result) > supply or result.sum(it => it.secured()) == total_demand(result)
  claim if positions.all(it => not it.history.is_empty()) {
    result.sum(it => it.last_cut()) == total_demand(positions) - total_demand(result)
  }

  claim every i, position in positions {
    result[i] == Position { ..position, history: result[i].history, answer: none, remainder: 0 }
      and result[i].history
        == position.history + [
          Line {
            price,
            asked: position.asking(),
            secured: secured_tons(supply, position.asking(), total_demand(result)),
          },
        ]
  }

  claim if positions.all(it => not it.history.is_empty()) {
    every i, position in positions {
      result[i].last_cut() == position.demand() - position.asking()
    }
  }

  claim never panics

  asked = positions.sum(position => position.asking())
  prove every position in positions {
    asked - position.asking() <= total_demand(positions) - position.demand()
  }

  settled = positions.map(position => {
    position.after_round(price, secured_tons(supply, position.asking(), asked))
  })

  prove if positions.all(it => not it.history.is_empty()) {
    every i, position in positions {
      settled[i].last_cut() == position.demand() - position.asking()
    }
  }

  prove positions.sum(it => it.demand() - it.asking()) == total_demand(positions) - asked
  prove if positions.all(it => not it.history.is_empty()) {
    settled.sum(it => it.last_cut()) == positions.sum(it => it.demand() - it.asking())
  }

  settled
}

// Shares the remainder among those who cut back in the round that has just closed.
fn with_remainder(positions: [Position], remainder: Tons) -> List<Position> {
  spec all_cuts = positions.sum(position => position.last_cut())
  spec willing_cuts = positions.sum(it => if it.avoids_remainder { 0 } else { it.last_cut() })
  proved require positions.size <= max_buyers and remainder < all_cuts
  claim result.size == positions.size
  claim result.sum(position => position.won())
    == positions.sum(position => position.secured()) + remainder
  claim every i, position in positions {
    result[i] == Position { ..position, remainder: result[i].remainder }
      and is_fair_share(
        result[i].remainder,
        remainder,
        position.last_cut(),
        position.avoids_remainder,
        willing_cuts,
        all_cuts,
      )
  }

  claim if result.any(it => it.avoids_remainder and it.remainder > 0) {
    every position in result {
      position.avoids_remainder or position.remainder == position.last_cut()
    }
  }

  claim never panics

  cuts = positions.map(it => Cut { tons: it.last_cut(), avoids_remainder: it.avoids_remainder })
  prove cuts.sum(cut => cut.tons) == all_cuts
  prove cuts.sum(cut => if cut.avoids_remainder { 0 } else { cut.tons }) == willing_cuts
  shares = share_by_preference(remainder, cuts)
  prove every i, position in positions { shares[i] <= position.last_cut() }
  List.filled_by(positions.size, i => Position { ..positions[i], remainder: shares[i] })
}
