// What a buyer sees from round 1 on.
import ../../share/lots { average_price, total_cost, total_tons }
import ../../share/shown { BuyerFigures }
import ../../src/rooms { Room }
import ../../src/rounds
import ./answer_form { AnswerForm, RemainderWarning, StandingPromise, standing_price }
import ./download_link { DownloadLink }
import ./lots_table { LotsTable }
import ./remainder_box { RemainderBox }
import ./round_board { RoundBoard, takes_answers }
import ./rounds_chart { Column, RoundsChart }
import ./schedule_card { ScheduleCard, ScheduleStatus }
import ./server_clock
import ./show { money, money_or_dash, tons }

pub view Bidding(room: Room, figures: BuyerFigures) {
  <div class="workspace">
    <RoundBoard round={figures.round}>
      <NextMove id={room.id} figures={figures} has_schedule={room.schedule is not none}/>
      <ScheduleStatus schedule={room.schedule} figures={figures}/>
      <RemainderBox id={room.id} figures={figures}/>
    </RoundBoard>
    <div class="stack results">
      <Totals figures={figures}/>
      <ScheduleCard room={room}/>
      <div class="card stack">
        <div class="row">
          <h2>"Your tons at each price"</h2>
          if not figures.lots.is_empty() { <DownloadLink id={room.id}/> }
        </div>
        <LotsTable lots={figures.lots} is_finished={figures.round.stage is :finished}/>
      </div>
      <Charts supply={room.terms.supply} figures={figures}/>
    </div>
  </div>
}

view NextMove(id: Text, figures: BuyerFigures, has_schedule: Bool) {
  live won = total_tons(figures.lots)

  if figures.round.stage is :finished {
    <p role="status">
      if @won > 0 {
        "You won {tons(@won)} for {money(total_cost(figures.lots))}."
      } else {
        "You didn't win any stone in this auction."
      }
    </p>
    if figures.round.is_stopped {
      <p class="muted">"The auctioneer stopped the auction, so only secured tons were sold."</p>
    }
    if figures.lots.first_where(lot => lot.is_remainder) is some(lot) {
      <p class="muted">
        "That includes {tons(lot.tons)} of the remainder, which went to buyers who cut back last. You had asked for those tons in round {lot.round}, so they cost that round's price."
        if figures.avoids_remainder {
          " You had ticked the box below, but the remainder was more than the cuts of the buyers who hadn't."
        }
      </p>
    }
  } else if figures.has_stopped_bidding() {
    <p role="status">"You've stopped bidding, so there's nothing more to answer."</p>
  } else if figures.round.stage is :between_rounds {
    if figures.lots.last() is some(lot) and lot.round == figures.round.number {
      <p class="alert success">"You secured {tons(lot.tons)} at this price."</p>
    }
    <p role="status">
      "Buyers still want more than there is. The next price will appear here as soon as it's announced."
    </p>
    <StandingOrder id={id} figures={figures}/>
  } else if takes_answers(figures.round, server_clock.now) {
    <AnswerForm id={id} figures={figures} has_schedule={has_schedule} key={figures.round.number}/>
  } else if figures.answer is some(answer) {
    <p role="status">"You asked for {tons(answer)}. The auctioneer has yet to close the round."</p>
    <StandingOrder id={id} figures={figures}/>
  } else {
    <div role="status">
      <p class="alert warning">
        "You didn't answer in time. Unless the auctioneer gives more time, your demand falls to {tons(figures.secured)}."
      </p>
      <RemainderWarning figures={figures}/>
    </div>
  }
}

view StandingOrder(id: Text, figures: BuyerFigures) {
  highest = standing_price(figures) else return

  <StandingPromise figures={figures} highest={highest}/>
  <button on.click={await Server.rounds.stop_standing(id)}>"Stop answering for me"</button>
}

view Totals(figures: BuyerFigures) {
  live is_finished = figures.round.stage is :finished

  <dl class="stats">
    <div>
      <dt>
        if @is_finished { "Won" } else { "Secured" }
      </dt>
      <dd>{tons(total_tons(figures.lots))}</dd>
    </div>
    if not @is_finished {
      <div><dt>"Still in play"</dt><dd>{tons(figures.demand - figures.secured)}</dd></div>
    }
    <div><dt>"Cost"</dt><dd>{money(total_cost(figures.lots))}</dd></div>
    <div><dt>"Average a ton"</dt><dd>{money_or_dash(average_price(figures.lots))}</dd></div>
  </dl>
}

view Charts(supply: Int, figures: BuyerFigures) {
  live own = figures.history.map(line => Column {
    price: line.price,
    asked: line.asked,
    secured: line.secured,
  })

  live totals = List.filled_by(figures.total_demands.size, i => Column {
    price: figures.history[i].price,
    asked: figures.total_demands[i],
    secured: none,
  })

  if not @own.is_empty() { <RoundsChart title="Your bids" columns={@own}/> }
  if not @totals.is_empty() {
    <RoundsChart title="All buyers together" columns={@totals} supply={supply}/>
  }
}
