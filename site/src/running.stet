// What an auctioneer sees from round 1 on.
import ../../share/lots { average_price, total_cost, total_tons }
import ../../share/shown { DeskFigures }
import ./desk_tables { DeskTables }
import ./download_link { DownloadLink }
import ./round_board { RoundBoard }
import ./round_controls { NextRoundForm, OpenRoundControls, StopButton }
import ./rounds_chart { Column, RoundsChart }
import ./show { money, money_or_dash, tons }

pub view Running(id: Text, supply: Int, desk: DeskFigures) {
  live lots = desk.bidders.flat_map(bidder => bidder.lots)
  live sold = total_tons(@lots)
  live demand = desk.total_demands.last() else 0

  <div class="workspace">
    <RoundBoard round={desk.round}>
      match desk.round.stage {
        :open => <OpenRoundControls id={id} desk={desk}/>
        :between_rounds => {
          <p role="status">
            "Buyers asked for {tons(@demand)}, which is {tons(@demand - supply)} more than there is."
          </p>
          <NextRoundForm id={id} desk={desk} key={desk.round.number}/>
          <StopButton id={id} round={desk.round.number} sold={@sold} unsold={supply - @sold}/>
        }
        :finished if desk.round.is_stopped => <p role="status">
          "Each buyer keeps what they had secured, which leaves {tons(supply - @sold)} unsold."
        </p>
        :finished => <p role="status">{outcome(@sold, supply, @demand)}</p>
      }
      if @sold > 0 { <div class="row"><DownloadLink id={id}/></div> }
    </RoundBoard>
    <div class="stack results">
      <dl class="stats">
        <div><dt>"Sold"</dt><dd>{tons(@sold)}</dd></div>
        <div>
          <dt>
            if desk.round.stage is :finished { "Unsold" } else { "Still for sale" }
          </dt>
          <dd>{tons(supply - @sold)}</dd>
        </div>
        <div><dt>"Sales"</dt><dd>{money(total_cost(@lots))}</dd></div>
        <div><dt>"Average a ton"</dt><dd>{money_or_dash(average_price(@lots))}</dd></div>
      </dl>
      if not desk.total_demands.is_empty() {
        <RoundsChart title="Demand by round" columns={demand_columns(desk)} supply={supply}/>
      }
      <DeskTables desk={desk}/>
    </div>
  </div>
}

fn demand_columns(desk: DeskFigures) -> List<Column> {
  List.filled_by(desk.total_demands.size, i => Column {
    price: desk.closed_price(i + 1),
    asked: desk.total_demands[i],
    secured: desk.bidders.sum(bidder => bidder.history[i].secured),
  })
}

fn outcome(sold: Int, supply: Int, demand: Int) -> Text {
  if sold < supply {
    return "Demand fitted at the opening price, which leaves {tons(supply - sold)} unsold."
  }

  if demand == supply {
    return "Demand matched the supply exactly, and it's all sold."
  }

  "It's all sold. Demand fell to {tons(demand)}, and the other {tons(supply - demand)} went to buyers who cut back, at the price before."
}
