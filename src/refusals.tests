// A call gets the same reply in two auctions that differ only in bids that its caller can't see.
import server/scenarios
import ../share/units { Price, Tons }
import ./main { play }
import ./rooms { desk_of }
import ./rounds { Sale, started_sale }

with scenarios

// Ann, Bo and Cy answer in round 1, all with the same standing price.
fn bid(sale: Sale, tons: [Tons], standing_price: Price?) {
  for i, buyer in [copy sale.ann, copy sale.bo, copy sale.cy] {
    buyer.send(Server.rounds.answer(sale.id, 1, tons[i], standing_price))
  }
}

test "a round opens whether or not its price is above every standing price" {
  play(() => {
    (sale, standing_price) = (started_sale(), Price(each(12, 25)))
    bid(sale, [800, 600, 300], standing_price)
    sale.office.send(Server.rounds.close(sale.id, 1))
    reply = sale.office.post_call(Server.rounds.open(sale.id, 2, 13, 10))
    expect reply.status() == 200 and reply.body == "null"
    expect desk_of(sale).bidders.map(it => it.response.name)
      == List.filled(3, if standing_price == 12 { "awaited" } else { "answered" })
  })
}
