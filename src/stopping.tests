// An auctioneer stops an auction between rounds.
import test_tabs { css }
import server/scenarios
import ../share/units { Price }
import ./auctions { limestone }
import ./entries
import ./main { play }
import ./rooms { figures_of }
import ./rounds { Sale, started_sale }
import ./terms { Terms }

with scenarios, test_tabs

// Ann's, Bo's and Cy's lots, as in "10 at 11.00, 5 at 12.00".
fn winnings(sale: Sale) -> List<Text> {
  [copy sale.ann, copy sale.bo, copy sale.cy].map(buyer => {
    figures_of(buyer, sale.id).lots.map(lot => "{lot.tons} at {lot.price}").join(", ")
  })
}

test "an auction whose demand doesn't fit at the highest price can be ended" {
  play(() => {
    sale = started_sale(Terms { ..limestone, supply: 100 })
    sale.play_round(1, 70, 70, 0)
    sale.open(2, 10_000)
    sale.play_round(2, 60, 60, 0)
    tab = sale.office.open_tab("/auctions/{sale.id}")
    tab.click("Stop the auction")
    tab.click("Stop")
    expect winnings(sale) == ["30 at 10.00, 10 at 10000.00", "30 at 10.00, 10 at 10000.00", ""]
    expect tab.has_text(css(".controls"), "20 t unsold")
  })
}

// Two of these come to more than the supply, so demand never fits.
type LargeBid = Int where 501 <= it <= 1_000
type FewRounds = List<(Price, LargeBid, LargeBid)> where 1 <= it.size <= 4

test "after any rounds, the auctioneer can end it, and everyone keeps what they had" (
  drawn: FewRounds,
) {
  play(() => {
    rounds = drawn.sorted()
    sale = started_sale(Terms { ..limestone, opening_price: rounds[0].0 })
    for i, (price, ann, bo) in rounds {
      (hers, his) = (figures_of(sale.ann, sale.id), figures_of(sale.bo, sale.id))
      if i > 0 and price == hers.round.price { continue }
      round = hers.history.size + 1
      if i > 0 { sale.open(round, price) }
      sale.play_round(round, min(ann, hers.demand), min(bo, his.demand), 100)
    }

    secured = winnings(sale)
    tab = sale.office.open_tab("/auctions/{sale.id}")
    tab.click("Stop the auction")
    tab.click("Stop")
    expect sale.office.send(Server.rooms.one(sale.id)).phase == :finished
    expect winnings(sale) == secured
  })
}
