// Reads what the server sends each person about an auction.
import calls { Seen }
import server/scenarios { TestClient }
import ../../share/lots { total_cost, total_tons }
import ../../share/shown { BuyerFigures, DeskFigures }
import ../../share/units { Dollars, Tons }
import ../listings
import ../rooms
import ../rounds
import ../schedules
import ./sales { Sale, limestone }
import ./sample_steps { steps_of }

pub fn figures_of(buyer: TestClient, id: Str) -> BuyerFigures {
  :bidding(figures) = buyer.send(Server.rooms.one(id)).part else panic("they aren't bidding")
  figures
}

pub fn desk_of(sale: Sale) -> DeskFigures {
  :running(desk) = sale.office.send(Server.rooms.one(sale.id)).part else panic("it hasn't started")
  desk
}

// What Ann, Bo and Cy have asked for in the open round.
pub fn answers(sale: Sale) -> List<Tons?> {
  sale.buyers().map(buyer => figures_of(buyer, sale.id).answer)
}

// Whether Ann, Bo and Cy have ticked the box about the remainder.
pub fn ticks(sale: Sale) -> List<Bool> {
  sale.buyers().map(it => figures_of(it, sale.id).avoids_remainder)
}

// Ann's, Bo's and Cy's tons of the remainder.
pub fn shares(sale: Sale) -> List<Int> {
  desk_of(sale).bidders.map(it => total_tons(it.lots.filter(lot => lot.is_remainder)))
}

pub fn bills(sale: Sale) -> List<Dollars> { desk_of(sale).bidders.map(it => total_cost(it.lots)) }

// Ann's, Bo's and Cy's lots, as in "10 at 11.00, 5 left at 11.00", where "left" marks the
// remainder. The auctioneer has to be sent the same lots as each buyer.
pub fn winnings(sale: Sale) -> List<Text> {
  all_lots = sale.buyers().map(buyer => figures_of(buyer, sale.id).lots)
  expect desk_of(sale).bidders.map(it => it.lots) == all_lots
  all_lots.map(lots => {
    lots
      .map(lot => "{lot.tons}{if lot.is_remainder { " left" } else { "" }} at {lot.price}")
      .join(", ")
  })
}

// The sorted rows of the sales sheet that this person downloads, without its heading.
pub fn sales_sheet(client: TestClient, sale: Sale) -> List<Text> {
  text = client.get("/auctions/{sale.id}/sales.csv").body
  text.replace("\"", "").lines()[1..].map(line => Text(line)).sorted()
}

// Each of them reads all that they can, and makes calls that are refused.
pub fn pry(sale: Sale, outsiders: [TestClient]) {
  for outsider in outsiders {
    _ = outsider.post_call(Server.rooms.one(sale.id))
    _ = outsider.post_call(Server.listings.all())
    _ = outsider.get("/auctions/{sale.id}/sales.csv")
    _ = outsider.post_call(Server.schedules.save(sale.id, Seen.of(limestone), steps_of([(1, 9)])))
    _ = outsider.post_call(Server.rounds.answer(sale.id, 2, 1_001))
    _ = outsider.post_call(Server.rounds.open(sale.id, 9, 50, 10))
    _ = outsider.post_call(Server.rounds.extend(sale.id, 9, 5))
    _ = outsider.post_call(Server.rounds.close(sale.id, 9))
    _ = outsider.post_call(Server.rounds.stop(sale.id, 9))
  }
}
