// Sets up an auction and plays it, by the calls that the page would make.
import calls { Edit, Seen }
import server/scenarios { TestClient }
import ../../share/schedule { Schedule }
import ../../share/terms { Terms }
import ../../share/units { Price, SomeTons, Tons }
import ../auctions
import ../entries { Limit }
import ../rooms { Applicant }
import ../rounds { Lineup }
import ../schedules
import ../steps { SentStep }
import ./sample_steps { anns_steps, bos_steps, cys_steps }
import ./users { joined, signed_in }

pub const limestone = Terms { title: "Limestone", supply: 1_000, opening_price: 10 }

// An auction with three admitted buyers, and the people in it.
pub data Sale { id: Text, office: TestClient, ann: TestClient, bo: TestClient, cy: TestClient }

// Every list with an item for each buyer is in this order.
pub const buyer_names: List<Text> = ["ann", "bo", "cy"]

pub fn Sale.buyers(self) -> List<TestClient> { [copy @ann, copy @bo, copy @cy] }

// ## Setting up

pub fn ready_sale(terms: Terms = limestone) -> Sale {
  sale_between(joined("ann"), joined("bo"), joined("cy"), terms)
}

pub fn sale_between(
  ann: TestClient,
  bo: TestClient,
  cy: TestClient,
  terms: Terms = limestone,
) -> Sale {
  office = signed_in("admin")
  sale = Sale { id: office.send(Server.auctions.add(terms)), office, ann, bo, cy }
  for buyer in sale.buyers() { buyer.send(Server.entries.enter(sale.id)) }
  admit_all(sale.office, sale.id)
  sale
}

pub fn started_sale(terms: Terms = limestone) -> Sale {
  sale = ready_sale(terms)
  sale.start()
  sale
}

// ## The usual auction
// Ann, Bo and Cy ask for 800, 600 and 300 t at $10, and for 700, 500 and 200 t at $11. By then Ann
// has secured 300 t and Bo 100 t, and round 3 opens at $12. Scenes often end it with answers of
// 500, 400 and 0 t, whose cuts of 200, 100 and 200 t leave a remainder of 100 t.

pub type Point = in_round_two | after_round_two | in_round_three

pub fn usual_sale(point: Point, terms: Terms = limestone) -> Sale {
  sale = started_sale(terms)
  sale.play_to(point)
  sale
}

// For a scene that has something to do first. Round 1 has to be open.
pub fn Sale.play_to(self, point: Point) {
  @play_round(1, 800, 600, 300)
  @open(2, 11)
  if point is :in_round_two { return }
  @play_round(2, 700, 500, 200)
  if point is :in_round_three { @open(3, 12) }
}

// For checking a screen's sums, which round figures could get right by luck. Round 3 is open at
// $12.50, so the price has cents and its two rises differ. Ann secured 100 t at $10 and 250 t at
// $11, and Bo 150 t at $11.
pub fn uneven_sale(terms: Terms = limestone) -> Sale {
  sale = usual_sale(:in_round_two, terms)
  sale.play_round(2, 700, 500, 150)
  sale.open(3, 12.50)
  sale
}

// ## Before round 1

fn applicants(office: TestClient, id: Str) -> List<Applicant> {
  :admitting(listed) = office.send(Server.rooms.one(id)).part else panic("it has started")
  listed
}

pub fn admit_all(office: TestClient, id: Str) {
  for applicant in applicants(office, id) {
    office.send(Server.entries.admit(id, applicant.id, Seen.of(applicant.admission)))
  }
}

pub fn change_limit(office: TestClient, id: Str, buyer_id: Str, from: SomeTons?, to: SomeTons?) {
  change = Edit.of(Limit { tons: from }, Limit { tons: to })
  _ = office.send(Server.entries.set_limit(id, buyer_id, change))
}

pub fn Sale.change_terms(self, terms: Terms) {
  was = @office.send(Server.rooms.one(@id)).terms
  _ = @office.send(Server.auctions.update(@id, Edit.of(was, terms)))
}

pub fn lineup(office: TestClient, id: Str) -> Lineup {
  var admitted = List<(Text, SomeTons?)>()
  for applicant in applicants(office, id) {
    if applicant.admission is :admitted(limit) { admitted.push((applicant.id, limit)) }
  }

  Lineup { terms: office.send(Server.rooms.one(id)).terms, admitted }
}

// ## Bidding

// Each round is open for ten minutes.
pub fn Sale.start(self) {
  @office.send(Server.rounds.start(@id, Seen.of(lineup(@office, @id)), 10))
}

pub fn Sale.open(self, round: Int, price: Price) {
  @office.send(Server.rounds.open(@id, round, price, 10))
}

pub fn Sale.answer_all(self, round: Int, ann: Tons, bo: Tons, cy: Tons) {
  @ann.send(Server.rounds.answer(@id, round, ann))
  @bo.send(Server.rounds.answer(@id, round, bo))
  @cy.send(Server.rounds.answer(@id, round, cy))
}

pub fn Sale.close(self, round: Int) { @office.send(Server.rounds.close(@id, round)) }

// Has Ann, Bo and Cy answer, and closes the round.
pub fn Sale.play_round(self, round: Int, ann: Tons, bo: Tons, cy: Tons) {
  @answer_all(round, ann, bo, cy)
  @close(round)
}

// Ticks or clears "I'd rather not have any of the remainder".
pub fn Sale.tick(self, buyer: TestClient, is_ticked: Bool = true) {
  buyer.send(Server.rounds.set_avoids_remainder(@id, is_ticked))
}

// ## Schedules

// Saves a schedule from a screen that's up to date.
pub fn Sale.save(self, buyer: TestClient, steps: List<SentStep>) {
  terms = buyer.send(Server.rooms.one(@id)).terms
  buyer.send(Server.schedules.save(@id, Seen.of(terms), steps))
}

pub fn Sale.save_usual_schedules(self) {
  @save(@ann, anns_steps)
  @save(@bo, bos_steps)
  @save(@cy, cys_steps)
}

pub fn Sale.schedule_of(self, buyer: TestClient) -> Schedule? {
  buyer.send(Server.rooms.one(@id)).schedule
}
