// Sets up an auction and plays it, by the calls that the page would make.
import calls { Edit, Seen }
import server/scenarios { TestClient }
import ../../share/schedule { Schedule }
import ../../share/units { Price, SomeTons, Tons }
import ../auctions
import ../entries { Limit }
import ../rooms { Applicant }
import ../rounds { Lineup }
import ../schedules
import ../steps { SentStep }
import ../terms { Terms }
import ./sample_steps { anns_steps, bos_steps, cys_steps }
import ./users { joined, signed_in }

pub const limestone = Terms { title: "Limestone", supply: 1_000, opening_price: 10 }

// An auction with three admitted buyers, and the people in it.
pub data Sale { id: Text, office: TestClient, ann: TestClient, bo: TestClient, cy: TestClient }

// Every list with an item for each buyer is in this order.
pub const buyer_names: List<Text> = ["ann", "bo", "cy"]

pub fn Sale.buyers(self) -> List<TestClient> { [copy @ann, copy @bo, copy @cy] }

// ## Setting up

pub fn ready_sale(terms: Terms = limestone) -> Sale {
  sale_between(joined("ann"), joined("bo"), joined("cy"), terms)
}

pub fn sale_between(
  ann: TestClient,
  bo: TestClient,
  cy: TestClient,
  terms: Terms = limestone,
) -> Sale {
  office = signed_in("admin")
  sale = Sale { id: office.send(Server.auctions.add(terms)), office, ann, bo, cy }
  for buyer in sale.buyers() { buyer.send(Server.entries.enter(sale.id)) }
  admit_all(sale.office, sale.id)
  sale
}

pub fn started_sale(terms: Terms = limestone) -> Sale {
  sale = ready_sale(terms)
  sale.start()
  sale
}

// Round 2 is open at $11, after Ann, Bo and Cy asked for 800, 600 and 300 t.
pub fn sale_in_round_two() -> Sale {
  sale = started_sale()
  sale.play_round(1, 800, 600, 300)
  sale.open(2, 11)
  sale
}

// ## Before round 1

fn applicants(office: TestClient, id: Str) -> List<Applicant> {
  :admitting(listed) = office.send(Server.rooms.one(id)).part else panic("it has started")
  listed
}

pub fn admit_all(office: TestClient, id: Str) {
  for applicant in applicants(office, id) {
    office.send(Server.entries.admit(id, applicant.id, Seen.of(applicant.admission)))
  }
}

pub fn change_limit(office: TestClient, id: Str, buyer_id: Str, from: SomeTons?, to: SomeTons?) {
  change = Edit.of(Limit { tons: from }, Limit { tons: to })
  _ = office.send(Server.entries.set_limit(id, buyer_id, change))
}

pub fn Sale.change_terms(self, terms: Terms) {
  was = @office.send(Server.rooms.one(@id)).terms
  _ = @office.send(Server.auctions.update(@id, Edit.of(was, terms)))
}

pub fn lineup(office: TestClient, id: Str) -> Lineup {
  var admitted = List<(Text, SomeTons?)>()
  for applicant in applicants(office, id) {
    if applicant.admission is :admitted(limit) { admitted.push((applicant.id, limit)) }
  }

  Lineup { terms: office.send(Server.rooms.one(id)).terms, admitted }
}

// ## Bidding

// Each round is open for ten minutes.
pub fn Sale.start(self) {
  @office.send(Server.rounds.start(@id, Seen.of(lineup(@office, @id)), 10))
}

pub fn Sale.open(self, round: Int, price: Price) {
  @office.send(Server.rounds.open(@id, round, price, 10))
}

pub fn Sale.answer_all(self, round: Int, ann: Tons, bo: Tons, cy: Tons) {
  @ann.send(Server.rounds.answer(@id, round, ann))
  @bo.send(Server.rounds.answer(@id, round, bo))
  @cy.send(Server.rounds.answer(@id, round, cy))
}

pub fn Sale.close(self, round: Int) { @office.send(Server.rounds.close(@id, round)) }

// Has Ann, Bo and Cy answer, and closes the round.
pub fn Sale.play_round(self, round: Int, ann: Tons, bo: Tons, cy: Tons) {
  @answer_all(round, ann, bo, cy)
  @close(round)
}

// Ticks or clears "I'd rather not have any of the remainder".
pub fn Sale.tick(self, buyer: TestClient, is_ticked: Bool = true) {
  buyer.send(Server.rounds.set_avoids_remainder(@id, is_ticked))
}

// ## Schedules

// Saves a schedule from a screen that's up to date.
pub fn Sale.save(self, buyer: TestClient, steps: List<SentStep>) {
  terms = buyer.send(Server.rooms.one(@id)).terms
  buyer.send(Server.schedules.save(@id, Seen.of(terms), steps))
}

pub fn Sale.save_usual_schedules(self) {
  @save(@ann, anns_steps)
  @save(@bo, bos_steps)
  @save(@cy, cys_steps)
}

pub fn Sale.schedule_of(self, buyer: TestClient) -> Schedule? {
  buyer.send(Server.rooms.one(@id)).schedule
}
