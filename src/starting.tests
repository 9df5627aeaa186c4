// What happens to the start if something changes while the auctioneer is confirming it.
import calls { Seen }
import test_tabs { BrowserTab }
import server/scenarios { TestClient, wait }
import ./account { signed_in }
import ./auctions { limestone }
import ./entries
import ./main { play }
import ./people { invited }
import ./rooms

with scenarios, test_tabs

type Who = ann | bo | cy | di

// `buyers` has each one's client and id.
data Lobby { id: Text, office: TestClient, buyers: List<(TestClient, Text)> }

// Ann and Bo are admitted, Cy is waiting, and Di hasn't asked.
fn Lobby.new() -> Lobby {
  (office, buyers) = (signed_in("admin"), Who.all.map(who => invited(who.name)))
  id = office.send(Server.auctions.add(limestone))
  for (buyer, _) in buyers[..3] { buyer.send(Server.entries.enter(id)) }
  for (_, buyer_id) in buyers[..2] {
    office.send(Server.entries.admit(id, buyer_id, Seen.of(:waiting)))
  }

  Lobby { id, office, buyers }
}

fn Lobby.client(self, who: Who) -> TestClient { @buyers[Int(who)].0 }

fn Lobby.begin_confirming(self) -> BrowserTab {
  tab = @office.open_tab("/auctions/{@id}")
  tab.click("Open round 1 at $10.00")
  tab
}

// It's empty until round 1 has opened.
fn Lobby.seated(self) -> List<Text> {
  :running(desk) = @office.send(Server.rooms.one(@id)).part else return []
  desk.bidders.map(it => it.name)
}

test "those who aren't admitted can't hold up the start by coming and going" {
  play(() => {
    lobby = Lobby()
    tab = lobby.begin_confirming()
    lobby.client(:cy).send(Server.entries.withdraw(lobby.id))
    lobby.client(:di).send(Server.entries.enter(lobby.id))
    wait(each(0s, 2s))  // The page may not have heard yet.
    tab.click("Start")
    expect lobby.seated() == ["ann", "bo"]
  })
}
