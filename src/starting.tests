// What happens to the start if something changes while the auctioneer is confirming it.
import calls { Edit, Seen }
import test_tabs { BrowserTab }
import server/scenarios { TestClient, wait }
import ../share/terms { Terms }
import ../share/units { SomeTons }
import ./admission { Admission }
import ./auctions
import ./entries
import ./helpers/sales { change_limit, limestone }
import ./helpers/users { invited, signed_in }
import ./main { play }
import ./rooms

with scenarios, test_tabs

type Who = ann | bo | cy | di

// `buyers` has each one's client and id.
data Lobby { id: Text, office: TestClient, buyers: List<(TestClient, Text)> }

// Ann and Bo are admitted, Cy is waiting, and Di hasn't asked.
fn Lobby.new() -> Lobby {
  (office, buyers) = (signed_in("admin"), Who.all.map(who => invited(who.name)))
  id = office.send(Server.auctions.add(limestone))
  for (buyer, _) in buyers[..3] { buyer.send(Server.entries.enter(id)) }
  for (_, buyer_id) in buyers[..2] {
    office.send(Server.entries.admit(id, buyer_id, Seen.of(:waiting)))
  }

  Lobby { id, office, buyers }
}

fn Lobby.client(self, who: Who) -> TestClient { @buyers[Int(who)].0 }

fn Lobby.begin_confirming(self) -> BrowserTab {
  tab = @office.open_tab("/auctions/{@id}")
  tab.click("Open round 1 at $10.00")
  tab
}

// It's empty until round 1 has opened.
fn Lobby.seated(self) -> List<Text> {
  :running(desk) = @office.send(Server.rooms.one(@id)).part else return []
  desk.bidders.map(it => it.name)
}

test "those who aren't admitted can't hold up the start by coming and going" {
  play(() => {
    lobby = Lobby()
    tab = lobby.begin_confirming()
    lobby.client(:cy).send(Server.entries.withdraw(lobby.id))
    lobby.client(:di).send(Server.entries.enter(lobby.id))
    wait(each(0s, 2s))  // The page may not have heard yet.
    tab.click("Start")
    expect lobby.seated() == ["ann", "bo"]
  })
}

type Change = enter | withdraw | admit | decline | switch_limit | switch_supply

// A change that makes no sense for this buyer does nothing. A switch is undone by the next.
fn Lobby.make(self, who: Who, change: Change) {
  (buyer, buyer_id) = copy @buyers[Int(who)]
  match (change, @admission(who)) {
    (:enter, _) => buyer.send(Server.entries.enter(@id))
    (:withdraw, _) => _ = buyer.post_call(Server.entries.withdraw(@id))
    (:admit, some(seen)) => @office.send(Server.entries.admit(@id, buyer_id, Seen.of(seen)))
    (:decline, some(seen)) => @office.send(Server.entries.decline(@id, buyer_id, Seen.of(seen)))
    (:switch_limit, some(:admitted(none))) => change_limit(@office, @id, buyer_id, none, 200)
    (:switch_limit, some(:admitted(limit))) => change_limit(@office, @id, buyer_id, limit, none)
    (:switch_supply, _) => {
      other = Terms { ..limestone, supply: if @terms() == limestone { 900 } else { 1_000 } }
      _ = @office.send(Server.auctions.update(@id, Edit.of(@terms(), other)))
    }
    else => {}
  }
}

fn Lobby.terms(self) -> Terms { @office.send(Server.rooms.one(@id)).terms }

fn Lobby.admission(self, who: Who) -> Admission? {
  :entering(admission) = @client(who).send(Server.rooms.one(@id)).part else panic("it has started")
  admission
}

// Each admitted buyer's name and limit, by what they're shown themselves.
fn Lobby.admitted(self) -> List<(Text, SomeTons?)> {
  var admitted = List<(Text, SomeTons?)>()
  for who in Who.all {
    if @admission(who) is some(:admitted(limit)) { admitted.push((who.name, limit)) }
  }

  admitted
}

test "the start is refused if the terms, the admitted buyers or their limits have changed" {
  play(() => {
    lobby = Lobby()
    tab = lobby.begin_confirming()
    (who, change) = each(
      (Who.bo, Change.withdraw),
      (Who.cy, Change.admit),
      (Who.ann, Change.switch_limit),
      (Who.ann, Change.switch_supply),
    )
    lobby.make(who, change)
    wait(each(0s, 2s))
    tab.click("Start")
    expect tab.screen().contains("The terms or the buyers have just changed.")
    expect lobby.seated().is_empty()
  })
}

type Changes = List<(Who, Change)> where it.size <= 4

fn check_start_after(changes: [(Who, Change)], delay: Duration) {
  play(() => {
    lobby = Lobby()
    tab = lobby.begin_confirming()
    confirmed = (lobby.terms(), lobby.admitted())
    for (who, change) in changes {
      lobby.make(who, change)
      wait(delay)
    }

    is_as_confirmed = (lobby.terms(), lobby.admitted()) == confirmed
    tab.click("Start")
    expect lobby.seated() == if is_as_confirmed { ["ann", "bo"] } else { [] }
  })
}

test "after any changes, round 1 opens just if it would be as confirmed" (changes: Changes) {
  set_time_limit(5m)
  check_start_after(changes, each(0s, 2s))
}

test "a change that has been undone doesn't hold up the start" {
  check_start_after([(:cy, :admit), (:cy, :withdraw)], each(0s, 2s))
}

test "a change that the auctioneer confirms doesn't hold up the start" {
  play(() => {
    lobby = Lobby()
    tab = lobby.office.open_tab("/auctions/{lobby.id}")
    lobby.make(:bo, :withdraw)
    lobby.make(:ann, :switch_supply)
    wait(2s)
    tab.click("Open round 1 at $10.00")
    expect tab.screen().contains("It's for 900 t, from $10.00 a ton.")
    expect tab.screen().contains("the 1 buyer, and leaves out 1 still waiting.")
    tab.click("Start")
    expect lobby.seated() == ["ann"]
  })
}
