import test_tabs { css }
import server/scenarios { TestClient, kill, start, wait }
import ./auctions
import ./helpers/sales { change_limit, limestone, lineup }
import ./helpers/users { invited, signed_in }
import ./main { play }
import ./people
import ./rooms { Part }
import ./rounds

with scenarios

fn part_of(client: TestClient, id: Str) -> Part { client.send(Server.rooms.one(id)).part }

test "a buyer enters, is admitted with a limit, and withdraws" {
  play(() => {
    (office, (ann, ann_id)) = (signed_in("admin"), invited("ann"))
    id = office.send(Server.auctions.add(limestone))
    ann.send(Server.entries.enter(id))
    expect part_of(ann, id) == :entering(some(:waiting))
    set_limit =
      Server.entries.set_limit(id, ann_id, Edit.of(Limit { tons: none }, Limit { tons: 400 }))
    expect office.send(set_limit) fails e and e.message == "That buyer isn't admitted."
    office.send(Server.entries.admit(id, ann_id, Seen.of(:waiting)))
    _ = office.send(set_limit)

    // Screens that are out of date undo nothing.
    office.send(Server.entries.admit(id, ann_id, Seen.of(:waiting)))
    ann.send(Server.entries.enter(id))
    expect part_of(ann, id) == :entering(some(:admitted(400)))
    ann.send(Server.entries.withdraw(id))
    expect part_of(ann, id) == :entering(none) and part_of(office, id) == :admitting([])
    expect office.send(Server.entries.admit(id, ann_id, Seen.of(:waiting))) fails e
      and e.message == "That buyer has withdrawn."
  })
}

test "a buyer can't admit themselves, or clear a refusal" {
  play(() => {
    (office, (ann, ann_id)) = (signed_in("admin"), invited("ann"))
    id = office.send(Server.auctions.add(limestone))
    ann.send(Server.entries.enter(id))
    expect ann.send(Server.entries.admit(id, ann_id, Seen.of(:waiting))) fails e
      and e.kind is :forbidden
    office.send(Server.entries.decline(id, ann_id, Seen.of(:waiting)))
    expect ann.send(Server.entries.withdraw(id)) fails e and e.message.contains("declined")
    ann.send(Server.entries.enter(id))
    expect part_of(ann, id) == :entering(some(:declined))
  })
}

test "an auctioneer can't enter, and a buyer who becomes one can't run what they entered" {
  play(() => {
    (office, (ann, ann_id)) = (signed_in("admin"), invited("ann"))
    id = office.send(Server.auctions.add(limestone))
    expect office.send(Server.entries.enter(id)) fails e and e.message == "Auctioneers can't bid."
    ann.send(Server.entries.enter(id))
    office.send(Server.people.set_role(ann_id, :auctioneer))
    expect ann.send(Server.entries.admit(id, ann_id, Seen.of(:waiting))) fails e
      and e.message == "You entered this auction as a buyer, so you can't run it."
    expect part_of(ann, id) == :entering(some(:waiting))
  })
}

test "each side's screen follows the other's decisions" with test_tabs {
  play(() => {
    (office, (ann, _)) = (signed_in("admin"), invited("ann"))
    id = office.send(Server.auctions.add(limestone))
    (desk, buyer) = (office.open_tab("/auctions/{id}"), ann.open_tab("/"))
    buyer.click("Limestone")
    buyer.click("Ask to take part")
    expect buyer.is_visible("Waiting for the auctioneer")
    wait(2s)
    expect desk.texts(css(".applicants small")) == ["ann@example.com"]
    desk.click("Admit ann")
    desk.click("Limit ann")
    desk.type("Most tons they may ask for", "400")
    desk.click("Save limit")
    expect desk.is_visible("Admitted, up to 400 t")
    wait(2s)
    expect buyer.has_text(css(".notice"), "You may ask for up to 400 t.")
    desk.click("Decline ann")
    wait(2s)
    expect buyer.is_visible("You haven't been admitted") and not buyer.is_visible("Withdraw")
  })
}

test "a screen that's out of date can't admit a buyer who has since been declined" with test_tabs {
  play(() => {
    (office, (ann, _)) = (signed_in("admin"), invited("ann"))
    id = office.send(Server.auctions.add(limestone))
    ann.send(Server.entries.enter(id))
    (clerk, _) = invited("clerk", :auctioneer)
    (behind, current) = (clerk.open_tab("/auctions/{id}"), office.open_tab("/auctions/{id}"))
    behind.set_network(:offline)
    current.click("Decline ann")
    behind.click("Admit ann")
    behind.set_network(:ok)
    wait(10s)
    expect part_of(ann, id) == :entering(some(:declined))
  })
}

test "no press on an old screen changes a decision that it didn't show" with test_tabs {
  play(() => {
    (office, (ann, _), (clerk, _)) =
      (signed_in("admin"), invited("ann"), invited("clerk", :auctioneer))
    id = office.send(Server.auctions.add(limestone))
    ann.send(Server.entries.enter(id))
    current = office.open_tab("/auctions/{id}")
    if each(none, some("Admit ann"), some("Decline ann")) is some(button) { current.click(button) }
    (shown, behind) = (part_of(ann, id), clerk.open_tab("/auctions/{id}"))
    behind.set_network(:offline)

    for button in each(["Admit ann", "Decline ann"], ["Decline ann", "Admit ann"])[..each(1, 2)] {
      if current.is_visible(button) { current.click(button) }
    }

    (decided, late_button) = (part_of(ann, id), each("Admit ann", "Decline ann"))
    if not behind.is_visible(late_button) { return }
    behind.click(late_button)
    behind.set_network(:ok)
    wait(10s)
    expect (part_of(ann, id) == decided) == (decided != shown)
  })
}

// ## Limits

// Publishes an auction and admits the buyer to it. Returns its id.
fn auction_with(office: TestClient, buyer: TestClient, buyer_id: Str) -> Text {
  id = office.send(Server.auctions.add(limestone))
  buyer.send(Server.entries.enter(id))
  office.send(Server.entries.admit(id, buyer_id, Seen.of(:waiting)))
  id
}

test "a buyer who withdraws and asks again still has their limit" with test_tabs {
  play(() => {
    (office, (ann, ann_id)) = (signed_in("admin"), invited("ann"))
    id = auction_with(office, ann, ann_id)
    change_limit(office, id, ann_id, none, 200)
    ann.send(Server.entries.withdraw(id))
    expect part_of(office, id) == :admitting([]) and part_of(ann, id) == :entering(none)
    kill()
    start([])

    ann.send(Server.entries.enter(id))
    desk = office.open_tab("/auctions/{id}")
    expect desk.texts(css(".applicants .badge")) == ["Waiting, up to 200 t"]
    desk.click("Admit ann")
    expect desk.texts(css(".applicants .badge")) == ["Admitted, up to 200 t"]
    office.send(Server.rounds.start(id, Seen.of(lineup(office, id)), 10))
    expect ann.send(Server.rounds.answer(id, 1, 201)) fails e
      and e.message == "That's over your limit, so ask for 200 t or less."
    ann.send(Server.rounds.answer(id, 1, 200))
    expect part_of(ann, auction_with(office, ann, ann_id)) == :entering(some(:admitted(none)))
  })
}

test "a limit outlasts being declined, and one that was cleared doesn't come back" with test_tabs {
  play(() => {
    (office, (bo, bo_id)) = (signed_in("admin"), invited("bo"))
    id = auction_with(office, bo, bo_id)
    change_limit(office, id, bo_id, none, 300)
    desk = office.open_tab("/auctions/{id}")
    desk.click("Decline bo")
    expect desk.texts(css(".applicants .badge")) == ["Declined, up to 300 t"]
    desk.click("Admit bo")
    expect part_of(bo, id) == :entering(some(:admitted(300)))

    change_limit(office, id, bo_id, 300, none)
    bo.send(Server.entries.withdraw(id))
    bo.send(Server.entries.enter(id))
    desk.reload()
    expect desk.texts(css(".applicants .badge")) == ["Waiting"]
    desk.click("Admit bo")
    office.send(Server.rounds.start(id, Seen.of(lineup(office, id)), 10))
    bo.send(Server.rounds.answer(id, 1, 1_000))
  })
}

test "a buyer who withdrew with a limit counts as not having entered" {
  play(() => {
    (office, (ann, ann_id)) = (signed_in("admin"), invited("ann"))
    id = auction_with(office, ann, ann_id)
    change_limit(office, id, ann_id, none, 200)
    ann.send(Server.entries.withdraw(id))
    office.send(Server.people.set_role(ann_id, :auctioneer))
    expect part_of(ann, id) == :admitting([]) and ann.send(Server.people.list()).size == 2
    ann.send(Server.auctions.delete(id, Seen.of(limestone)))
  })
}

type EntryStep = enter | withdraw | decline | admit | set_limit(SomeTons?)

// Each step is about one of two buyers, in one of two auctions.
type OneOfTwo = Int where 0 <= it <= 1
type EntrySteps = List<(OneOfTwo, OneOfTwo, EntryStep)> where it.size <= 12

// Gets the buyer admitted from wherever they stand, and returns the limit that they then have.
fn readmit(office: TestClient, id: Str, buyer: TestClient, buyer_id: Str) -> SomeTons? {
  buyer.send(Server.entries.enter(id))
  :entering(some(admission)) = part_of(buyer, id) else panic("they have asked")
  office.send(Server.entries.admit(id, buyer_id, Seen.of(admission)))
  :entering(some(:admitted(limit))) = part_of(buyer, id) else panic("they were admitted")
  limit
}

test "after any comings and goings, each buyer has the limit that was last set" (
  steps: EntrySteps,
) {
  play(() => {
    (office, buyers) = (signed_in("admin"), [invited("ann"), invited("bo")])
    ids = List.filled_by(2, _ => office.send(Server.auctions.add(limestone)))
    var last_set = Map<(Int, Int), SomeTons?>()
    limited: EntrySteps = [(0, 0, :set_limit(200)), (1, 1, :set_limit(300))]
    all_admitted: EntrySteps = [(0, 0, :admit), (0, 1, :admit), (1, 0, :admit), (1, 1, :admit)]
    for (which, who, step) in limited + steps + all_admitted {
      (id, (buyer, buyer_id)) = (copy ids[which], copy buyers[who])
      match step {
        :enter => buyer.send(Server.entries.enter(id))
        :withdraw => _ = buyer.post_call(Server.entries.withdraw(id))
        :decline => if part_of(buyer, id) is :entering(some(admission)) {
          office.send(Server.entries.decline(id, buyer_id, Seen.of(admission)))
        }
        :admit => {
          expect readmit(office, id, buyer, buyer_id) == last_set.get_or_insert((which, who), none)
        }
        :set_limit(tons) => {
          change_limit(office, id, buyer_id, readmit(office, id, buyer, buyer_id), tons)
          last_set[(which, who)] = tons
        }
      }
    }
  })
}
