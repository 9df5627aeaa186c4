import test_tabs { css }
import server/scenarios { anonymous }
import ./entries
import ./helpers/sales { limestone }
import ./helpers/users { joined, signed_in }
import ./listings
import ./main { play }

with scenarios

test "an auctioneer publishes an auction, and buyers see it" with test_tabs {
  play(() => {
    (office, buyer) = (signed_in("admin").open_tab("/"), joined("ann").open_tab("/"))
    expect buyer.has_text(css(".empty"), "Nothing is for sale yet.")
    office.click("New auction")
    office.type("Title", "Limestone")
    office.type("Tons for sale", "0")
    office.type("Opening price ($ a ton)", "12.5")
    office.click("Publish")
    expect office.is_visible("Enter whole tons, from 1 to 10,000,000.")
    office.type("Tons for sale", "40000")
    office.click("Publish")
    buyer.reload()
    expect buyer.texts(css(".supply")) == ["40,000 t from $12.50 a ton"]
    expect not buyer.is_visible("New auction")
  })
}

test "a buyer can't publish an auction, and a visitor can't list them" {
  play(() => {
    expect joined("ann").send(Server.auctions.add(limestone)) fails e and e.kind is :forbidden
    expect anonymous().send(Server.listings.all()) fails e and e.kind is :signed_out
  })
}

test "an auction can't be set to start in the past" {
  play(() => {
    terms = Terms { ..limestone, starts: Clock.now() - 1m }
    expect signed_in("admin").send(Server.auctions.add(terms)) fails e
      and e.message == "That time has already passed."
  })
}

test "an auctioneer edits the terms, and then deletes the auction" with test_tabs {
  play(() => {
    (office, ann) = (signed_in("admin"), joined("ann"))
    id = office.send(Server.auctions.add(limestone))
    ann.send(Server.entries.enter(id))
    tab = office.open_tab("/auctions/{id}")
    tab.click("Edit terms")
    tab.type("Tons for sale", "2500")
    tab.click("Save")
    expect tab.is_visible("2,500 t, opening at $10.00 a ton")
    tab.click("Delete auction")
    tab.click("Delete")
    expect tab.address() == "/" and tab.has_text(css(".empty"), "Nothing is for sale yet.")
    expect ann.open_tab("/auctions/{id}").is_visible("That auction doesn't exist, or was deleted.")
  })
}

test "terms that have changed aren't overwritten or deleted from an old screen" {
  play(() => {
    office = signed_in("admin")
    id = office.send(Server.auctions.add(limestone))
    _ = office.send(Server.auctions.update(id, Edit.of(limestone, Terms {
      ..limestone,
      supply: 5,
    })))

    stale = Edit.of(limestone, Terms { ..limestone, supply: 7 })
    expect office.send(Server.auctions.update(id, stale)) fails e and e.code == "changed_elsewhere"
    expect office.send(Server.auctions.delete(id, Seen.of(limestone))) fails e
      and e.code == "changed_elsewhere"
  })
}

test "a start time and the choice to show totals reach the buyer's terms" with test_tabs {
  play(() => {
    office = signed_in("admin")
    id = office.send(Server.auctions.add(limestone))
    tab = office.open_tab("/auctions/{id}/terms")
    tab.type("Starts", "2027-02-01T10:00")
    tab.click("Tell buyers the total demand after each round")
    tab.click("Save")
    expect tab.is_visible("That time has already passed.")
    tab.type("Starts", "2027-04-01T10:00")
    tab.click("Save")
    buyer = joined("ann").open_tab("/auctions/{id}")
    expect buyer.has_text(css(".terms"), "Bidding starts Apr 1, 2027, 10:00")
    expect buyer.has_text(css(".terms"), "Buyers are told the total demand")
  })
}
