// A buyer's screen, read back against figures that were worked out by hand.
import calls { Edit }
import test_tabs { BrowserTab, css }
import server/scenarios { checkpoint, wait }
import ../share/terms { Terms }
import ../share/units { Price }
import ./entries { Limit }
import ./helpers/mailboxes { last_mail }
import ./helpers/readings { figures_of }
import ./helpers/sales {
  Sale, buyer_names, limestone, lineup, ready_sale, started_sale, uneven_sale,
}
import ./helpers/screens { height, rows, screen_of, standing_field, stats, tons_field }
import ./main { play }
import ./rounds

with scenarios, test_tabs

test "a buyer sees what they've secured, and answers within it" {
  play(() => {
    sale = uneven_sale()
    tab = screen_of(sale.ann, sale)
    expect tab.texts(css(".price")) == ["$12.50 a ton"] and tab.value(tons_field) == "700"
    expect stats(tab) == ["350 t", "350 t", "$3,750.00", "$10.71"]
    expect tab.is_visible("With no answer, you drop to 350 t.")

    tab.type(tons_field, "701")
    tab.click("Answer at $12.50")
    expect tab.is_visible("Demand can't rise, so ask for 700 t or less.")
    tab.type(tons_field, "349")
    tab.click("Answer at $12.50")
    expect tab.is_visible("You've secured 350 t, so you can't ask for less.")

    tab.type("Slide to choose tons", "600")
    expect tab.has_text(css(".outlook"), "your bill would be $6,875.00.")
    expect tab.has_text(css(".outlook"), "the other 100 t again.")
    expect tab.has_text(css(".outlook"), "you may be sold some or all of them at $11.00.")
    tab.click("Answer at $12.50")
    expect tab.has_text(css(".controls"), "You've asked for 600 t.")
    tab.type(tons_field, "650")
    tab.click("Change answer")
    expect figures_of(sale.ann, sale.id).answer == 650
  })
}

test "each buyer ends with the tons that they won at every price" {
  play(() => {
    sale = uneven_sale()
    (ann, cy) = (screen_of(sale.ann, sale), screen_of(sale.cy, sale))
    expect cy.has_text(css(".results"), "None yet.") and stats(cy) == ["0 t", "150 t", "$0.00", "–"]

    // Demand is 860, and the cuts of 140, 200 and 150 share the other 140 t at $11.
    sale.play_round(3, 560, 300, 0)
    wait(2s)
    expect rows(ann, 4) == [
      "Round 1 | $10.00 | 100 t | $1,000.00",
      "Round 2 | $11.00 | 250 t | $2,750.00",
      "Remainder | $11.00 | 40 t | $440.00",
      "Round 3 | $12.50 | 210 t | $2,625.00",
    ]
    expect ann.is_visible("You won 600 t for $6,815.00.")
    expect ann.has_text(css(".controls"), "That includes 40 t of the remainder")
    expect stats(ann) == ["600 t", "$6,815.00", "$11.36"]
    expect cy.is_visible("You won 43 t for $473.00.")
  })
}

test "the clock runs down, the form goes, and it comes back with more time" {
  play(() => {
    sale = started_sale()
    tab = screen_of(sale.ann, sale)
    wait(8m + 30s)
    expect tab.texts(css("[role=timer]"))[0] is "1:30 left" | "1:31 left"
    wait(2m)
    expect tab.is_visible("Time is up")
      and tab.has_text(css(".controls"), "You didn't answer in time.")
    expect not tab.is_visible(tons_field)
    sale.office.send(Server.rounds.extend(sale.id, 1, 5))
    wait(2s)
    expect tab.is_visible("Answer at $10.00")
  })
}

test "an answer from a screen that's a round behind is refused, and the buyer is told" {
  play(() => {
    sale = started_sale()
    tab = screen_of(sale.ann, sale)
    tab.set_network(:offline)
    sale.play_round(1, 800, 600, 500)
    sale.open(2, 11)
    tab.type(tons_field, "700")
    tab.click("Answer at $10.00")
    tab.set_network(:ok)
    wait(10s)
    expect tab.has_text(css("body"), "Round 1 has closed, so that quantity wasn't taken.")
    expect tab.is_visible("Answer at $11.00") and figures_of(sale.ann, sale.id).answer is none
  })
}

test "an answer that's lost or repeated on the way doesn't undo a later one" {
  play(() => {
    sale = started_sale()
    tab = screen_of(sale.ann, sale)
    tab.set_network(each(:lost_request(1), :lost_reply(1), :repeat(20s), :late_request(20s)))
    tab.type(tons_field, "700")
    tab.click("Answer at $10.00")
    wait(10s)
    tab.type(tons_field, "600")
    tab.click("Change answer")
    wait(30s)
    expect figures_of(sale.ann, sale.id).answer == 600
  })
}

test "a buyer's charts have their own bids, and the totals only if the terms say so" {
  play(() => {
    shows_total_demand = each(false, true)
    sale = uneven_sale(Terms { ..limestone, shows_total_demand })
    tab = screen_of(sale.bo, sale)
    expect tab.texts(css("[aria-label='Your bids'] .amount")) == ["600 t", "500 t"]
    expect tab.texts(css("[aria-label='Your bids'] strong")) == ["$10.00", "$11.00"]
    expect height(tab, "[aria-label='Your bids'] li:last-child .secured") == "25%"
    expect tab.texts(css("[aria-label='All buyers together'] .amount"))
      == if shows_total_demand { ["1,700 t", "1,350 t"] } else { [] }
  })
}

test "a standing price answers for a buyer up to that price, and no further" {
  play(() => {
    sale = started_sale()
    tab = screen_of(sale.ann, sale)
    tab.type(tons_field, "600")
    tab.type(standing_field, "10")
    tab.click("Answer at $10.00")
    expect tab.is_visible("Enter a price above $10.00, or leave this blank.")
    expect figures_of(sale.ann, sale.id).answer is none
    tab.type(standing_field, "11")
    tab.click("Answer at $10.00")
    close_with_rivals(sale, 1)
    expect tab.is_visible("You'll stay in for 600 t at any price up to $11.00.")

    sale.open(2, 11)
    wait(2s)
    expect tab.has_text(css(".controls"), "You've asked for 600 t.")
      and tab.value(standing_field) == ""
    close_with_rivals(sale, 2)
    sale.open(3, 11.01)
    expect figures_of(sale.ann, sale.id).answer is none
  })
}

test "a buyer takes back a standing price between rounds" {
  play(() => {
    sale = started_sale()
    sale.ann.send(Server.rounds.answer(sale.id, 1, 600, 20))
    close_with_rivals(sale, 1)
    screen_of(sale.ann, sale).click("Stop answering for me")
    sale.open(2, 11)
    expect figures_of(sale.ann, sale.id).answer is none
  })
}

fn close_with_rivals(sale: Sale, round: Int) {
  sale.bo.send(Server.rounds.answer(sale.id, round, 600))
  sale.cy.send(Server.rounds.answer(sale.id, round, 600))
  sale.close(round)
  wait(2s)
}

test "round 1 starts blank and within the buyer's limit, and its close says what they secured" {
  play(() => {
    sale = ready_sale()
    limit = Edit.of(Limit { tons: none }, Limit { tons: 900 })
    for (buyer_id, _) in lineup(sale.office, sale.id).admitted {
      _ = sale.office.send(Server.entries.set_limit(sale.id, buyer_id, limit))
    }

    sale.start()
    tab = screen_of(sale.ann, sale)
    expect tab.value(tons_field) == "" and tab.is_visible("Up to 900 t.")
    tab.type(tons_field, "1,000")
    tab.click("Answer at $10.00")
    expect tab.is_visible("That's over your limit, so ask for 900 t or less.")
    sale.play_round(1, 800, 600, 300)
    wait(2s)
    expect tab.is_visible("You secured 100 t at this price.")
  })
}

test "when time is up, a buyer is shown the answer that will count" {
  play(() => {
    sale = started_sale()
    sale.ann.send(Server.rounds.answer(sale.id, 1, 600, 20))
    wait(10m)
    tab = screen_of(sale.ann, sale)
    expect tab.is_visible("You asked for 600 t. The auctioneer has yet to close the round.")
    expect tab.is_visible("You'll stay in for 600 t at any price up to $20.00.")
  })
}

test "a silent buyer is warned, wherever they look, of each price that they may be sold more at" {
  play(() => {
    (round, who) = (each(1, 2, 3), each(0, 2))  // Ann secures tons as it goes, and Cy doesn't.
    sale = ready_sale()
    (name, buyer) = (buyer_names[who], sale.buyers()[who])
    var since = checkpoint()
    sale.start()
    for earlier in 1..round {
      sale.play_round(earlier, 800, 600, 300)
      wait(20s)
      since = checkpoint()
      sale.open(earlier + 1, if earlier == 1 { 11 } else { 12.50 })
    }

    secured = figures_of(buyer, sale.id).lots
    tab = screen_of(buyer, sale)
    while_open = tab.texts(css(".controls [role=status]")).join(" ")
    wait(20s)
    scenarios.move_clock(10m)
    wait(2s)
    once_late = tab.texts(css(".controls [role=status]")).join(" ")
    mail = last_mail(name, since)

    // Everyone is silent, so this round is the last.
    sale.close(round)
    unasked = figures_of(buyer, sale.id).lots.filter(lot => not secured.has(lot))
    expect unasked.is_empty() == (round == 1)
    for told in [while_open, once_late, mail] {
      expect told.contains("you may still be sold") == not unasked.is_empty()
      for lot in unasked {
        expect told.contains("some or all of the tons you give up, at ${lot.price}")
      }
    }
  })
}

test "a standing price that's set on another device shows in the open round" {
  play(() => {
    sale = started_sale()
    tab = screen_of(sale.ann, sale)
    sale.ann.send(Server.rounds.answer(sale.id, 1, 500, 50))
    wait(2s)
    expect tab.is_visible("You'll stay in for 500 t at any price up to $50.00.")
  })
}

test "at every stage, the screen gives the saved standing price, whatever it was opened with" {
  play(() => {
    (first, saved): (Price?, Price?) = (each(none, some(20)), each(none, some(50)))
    sale = started_sale()
    sale.ann.send(Server.rounds.answer(sale.id, 1, 600, first))
    tab = screen_of(sale.ann, sale)
    sale.ann.send(Server.rounds.answer(sale.id, 1, 500, saved))
    expect_standing_price(tab, saved)
    scenarios.move_clock(10m)
    expect_standing_price(tab, saved)
    sale.office.send(Server.rounds.extend(sale.id, 1, 5))
    close_with_rivals(sale, 1)
    expect_standing_price(tab, saved)
    sale.open(2, 11)
    expect_standing_price(tab, saved)
  })
}

fn expect_standing_price(tab: BrowserTab, saved: Price?) {
  wait(2s)
  promises = tab.texts(css(".controls p")).filter(text => text.starts_with("You'll stay in"))
  expect promises.first()
    == saved.map(price => "You'll stay in for 500 t at any price up to ${price}.")
}
