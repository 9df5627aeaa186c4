// The auctioneer's screen, read back against figures that were worked out by hand.
import test_tabs { css }
import server/scenarios { checkpoint, wait }
import ../share/terms { Terms }
import ./entries
import ./helpers/mailboxes { last_mail, mail_counts }
import ./helpers/readings { answers, desk_of, winnings }
import ./helpers/sales { limestone, ready_sale, started_sale, uneven_sale, usual_sale }
import ./helpers/screens { height, price_field, rows, screen_of, stats }
import ./helpers/users { joined }
import ./main { play }
import ./rounds

with scenarios, test_tabs

test "an auctioneer starts the auction, waits for the answers, and announces the next price" {
  play(() => {
    sale = ready_sale()
    joined("di").send(Server.entries.enter(sale.id))
    tab = screen_of(sale.office, sale)
    tab.type("Time to answer", "30 minutes")
    tab.click("Open round 1 at $10.00")
    expect tab.has_text(css("dialog"), "the 3 buyers, and leaves out 1 still waiting.")
    tab.click("Start")
    expect 29m < desk_of(sale).round.deadline - Clock.now() <= 30m

    sale.ann.send(Server.rounds.answer(sale.id, 1, 800))
    sale.bo.send(Server.rounds.answer(sale.id, 1, 600))
    wait(2s)
    expect tab.is_visible("2 of 3 answers are in.") and tab.is_disabled("Close round 1")
    expect tab.is_visible("Waiting for cy.")
    sale.cy.send(Server.rounds.answer(sale.id, 1, 0))
    wait(2s)
    tab.click("Close round 1")
    expect tab.is_visible("Buyers asked for 1,400 t, which is 400 t more than there is.")
    expect stats(tab) == ["600 t", "400 t", "$6,000.00", "$10.00"]

    expect tab.value(price_field) == "10.50"
    tab.type(price_field, "10")
    tab.click("Open round 2")
    expect tab.is_visible("The price has to rise above $10.00.")
    tab.type(price_field, "11.25")
    tab.click("Open round 2")
    expect tab.has_text(css("dialog"), "That's $1.25 more than in round 1.")
    tab.click("Announce")
    expect tab.texts(css(".price")) == ["$11.25 a ton"] and tab.is_visible("0 of 2 answers are in.")
  })
}

test "when time is up, the auctioneer gives more, or is warned who would be left out" {
  play(() => {
    sale = started_sale()
    sale.ann.send(Server.rounds.answer(sale.id, 1, 800))
    wait(10m)
    tab = screen_of(sale.office, sale)
    tab.click("+5 minutes")
    expect tab.is_disabled("Close round 1")
    sale.bo.send(Server.rounds.answer(sale.id, 1, 50))
    wait(5m + 2s)
    tab.click("Close round 1")
    expect tab.is_visible("Close without cy?")
    tab.click("Close anyway")
    expect tab.is_visible("Demand fitted at the opening price, which leaves 150 t unsold.")
  })
}

test "the result adds up every buyer's tons" {
  play(() => {
    sale = uneven_sale()
    sale.play_round(3, 560, 300, 0)
    tab = screen_of(sale.office, sale)
    expect stats(tab) == ["1,000 t", "0 t", "$11,440.00", "$11.44"]
    expect tab.has_text(css(".controls"), "Demand fell to 860 t, and the other 140 t went to")
    expect rows(tab, 4) == [
      "ann (ann@example.com) | 560 t | 600 t | $6,815.00",
      "bo (bo@example.com) | 300 t | 357 t | $4,152.00",
      "cy (cy@example.com) | 0 t | 43 t | $473.00",
    ]

    tab.click("Sales")
    expect rows(tab, 5) == [
      "ann (ann@example.com) | Round 1 | $10.00 | 100 t | $1,000.00",
      "ann (ann@example.com) | Round 2 | $11.00 | 250 t | $2,750.00",
      "ann (ann@example.com) | Remainder | $11.00 | 40 t | $440.00",
      "bo (bo@example.com) | Round 2 | $11.00 | 150 t | $1,650.00",
      "bo (bo@example.com) | Remainder | $11.00 | 57 t | $627.00",
      "cy (cy@example.com) | Remainder | $11.00 | 43 t | $473.00",
      "ann (ann@example.com) | Round 3 | $12.50 | 210 t | $2,625.00",
      "bo (bo@example.com) | Round 3 | $12.50 | 150 t | $1,875.00",
    ]
  })
}

test "the tables say who has answered, and show only the closed rounds' quantities" {
  play(() => {
    sale = started_sale()
    sale.play_round(1, 800, 600, 0)
    sale.open(2, 11)
    sale.ann.send(Server.rounds.answer(sale.id, 2, 777))
    tab = screen_of(sale.office, sale)
    expect rows(tab, 5) == [
      "ann (ann@example.com) | Answered | 800 t | 400 t | $4,000.00",
      "bo (bo@example.com) | No answer yet | 600 t | 200 t | $2,000.00",
      "cy (cy@example.com) | Stopped | 0 t | 0 t | $0.00",
    ]

    tab.click("Bids")
    expect rows(tab, 5) == [
      "ann (ann@example.com) | 1 | $10.00 | 800 t | 400 t",
      "bo (bo@example.com) | 1 | $10.00 | 600 t | 200 t",
      "cy (cy@example.com) | 1 | $10.00 | 0 t | 0 t",
    ]
  })
}

test "the chart draws each round's demand and secured tons against the supply" {
  play(() => {
    sale = started_sale()
    sale.play_round(1, 1_000, 600, 400)
    sale.open(2, 11)
    sale.play_round(2, 700, 500, 150)
    tab = screen_of(sale.office, sale)
    expect tab.texts(css("figure .amount")) == ["2,000 t", "1,350 t"]
    expect tab.texts(css("figure li strong")) == ["$10.00", "$11.00"]
    expect [".asked", ".secured", ".line"].map(part => height(tab, "figure li:last-child {part}"))
      == ["67.5%", "25%", "50%"]
  })
}

test "the suggested price repeats the latest rise" {
  play(() => {
    sale = uneven_sale()
    sale.play_round(3, 700, 500, 150)
    expect screen_of(sale.office, sale).value(price_field) == "14.00"
  })
}

test "when demand matches the supply exactly, it's all sold with no remainder" {
  play(() => {
    sale = usual_sale(:in_round_two)
    sale.play_round(2, 600, 400, 0)
    desk = screen_of(sale.office, sale)
    expect desk.is_visible("Finished in round 2")
    expect desk.is_visible("Demand matched the supply exactly, and it's all sold.")
    expect stats(desk) == ["1,000 t", "0 t", "$10,900.00", "$10.90"]
    expect winnings(sale) == ["100 at 10.00, 500 at 11.00", "400 at 11.00", ""]
    expect screen_of(sale.ann, sale).is_visible("You won 600 t for $6,500.00.")
    expect screen_of(sale.bo, sale).is_visible("You won 400 t for $4,400.00.")
    expect screen_of(sale.cy, sale).texts(css(".results .empty")) == ["None."]
  })
}

test "the first suggested rise is rounded up, and none passes the highest price" {
  play(() => {
    sale = started_sale(Terms { ..limestone, opening_price: 10.01 })
    sale.play_round(1, 800, 600, 300)
    tab = screen_of(sale.office, sale)
    expect tab.value(price_field) == "10.52"
    tab.type(price_field, "9000")
    tab.click("Open round 2")
    tab.click("Announce")
    sale.play_round(2, 800, 600, 300)
    wait(2s)
    expect tab.is_visible("Open round 3") and tab.value(price_field) == ""
  })
}

test "a round of a day is mailed as 24 hours, gets an hour more, and takes no blank answer" {
  play(() => {
    sale = ready_sale()
    (desk, since) = (screen_of(sale.office, sale), checkpoint())
    desk.type("Time to answer", "1 day")
    desk.click("Open round 1 at $10.00")
    desk.click("Start")
    expect mail_counts(since) == [1, 1, 1]
    expect last_mail("ann", since).contains("you have 24 hours to answer")

    deadline = desk_of(sale).round.deadline
    desk.click("+1 hour")
    expect desk_of(sale).round.deadline == deadline + 1h

    ann = screen_of(sale.ann, sale)
    ann.click("Answer at $10.00")
    expect ann.is_visible("This is required.") and answers(sale) == [none, none, none]
  })
}
