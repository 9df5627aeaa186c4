import test_tabs { css }
import server/scenarios { wait }
import ./auctions
import ./entries
import ./helpers/sales { limestone, ready_sale }
import ./helpers/users { joined, signed_in }
import ./main { play }

test "the list follows an auction, and says where each person stands" with scenarios, test_tabs {
  play(() => {
    (sale, di) = (ready_sale(), joined("di"))
    di.send(Server.entries.enter(sale.id))
    tabs = [sale.office.open_tab("/"), sale.ann.open_tab("/"), di.open_tab("/")]
    expect notes(tabs) == ["3 admitted, 1 waiting", "You're in", "Waiting to be admitted"]
    expect tabs[1].texts(css("main h2")) == ["Open for entry"]

    sale.start()
    expect notes(tabs) == ["0 t sold", "Round 1 needs your answer", "You aren't in this one"]
    expect tabs[1].texts(css("main h2")) == ["Under way"]

    sale.play_round(1, 800, 600, 300)
    expect notes(tabs)[..2] == ["100 t sold", "You've secured 100 t"]
    sale.open(2, 11)
    sale.play_round(2, 500, 300, 200)
    expect notes(tabs)[..2] == ["1,000 t sold", "You won 500 t"]
    expect tabs[1].texts(css("main h2")) == ["Finished"]
  })
}

fn notes(tabs: [test_tabs.BrowserTab]) -> List<Text> {
  wait(2s)
  tabs.flat_map(tab => tab.texts(css(".listing .badge")))
}

test "an auction with no applicants can't start, and the list marks a buyer who is declined"
    with scenarios, test_tabs {
  play(() => {
    (office, ann, cy) = (signed_in("admin"), joined("ann"), joined("cy"))
    id = office.send(Server.auctions.add(limestone))
    desk = office.open_tab("/auctions/{id}")
    expect desk.has_text(css(".empty"), "Nobody has asked to take part yet.")
    expect desk.is_disabled("Open round 1 at $10.00")
    tabs = [ann.open_tab("/"), cy.open_tab("/")]
    expect notes(tabs) == ["Ask to take part", "Ask to take part"]

    cy.send(Server.entries.enter(id))
    wait(2s)
    desk.click("Decline cy")
    expect notes(tabs) == ["Ask to take part", "Not admitted"]
  })
}
