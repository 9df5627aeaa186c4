// What buyers and the auctioneer are told of the remainder before it's sold.
import test_tabs { BrowserTab, css }
import server/scenarios { checkpoint, wait }
import ./helpers/mailboxes { last_mail }
import ./helpers/sales { Sale, started_sale, usual_sale }
import ./helpers/sample_steps { cys_steps }
import ./helpers/screens { screen_of, tons_field }
import ./main { play }
import ./rounds

with scenarios, test_tabs

// Lets the time run out, and leaves the auctioneer at the question about those who are silent.
fn begin_closing(sale: Sale, round: Int) -> BrowserTab {
  scenarios.move_clock(10m)
  desk = screen_of(sale.office, sale)
  desk.click("Close round {round}")
  desk
}

test "a buyer who is sold all the tons that he gave up was warned of that" {
  play(() => {
    sale = usual_sale(:after_round_two)
    since = checkpoint()
    sale.open(3, 12)
    sale.tick(sale.bo)
    cy = screen_of(sale.cy, sale)
    wait(20s)
    warning = "you may still be sold some or all of the tons you give up, at $11.00."
    expect cy.has_text(css(".controls"), warning)
    expect last_mail("cy", since).contains(warning)

    sale.ann.send(Server.rounds.answer(sale.id, 3, 300))
    sale.bo.send(Server.rounds.answer(sale.id, 3, 100))
    desk = begin_closing(sale, 3)
    expect desk.is_visible("Close without cy?")
    expect desk.has_text(
      css("dialog"),
      "they may still be sold some or all of the tons they give up, at $11.00.",
    )
    desk.click("Close anyway")
    wait(2s)
    expect cy.is_visible("You won 200 t for $2,200.00.")
  })
}

test "the auctioneer's question warns of a remainder from round 2 on" {
  play(() => {
    round = each(1, 2)
    desk = begin_closing(if round == 1 { started_sale() } else { usual_sale(:in_round_two) }, round)
    expect desk.texts(css("dialog p"))
      .join(" ")
      .ends_with(
        if round == 1 { "and can't bid for more." } else { "the tons they give up, at $10.00." }
      )
  })
}

// This finds the warnings by what they speak of, so it covers one that's added to these screens.
test "every warning of the remainder says that it may be some or all of the tons given up" {
  play(() => {
    since = checkpoint()
    sale = usual_sale(:in_round_two)
    wait(20s)
    var places = List<List<Text>>()
    places.push([last_mail("cy", since)])
    passages = css("p, li, small")
    tab = screen_of(sale.cy, sale)
    tab.type(tons_field, "100")
    places.push(tab.texts(passages))
    places.push(begin_closing(sale, 2).texts(css("dialog p")))
    sale.save(sale.cy, cys_steps)
    paths: List<Text> = ["/auctions/{sale.id}", "/auctions/{sale.id}/schedule", "/guide"]
    for path in paths {
      tab.visit(path)
      places.push(tab.texts(passages))
    }

    signs = ["be sold", "remainder goes", "remainder is more"]
    warnings = places.map(texts => texts.filter(text => signs.any(sign => text.contains(sign))))
    expect warnings.flat_map(found => found.filter(it => not it.contains("some or all of"))) == []
    expect warnings.all(found => not found.is_empty())
  })
}

test "the warnings don't push the Answer button down" {
  play(() => {
    sale = usual_sale(:in_round_two)
    tab = screen_of(sale.ann, sale)

    // The lowest that its top may be at each width, as she keeps her tons and as she cuts back.
    for (width, keeping, cutting) in [
      (320, 786.0, 846.0),
      (390, 748.0, 788.0),
      (430, 728.0, 788.0),
      (600, 708.0, 748.0),
      (1280, 771.0, 811.0),
    ] {
      tab.resize(width, 1600)
      for (tons, lowest) in [("800", keeping), ("500", cutting)] {
        tab.type(tons_field, tons)
        expect tab.bounding_box("Answer at $11.00").y.round() <= lowest
      }
    }
  })
}
