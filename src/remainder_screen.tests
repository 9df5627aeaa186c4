// The tick box about the remainder, on a buyer's screen.
import test_tabs { css }
import server/scenarios { kill, start, wait }
import ./helpers/readings { bills, figures_of, shares, ticks }
import ./helpers/sales { ready_sale, started_sale, usual_sale }
import ./helpers/screens { remainder_box, screen_of, tons_field }
import ./main { play }

with scenarios, test_tabs

test "ticks from between rounds and after an answer outlast a restart, and both count" {
  play(() => {
    sale = started_sale()
    (bo, cy) = (screen_of(sale.bo, sale), screen_of(sale.cy, sale))
    sale.play_round(1, 800, 600, 300)
    wait(2s)
    expect not bo.is_checked(remainder_box)
    bo.click(remainder_box)
    sale.open(2, 11)
    sale.play_round(2, 700, 500, 200)
    sale.open(3, 12)
    sale.answer_all(3, 500, 400, 0)
    wait(2s)
    cy.click(remainder_box)
    kill()
    start([])
    for tab in [bo, cy] {
      tab.reload()
      expect tab.is_checked(remainder_box)
    }

    sale.close(3)
    wait(2s)
    expect shares(sale) == [100, 0, 0] and bills(sale) == [6_700, 4_700, 0]
    expect bo.is_visible("You won 400 t for $4,700.00.")
    expect bo.is_checked(remainder_box) and bo.is_disabled(remainder_box)
    ann = screen_of(sale.ann, sale)
    expect ann.is_visible("You won 600 t for $6,700.00.") and not ann.is_visible(remainder_box)
    expect not ann.has_text(css(".controls"), "You had ticked")
  })
}

test "only a buyer who is bidding has the box" {
  play(() => {
    sale = ready_sale()
    (ann, office) = (screen_of(sale.ann, sale), screen_of(sale.office, sale))
    expect not ann.is_visible(remainder_box)
    sale.start()
    wait(2s)
    expect ann.is_visible(remainder_box) and not office.is_visible(remainder_box)
    wait(10m)
    expect ann.is_visible("Time is up") and ann.is_enabled(remainder_box)
  })
}

test "the box is below the Answer button, and neither moves it nor sends or loses what's typed" {
  play(() => {
    sale = usual_sale(:in_round_three)
    tab = screen_of(sale.bo, sale)
    tab.resize(each(390, 1280), 1400)
    tab.type(tons_field, "450")
    button = tab.bounding_box("Answer at $12.00")
    expect tab.bounding_box(remainder_box).y > button.y + button.height
    tab.click(remainder_box)
    wait(2s)
    expect tab.bounding_box("Answer at $12.00") == button and tab.value(tons_field) == "450"
    expect ticks(sale) == [false, true, false] and figures_of(sale.bo, sale.id).answer is none
    expect tab.has_text(
      css(".controls"),
      "you may still be sold some or all of the tons you give up, at $11.00",
    )
  })
}

test "the box follows what's saved on another device" {
  play(() => {
    sale = started_sale()
    tab = screen_of(sale.bo, sale)
    tab.click(remainder_box)
    for is_ticked in [false, true, false] {
      sale.tick(sale.bo, is_ticked)
      wait(2s)
      expect tab.is_checked(remainder_box) == is_ticked
    }

    tab.reload()
    expect not tab.is_checked(remainder_box)
  })
}

test "a tick that's lost or repeated on the way doesn't undo clearing it" {
  play(() => {
    sale = started_sale()
    tab = screen_of(sale.bo, sale)
    tab.set_network(each(:lost_request(1), :lost_reply(1), :repeat(20s), :late_request(20s)))
    tab.click(remainder_box)
    expect tab.is_checked(remainder_box)
    tab.click(remainder_box)
    wait(1m)
    expect not tab.is_checked(remainder_box) and ticks(sale) == [false, false, false]
  })
}

test "a tick that arrives after the last close is refused, and the buyer is told" {
  play(() => {
    sale = usual_sale(:in_round_three)
    tab = screen_of(sale.bo, sale)
    tab.set_network(:offline)
    tab.click(remainder_box)
    sale.play_round(3, 500, 400, 0)
    tab.set_network(:ok)
    wait(20s)
    expect tab.has_text(css("body"), "The auction has finished.")
    expect not tab.is_visible(remainder_box) and shares(sale) == [40, 20, 40]
  })
}

test "a buyer who ticked it is warned that they may be sold some, and told why if they are" {
  play(() => {
    sale = usual_sale(:in_round_three)
    sale.tick(sale.ann)
    sale.tick(sale.cy)
    tab = screen_of(sale.cy, sale)
    expect tab.has_text(
      css(".remainder-box"),
      "more than their cuts, you may still be sold some or all of the tons you give up.",
    )
    expect tab.has_text(css(".terms"), "only what's left once the rest have their cuts back.")
    sale.play_round(3, 400, 450, 0)
    wait(2s)
    expect tab.has_text(css(".controls"), "That includes 40 t of the remainder")
    expect tab.has_text(css(".controls"), "was more than the cuts of the buyers who hadn't.")
  })
}
