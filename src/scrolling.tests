// Scrolling a buyer's screen never changes the tons that it sends.
import test_tabs { BrowserTab, css, open_blank_tab }
import server/scenarios { wait }
import ./account { sign_in_by_form }
import ./main { play }
import ./rooms { figures_of }
import ./rounds { Sale, sale_in_round_two }

with scenarios, test_tabs

const tons_field = "Tons you'd take in all"

// A browser may take touches without telling the page that it has a touch screen.
fn anns_phone(sale: Sale, reports_touch: Bool = true) -> BrowserTab {
  tab = open_blank_tab(browser: "phone")
  if reports_touch { tab.add_touch_screen() }
  tab.resize(390, 700)
  tab.visit("/auctions/{sale.id}")
  sign_in_by_form(tab, "ann", "a-password")
  tab
}

// Swipes up by 480 pixels from a point in the window, and drifts to the right on the way.
fn swipe_up(tab: BrowserTab, x: F64, y: F64, drift: F64) {
  page = css("body")
  top = tab.bounding_box(page).y
  tab.finger_down(page, x, y - top)
  tab.finger_move(page, x + drift, y - top - 480.0)
  tab.finger_up()
  wait(1s)
}

test "a swipe up to the Answer button leaves the tons as they were" {
  play(() => {
    sale = sale_in_round_two()
    tab = anns_phone(sale)
    wanted = each(800, 500)
    if wanted != 800 { tab.type(tons_field, "{wanted}") }

    // With a mouse, these are the slider's track, its handle at 800 t, and the margin beside it.
    swipe_up(tab, each(132.0, 345.0, 25.0), 562.0, each(0.0, 30.0))
    expect tab.bounding_box(css("body")).y < -400.0
    tab.tap("Answer at $11.00")
    expect figures_of(sale.ann, sale.id).answer == wanted
  })
}
