// Scrolling a buyer's screen never changes the tons that it sends.
import test_tabs { BrowserTab, css, open_blank_tab }
import server/scenarios { wait }
import ./helpers/readings { figures_of }
import ./helpers/sales { Sale, usual_sale }
import ./helpers/screens { answer_fields, standing_field, tons_field }
import ./helpers/users { sign_in_by_form }
import ./main { play }
import ./rounds

with scenarios, test_tabs

const slider = "Slide to choose tons"

// A browser may take touches without telling the page that it has a touch screen.
fn anns_phone(sale: Sale, reports_touch: Bool = true) -> BrowserTab {
  tab = open_blank_tab(browser: "phone")
  if reports_touch { tab.add_touch_screen() }
  tab.resize(390, 700)
  tab.visit("/auctions/{sale.id}")
  sign_in_by_form(tab, "ann", "a-password")
  tab
}

// Swipes up by 480 pixels from a point in the window, and drifts to the right on the way.
fn swipe_up(tab: BrowserTab, x: F64, y: F64, drift: F64) {
  page = css("body")
  top = tab.bounding_box(page).y
  tab.finger_down(page, x, y - top)
  tab.finger_move(page, x + drift, y - top - 480.0)
  tab.finger_up()
  wait(1s)
}

test "a swipe up to the Answer button leaves the tons as they were" {
  play(() => {
    sale = usual_sale(:in_round_two)
    tab = anns_phone(sale)
    wanted = each(800, 500)
    if wanted != 800 { tab.type(tons_field, "{wanted}") }

    // These begin where a slider would have its track and its handle, and in the margin beside it.
    swipe_up(tab, each(132.0, 345.0, 25.0), 562.0, each(0.0, 30.0))
    expect tab.bounding_box(css("body")).y < 0.0  // It scrolled, though how far is up to Chromium.
    tab.tap("Answer at $11.00")
    expect figures_of(sale.ann, sale.id).answer == wanted
  })
}

// The points are closer together than any control is tall, so this covers one that's added later.
test "no swipe or turn of the wheel, anywhere on the board, changes a field or saves anything" {
  set_time_limit(5m)
  play(() => {
    sale = usual_sale(:in_round_two)
    sale.ann.send(Server.rounds.answer(sale.id, 2, 450, 20))  // This centers the slider's handle.
    saved = figures_of(sale.ann, sale.id)
    tab = anns_phone(sale, reports_touch: each(true, false))
    (x, drift) = each((132.0, 0.0), (195.0, 30.0))
    board = tab.bounding_box(css(".controls"))
    var y = board.y
    while y < board.y + board.height {
      tab.scroll_by(css("nav"), 0.0, y + tab.bounding_box(css("body")).y - 560.0)
      swipe_up(tab, x, 560.0, drift)
      expect answer_fields(tab) == ("450", "20.00")
      y += 14.0
    }

    for control in [tons_field, slider, standing_field] {
      if tab.is_visible(control) {
        tab.focus(control)
        tab.scroll_by(control, 30.0, 100.0)
      }
    }

    tab.tap("Change answer")
    expect figures_of(sale.ann, sale.id) == saved
  })
}

test "a touch screen has no slider" {
  play(() => {
    tab = anns_phone(usual_sale(:in_round_two))
    expect tab.is_visible(tons_field) and not tab.is_visible(slider)
  })
}

test "the slider ignores a finger, and then still follows the keys and a mouse" {
  play(() => {
    tab = anns_phone(usual_sale(:in_round_two), reports_touch: false)
    tab.tap(slider)
    expect (tab.value(tons_field), tab.value(slider)) == ("800", "800")
    tab.press_in(slider, "left")
    expect tab.value(tons_field) == "799"
    tab.tap(slider)
    wait(1s)
    tab.click(slider)
    expect tab.value(tons_field) == "450"
  })
}
