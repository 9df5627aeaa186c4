// Opens an auction's screens, and finds what's on them.
import test_tabs { BrowserTab, css }
import server/scenarios { TestClient }
import ./sales { Sale }

pub const tons_field = "Tons you'd take in all"
pub const standing_field = "Stay in up to ($ a ton)"
pub const remainder_box = "I'd rather not have any of the remainder"
pub const price_field = "Next price ($ a ton)"

pub fn screen_of(client: TestClient, sale: Sale) -> BrowserTab {
  client.open_tab("/auctions/{sale.id}")
}

// The answer's tons and standing price, as its fields have them.
pub fn answer_fields(tab: BrowserTab) -> (Text, Text) {
  (tab.value(tons_field), tab.value(standing_field))
}

// The figures in the row of totals.
pub fn stats(tab: BrowserTab) -> List<Text> { tab.texts(css(".stats dd")) }

// The rows of the table that's showing.
pub fn rows(tab: BrowserTab, columns: Int) -> List<Text> {
  tab.texts(css("tbody td")).chunks(columns).map(row => row.join(" | "))
}

// How tall a part of a chart is drawn, as in "25%".
pub fn height(tab: BrowserTab, selector: Str) -> Text {
  style = tab.attribute(css(selector), "style") else ""
  style.replace("height:", "").replace(";", "").trim()
}

// ## The schedule's form

pub fn schedule_form_of(buyer: TestClient, sale: Sale) -> BrowserTab {
  buyer.open_tab("/auctions/{sale.id}/schedule")
}

pub fn type_step(tab: BrowserTab, number: Int, tons: Str, price: Str) {
  tab.type("Step {number}: tons", tons)
  tab.type("Step {number}: price", price)
}

// Each step's tons and price, as its fields have them.
pub fn step_fields(tab: BrowserTab) -> List<(Text, Text)> {
  List.filled_by(tab.count(css(".step-row:has(input)")), i => {
    (tab.value("Step {i + 1}: tons"), tab.value("Step {i + 1}: price"))
  })
}
