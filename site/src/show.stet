// How figures are written.
import locale
import ../../share/lots { Lot }
import ../../share/units { Dollars }

pub fn tons(count: Int) -> Text { "{count.with_commas()} t" }
pub fn money(amount: Dollars) -> Text { locale.money(amount, "USD") }

pub fn money_or_dash(amount: Dollars?) -> Text { amount.map(known => money(known)) else "–" }

pub fn how_won(lot: Lot) -> Text {
  if lot.is_remainder { "Remainder" } else { "Round {lot.round}" }
}
