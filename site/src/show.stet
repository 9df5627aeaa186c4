// How figures are written.
import locale
import ../../share/units { Dollars }

pub fn tons(count: Int) -> Text { "{count.with_commas()} t" }
pub fn money(amount: Dollars) -> Text { locale.money(amount, "USD") }
