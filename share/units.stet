// Quantities and prices. A form shows the message that follows each `where`.

pub const max_tons = 10_000_000

// Each answer saves all of an auction's positions, so their number has to be bounded.
pub const max_buyers = 200

pub type Tons = Int where 0 <= it <= max_tons, "Enter whole tons, from 0 to 10,000,000."
pub type SomeTons = Int where 1 <= it <= max_tons, "Enter whole tons, from 1 to 10,000,000."

pub type Dollars = Decimal(2)

// What one ton costs.
pub type Price = Dollars where 0.01 <= it <= 10_000, "Enter a price from $0.01 to $10,000."
