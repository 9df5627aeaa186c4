// What an auction offers. Everyone who is signed in can read this.
import ../share/units { Price, SomeTons }

pub type Title = Text
  where not it.is_blank() and it.char_count() <= 100, "Enter a title of up to 100 characters."

pub type Description = Text where it.char_count() <= 2_000, "Keep this to 2,000 characters."

pub data Terms {
  title: Title,
  description: Description = "",
  supply: SomeTons,
  opening_price: Price,
  starts: Moment? = none,            // Round 1 can't open before this.
  shows_total_demand: Bool = false,  // Whether buyers learn each closed round's total.
}

// What a schedule is an offer on. Terms that differ only in their start time are the same offer.
// The store's rules and the claims spell this out for themselves, so that they'd catch a slip here.
pub fn Terms.without_start(self) -> Terms { Terms { ..self, starts: none } }
