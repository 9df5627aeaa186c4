// The rule at the heart of the auction.
import ./units { Tons }

// How many tons are certain to be a buyer's, when they ask for `asked` and all the buyers together
// ask for `total`. Those are the tons that would be left even if every rival got all that they ask.
pub fn secured_tons(supply: Tons, asked: Tons, total: Size) -> Tons {
  spec left_by_rivals = supply - (total - asked)
  claim if left_by_rivals <= 0 { result == 0 } else { result == min(asked, left_by_rivals) }

  excess = max(0, total - supply)
  max(0, asked - excess)
}

expect secured_tons(100, 60, 170) == 0  // The rivals want more than there is.
expect secured_tons(100, 60, 160) == 0  // They want exactly all of it.
expect secured_tons(100, 60, 159) == 1
expect secured_tons(100, 60, 135) == 25
expect secured_tons(100, 60, 70) == 60  // They leave 90, but the buyer only asked for 60.
