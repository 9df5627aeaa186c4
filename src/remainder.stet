// Shares out the tons that are left when demand falls past the supply.
import ../share/units { max_buyers, Tons }

// The tons that a buyer gave up in the last round.
pub data Cut { tons: Tons, avoids_remainder: Bool = false }

// Those who would rather not have any get only what the others' cuts can't cover. It all has to be
// sold, and more than a buyer's cut would be tons that they never asked for.
pub fn share_by_preference(remainder: Tons, cuts: [Cut]) -> List<Tons> {
  spec all_cuts = cuts.sum(cut => cut.tons)
  spec willing_cuts = cuts.sum(cut => if cut.avoids_remainder { 0 } else { cut.tons })
  proved require cuts.size <= max_buyers and remainder < all_cuts
  claim never panics
  claim result.size == cuts.size and result.sum() == remainder
  claim every i, cut in cuts { result[i] <= cut.tons }
  claim every i, cut in cuts {
    is_fair_share(result[i], remainder, cut.tons, cut.avoids_remainder, willing_cuts, all_cuts)
  }

  willing: List<Tons> = cuts.map(cut => if cut.avoids_remainder { 0 } else { cut.tons })
  if remainder < willing.sum() { return share_out(remainder, willing) }

  unwilling: List<Tons> = cuts.map(cut => if cut.avoids_remainder { cut.tons } else { 0 })
  rest = share_out(remainder - willing.sum(), unwilling)
  List.filled_by(cuts.size, i => if cuts[i].avoids_remainder { rest[i] } else { cuts[i].tons })
}

// Gives each buyer a share of `remainder` that's in proportion to their cut. The part of a ton that
// one share can't have is carried to the next, so that none is lost to rounding.
fn share_out(remainder: Tons, cuts: [Tons]) -> List<Tons> {
  proved require cuts.size <= max_buyers and remainder < cuts.sum()
  claim never panics
  claim result.size == cuts.size and result.sum() == remainder
  claim every i in 0..cuts.size { result[i] <= cuts[i] }
  claim every i in 0..cuts.size { is_in_proportion(result[i], remainder, cuts[i], cuts.sum()) }

  all_cuts = cuts.sum()
  var shares = List<Tons>(), carried = 0
  for at, cut in cuts {
    invariant 0 <= carried < all_cuts
    invariant shares.sum() * all_cuts + carried == remainder * cuts[..at].sum()

    due = remainder * cut + carried
    shares.push(due / all_cuts)
    carried = due % all_cuts
  }

  shares
}

// `willing_cuts` is the part of `all_cuts` from the buyers who don't avoid the remainder.
pub spec fn is_fair_share(
  share: Int,
  remainder: Int,
  cut: Int,
  avoids_remainder: Bool,
  willing_cuts: Int,
  all_cuts: Int,
) -> Bool {
  opaque

  if remainder < willing_cuts {
    if avoids_remainder {
      share == 0
    } else {
      is_in_proportion(share, remainder, cut, willing_cuts)
    }
  } else if avoids_remainder {
    is_in_proportion(share, remainder - willing_cuts, cut, all_cuts - willing_cuts)
  } else {
    share == cut
  }
}

// Whether `share` is less than a ton away from `remainder * cut / all_cuts`.
spec fn is_in_proportion(share: Int, remainder: Int, cut: Int, all_cuts: Int) -> Bool {
  -all_cuts < share * all_cuts - remainder * cut < all_cuts
}

expect share_out(30, [40, 0, 20]) == [20, 0, 10]
expect share_out(10, [5, 5, 5]) == [3, 3, 4]
expect share_out(1, [1, 1, 0]) == [0, 1, 0]
expect share_out(0, [7]) == [0]
expect share_out(9_999_999, [10_000_000, 10_000_000]) == [4_999_999, 5_000_000]

test "those who'd rather not have any share just what the others' cuts can't cover" {
  cuts = [(5, true), (4, false), (5, true), (4, false), (0, false)].map(
    ((tons, avoids_remainder)) => Cut { tons, avoids_remainder }
  )
  expect share_by_preference(0, cuts) == [0, 0, 0, 0, 0]
  expect share_by_preference(7, cuts) == [0, 3, 0, 4, 0]
  expect share_by_preference(8, cuts) == [0, 4, 0, 4, 0]
  expect share_by_preference(9, cuts) == [0, 4, 1, 4, 0]
  expect share_by_preference(17, cuts) == [4, 4, 5, 4, 0]
}
