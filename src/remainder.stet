// Shares out the tons that are left when demand falls past the supply.
import ../share/units { max_buyers, Tons }

// Gives each buyer a share of `remainder` that's in proportion to their cut. The part of a ton that
// one share can't have is carried to the next, so that none is lost to rounding.
pub fn share_out(remainder: Tons, cuts: [Tons]) -> List<Tons> {
  proved require cuts.size <= max_buyers and remainder < cuts.sum()
  claim never panics
  claim result.size == cuts.size and result.sum() == remainder
  claim every i in 0..cuts.size { result[i] <= cuts[i] }
  claim every i in 0..cuts.size { is_in_proportion(result[i], remainder, cuts[i], cuts.sum()) }

  all_cuts = cuts.sum()
  var shares = List<Tons>(), carried = 0
  for at, cut in cuts {
    invariant 0 <= carried < all_cuts
    invariant shares.sum() * all_cuts + carried == remainder * cuts[..at].sum()

    due = remainder * cut + carried
    shares.push(due / all_cuts)
    carried = due % all_cuts
  }

  shares
}

// Whether `share` is less than a ton away from `remainder * cut / all_cuts`.
pub spec fn is_in_proportion(share: Int, remainder: Int, cut: Int, all_cuts: Int) -> Bool {
  -all_cuts < share * all_cuts - remainder * cut < all_cuts
}

expect share_out(30, [40, 0, 20]) == [20, 0, 10]
expect share_out(10, [5, 5, 5]) == [3, 3, 4]
expect share_out(1, [1, 1, 0]) == [0, 1, 0]
expect share_out(0, [7]) == [0]
expect share_out(9_999_999, [10_000_000, 10_000_000]) == [4_999_999, 5_000_000]
