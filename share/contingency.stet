// The contingency is the share of a budget that's held back for surprises. The code calls its
// percentage `percent`, and its amount `set_aside`. Only fields that are saved or sent have kept
// older names: `contingency` is the percentage, and `from_contingency` is an amount.
import ./money { Money }

pub type Percent = Int where 0 <= it <= 50, "Enter a whole percentage from 0 to 50."

// What's set aside, before any booked work has used it.
pub fn full_set_aside(budget: Money, percent: Percent) -> Money {
  // It's that share of the budget, rounded up. The funding shares this with its claims.
  claim 100 * (result - 1) < budget * percent <= 100 * result

  (budget * percent).ceil_div(100)
}

test full_set_aside {
  30_000, 0       => 0
  30_000, 23      => 6_900
  25_555, 10      => 2_556
  25_551, 10      => 2_556
  25_550, 10      => 2_555
  0, 50           => 0
  1, 1            => 1
  100_000_000, 50 => 50_000_000
}
