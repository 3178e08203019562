// The share of a budget that's held back for surprises.
import ./money { Money }

pub type Percent = Int where 0 <= it <= 50, "Enter a whole percentage from 0 to 50."

// Its amount, before any booked work has used it.
pub fn full_contingency(budget: Money, percent: Percent) -> Money {
  // It's that share of the budget, rounded up. The funding shares this with its claims.
  claim 100 * (result - 1) < budget * percent <= 100 * result

  (budget * percent).ceil_div(100)
}

test full_contingency {
  30_000, 0       => 0
  30_000, 23      => 6_900
  25_555, 10      => 2_556
  25_551, 10      => 2_556
  25_550, 10      => 2_555
  0, 50           => 0
  1, 1            => 1
  100_000_000, 50 => 50_000_000
}
