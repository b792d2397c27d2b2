// A working is the sums that make up one line of a payslip. A line's amount is always its working's
// total, so the explanation that a trainee reads can't drift from the answer that she is marked on.
import ./money { Money, percent_of }
import ./week { Day, Hours, Rate }

pub table Multiple | percent: Int {
  half             | 50
  plain            | 100
  time_and_a_half  | 150
  double           | 200
}

pub type Sum =
  | time(hours: Hours, rate: Money, multiple: Multiple)
  | share(percent: Int, whole: Money)
  | plus(Money)
  | minus(Money)

// A shift's step has its `day`, since each method describes a shift in its own words.
pub data Step { label: Text, sum: Sum, day: Day? = none }

// Whether two methods' steps are about the same thing, and have the same figures.
pub fn Step.agrees_with(self, other: Step) -> Bool {
  is_same_row = if @day is none { @label == other.label } else { @day == other.day }
  is_same_row and @sum == other.sum
}

pub fn Sum.amount(self) -> Money {
  claim result.units == @cents()

  match self {
    // Hours are counted in hundredths, so 7.75 hours earn 775% of an hour's pay.
    :time(hours, rate, multiple) => percent_of(hours.units, percent_of(multiple.percent, rate))
    :share(percent, whole) => percent_of(percent, whole)
    :plus(amount) => amount
    :minus(amount) => -amount
  }
}

pub fn total(steps: [Step]) -> Money {
  claim result.units == total_cents(steps)

  steps.sum(step => step.sum.amount())
}

// These two are `total` and `amount` for proofs, which can't add up code that might overflow.
pub spec fn total_cents(steps: [Step]) -> Int { steps.sum(step => step.sum.cents()) }

pub spec fn Sum.cents(self) -> Int {
  opaque
  match self {
    :time(hours, rate, multiple) => rounded(hours.units * rounded(multiple.percent * rate.units))
    :share(percent, whole) => rounded(percent * whole.units)
    :plus(amount) => amount.units
    :minus(amount) => -amount.units
  }
}

spec fn rounded(hundredths: Int) -> Int { (hundredths + 50).floor_div(100) }

// Pay for whole quarter hours is never rounded, so no cent is lost by adding up in another order.
pub proof fn quarter_hours_are_paid_exactly(hours: Hours, rate: Rate, multiple: Multiple) {
  require hours.units % 25 == 0
  claim Sum.time(hours, rate, multiple).amount().units * 100 * 100
    == hours.units * rate.units * multiple.percent
}
