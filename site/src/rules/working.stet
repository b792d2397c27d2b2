// A working is the sums that make up one line of a payslip. A line's amount is always its working's
// total, so the explanation that a trainee reads can't drift from the answer that she is marked on.
import ./money { Money, percent_of }
import ./week { Hours, Rate }

pub table Multiple | percent: Int {
  plain            | 100
  time_and_a_half  | 150
  double           | 200
}

pub type Sum =
  | time(hours: Hours, rate: Money, multiple: Multiple)
  | share(percent: Int, whole: Money)
  | plus(Money)
  | minus(Money)

pub data Step { label: Text, sum: Sum }

pub fn Sum.amount(self) -> Money {
  match self {
    // Hours are counted in hundredths, so 7.75 hours earn 775% of an hour's pay.
    :time(hours, rate, multiple) => percent_of(hours.units, percent_of(multiple.percent, rate))
    :share(percent, whole) => percent_of(percent, whole)
    :plus(amount) => amount
    :minus(amount) => -amount
  }
}

pub fn total(steps: [Step]) -> Money { steps.sum(step => step.sum.amount()) }

// Pay for whole quarter hours is never rounded, so no cent is lost by adding up in another order.
pub proof fn quarter_hours_are_paid_exactly(hours: Hours, rate: Rate, multiple: Multiple) {
  require hours.units % 25 == 0
  claim Sum.time(hours, rate, multiple).amount().units * 100 * 100
    == hours.units * rate.units * multiple.percent
}
