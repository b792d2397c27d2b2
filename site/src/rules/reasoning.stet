// Works backward from a wrong amount to the thinking that produced it.
import ./money { Money }
import ./payslip { Payslip }
import ./syllabus { Line, Mixup }
import ./week { Week }

// A number that is this close to the right one was rounded wrongly, and not reasoned wrongly.
const rounding_margin: Money = 0.02

pub type Reasoning = mixed_up(List<Mixup>) | typed_the_difference | rounded_wrongly | unknown

pub fn recognize(week: Week, printed: Payslip, line: Line, typed: Money) -> Reasoning {
  // A method is only called hers if it gives her number to the cent.
  claim if result is :mixed_up(method) { printed.rework(week, line, method) == typed }

  right = printed.rework(week, line, [])
  suspects = mixups_that_matter(week, printed, line)
  for mixup in suspects {
    method: List<Mixup> = [mixup]
    if printed.rework(week, line, method) == typed { return :mixed_up(method) }
  }

  if (typed - right).abs() <= rounding_margin { return :rounded_wrongly }
  if typed != 0 and typed == (right - printed.amount(line)).abs() { return :typed_the_difference }

  // Two mix-ups at once are a longer shot, so they are only named if no other two would do.
  fitting = pairs(suspects).filter(pair => printed.rework(week, line, pair) == typed)
  if fitting.size == 1 { :mixed_up(fitting[0]) } else { :unknown }
}

// Whether each mix-up that changes this line changes it to an amount of its own, which can't be
// taken for another mix-up, for a slip in rounding or for the size of the correction.
pub fn is_unambiguous(week: Week, printed: Payslip, line: Line) -> Bool {
  right = printed.rework(week, line, [])
  var taken: List<Money> = [right]

  // The printed amount is never taken as an answer, so the correction's size may be the same as it.
  difference = (right - printed.amount(line)).abs()
  if difference != 0 and difference != printed.amount(line) { taken.push(difference) }

  for mixup in mixups_that_matter(week, printed, line) {
    amount = printed.rework(week, line, [mixup])
    if taken.any(other => (other - amount).abs() <= rounding_margin) { return false }
    taken.push(amount)
  }

  true
}

fn mixups_that_matter(week: Week, printed: Payslip, line: Line) -> List<Mixup> {
  right = printed.rework(week, line, [])
  Mixup.all.filter(mixup => printed.rework(week, line, [mixup]) != right)
}

// Mix-ups of the same skill are rival readings of one rule, so they aren't paired.
fn pairs(mixups: [Mixup]) -> List<List<Mixup>> {
  var found = List<List<Mixup>>()
  for at, first in mixups {
    for second in mixups[at + 1..] {
      if first.skill != second.skill { found.push([first, second]) }
    }
  }

  found
}
