// Works backward from a wrong amount to the thinking that produced it.
import ./money { Money }
import ./payslip { Payslip }
import ./syllabus { Line, Mixup }
import ./week { Week }

// A number that is this close to the right one was rounded wrongly, and not reasoned wrongly.
const rounding_margin: Money = 0.02

pub type Reasoning = mixed_up(List<Mixup>) | typed_the_difference | rounded_wrongly | unknown

pub fn recognize(week: Week, printed: Payslip, line: Line, typed: Money) -> Reasoning {
  // A method is only called hers if it gives her number to the cent.
  claim if result is :mixed_up(method) { printed.rework(week, line, method) == typed }

  // If any one mix-up gives her wrong number, one is named.
  claim every mixup: Mixup {
    if printed.rework(week, line, [mixup]) == typed and typed.units != printed.due(week, line) {
      result is :mixed_up(method) and method.size == 1
    }
  }

  right = printed.rework(week, line, [])
  suspects = mixups_that_matter(week, printed, line)
  for mixup in suspects {
    method: List<Mixup> = [mixup]
    if printed.rework(week, line, method) == typed { return :mixed_up(method) }
  }

  if (typed - right).abs() <= rounding_margin { return :rounded_wrongly }
  if typed != 0 and typed == (right - printed.amount(line)).abs() { return :typed_the_difference }

  // Two mix-ups at once are a longer shot, so they are only named if no other two would do.
  fitting = pairs(suspects).filter(pair => printed.rework(week, line, pair) == typed)
  if fitting.size == 1 { :mixed_up(fitting[0]) } else { :unknown }
}

// Whether each mix-up that changes this line changes it to an amount of its own, which can't be
// taken for another mix-up, for a slip in rounding or for the size of the correction.
pub fn is_unambiguous(week: Week, printed: Payslip, line: Line) -> Bool {
  claim if result { tells_mixups_apart(week, printed, line) }

  right = printed.rework(week, line, [])
  var taken: List<Money> = [right]

  // The printed amount is never taken as an answer, so the correction's size may be the same as it.
  difference = (right - printed.amount(line)).abs()
  if difference != 0 and difference != printed.amount(line) { taken.push(difference) }

  suspects = mixups_that_matter(week, printed, line)
  for at, mixup in suspects {
    invariant every i in 0..at { taken.has(printed.rework(week, line, [suspects[i]])) }
    invariant every i in 0..at {
      every j in 0..i {
        printed.rework(week, line, [suspects[i]]) != printed.rework(week, line, [suspects[j]])
      }
    }

    amount = printed.rework(week, line, [mixup])
    if taken.any(other => (other - amount).abs() <= rounding_margin) { return false }
    taken.push(amount)
  }

  true
}

fn mixups_that_matter(week: Week, printed: Payslip, line: Line) -> List<Mixup> {
  claim every mixup: Mixup {
    result.has(mixup) == (printed.rework(week, line, [mixup]).units != printed.due(week, line))
  }

  right = printed.rework(week, line, [])
  Mixup.all.filter(mixup => printed.rework(week, line, [mixup]) != right)
}

// Mix-ups of the same skill are rival readings of one rule, so they aren't paired.
fn pairs(mixups: [Mixup]) -> List<List<Mixup>> {
  var found = List<List<Mixup>>()
  for at, first in mixups {
    for second in mixups[at + 1..] {
      if first.skill != second.skill { found.push([first, second]) }
    }
  }

  found
}

// No two mix-ups give the same wrong amount on this line.
pub spec fn tells_mixups_apart(week: Week, printed: Payslip, line: Line) -> Bool {
  opaque
  every first: Mixup {
    every second: Mixup {
      first == second
        or printed.rework(week, line, [first]).units == printed.due(week, line)
        or printed.rework(week, line, [first]) != printed.rework(week, line, [second])
    }
  }
}

// Where mix-ups can be told apart, the one that she made is the one that is named.
pub proof fn is_recognized_as_itself(week: Week, printed: Payslip, line: Line, made: Mixup) {
  spec typed = printed.rework(week, line, [made])

  require tells_mixups_apart(week, printed, line) and typed.units != printed.due(week, line)

  claim recognize(week, printed, line, typed) is :mixed_up(method) and method == [made]
}
