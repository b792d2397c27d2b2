// Works backward from a wrong amount to the thinking that produced it.
import ./misstep { Misstep, all_missteps, makes, ways_to_make }
import ./money { Money }
import ./payslip { Payslip }
import ./syllabus { Line, Mixup }
import ./week { Week }

// A number that is this close to the right one was rounded wrongly, and not reasoned wrongly.
const rounding_margin: Money = 0.02

pub type Reasoning = mixed_up(List<Mixup>) | typed_the_difference | rounded_wrongly | unknown

pub fn recognize(week: Week, printed: Payslip, line: Line, typed: Money) -> Reasoning {
  // Mix-ups are only called hers if some way of making them gives her number to the cent.
  claim if result is :mixed_up(mixups) {
    if fitting_methods(week, printed, line, typed, mixups) returns methods {
      not methods.is_empty()
    }
  }

  // If any one mix-up gives her wrong number, one that does is named.
  claim every misstep: Misstep {
    if printed.rework(week, line, [misstep]) == typed and typed.units != printed.due(week, line) {
      result is :mixed_up(mixups) and any named: Misstep {
        mixups == [named.mixup] and printed.rework(week, line, [named]) == typed
      }
    }
  }

  right = printed.rework(week, line, [])
  suspects = missteps_that_matter(week, printed, line)
  for misstep in suspects {
    if printed.rework(week, line, [misstep]) == typed { return :mixed_up([misstep.mixup]) }
  }

  if is_close(typed, right) { return :rounded_wrongly }
  if typed != 0 and typed == (right - printed.amount(line)).abs() { return :typed_the_difference }

  // Two mix-ups at once are a longer shot, so they are only named if no other two would do.
  fitting = pairs(Mixup.all.filter(mixup => makes(suspects, mixup)))
    .filter(pair => not fitting_methods(week, printed, line, typed, pair).is_empty())
  if fitting.size == 1 { :mixed_up(fitting[0]) } else { :unknown }
}

// Returns each way of making these mix-ups that gives `amount`. There are several if, say, two
// shifts pay the same, and either could have been left out.
pub fn fitting_methods(
  week: Week,
  printed: Payslip,
  line: Line,
  amount: Money,
  mixups: [Mixup],
) -> List<List<Misstep>> {
  claim every method in result {
    is_way_to_make(method, mixups) and printed.rework(week, line, method) == amount
  }

  claim every misstep: Misstep {
    if mixups == [misstep.mixup] and printed.rework(week, line, [misstep]) == amount {
      result.has([misstep])
    }
  }

  methods_for(mixups).filter(method => printed.rework(week, line, method) == amount)
}

fn methods_for(mixups: [Mixup]) -> List<List<Misstep>> {
  claim every method in result { is_way_to_make(method, mixups) }
  claim every misstep: Misstep {
    if mixups == [misstep.mixup] { result.has([misstep]) }
  }

  if mixups.is_empty() { return [[]] }
  rests = methods_for(mixups[1..])
  ways_to_make(mixups[0]).flat_map(first => rests.map(rest => [first] + rest))
}

spec fn is_way_to_make(method: [Misstep], mixups: [Mixup]) -> Bool {
  method.size == mixups.size and every at in 0..method.size { method[at].mixup == mixups[at] }
}

// Whether each mix-up that changes this line changes it to an amount of its own, which can't be
// taken for another mix-up, for wrong rounding or for the size of the correction.
pub fn is_unambiguous(week: Week, printed: Payslip, line: Line) -> Bool {
  claim if result { tells_mixups_apart(week, printed, line) }

  right = printed.rework(week, line, [])
  var taken: List<Money> = [right]

  // The printed amount is never taken as an answer, so the correction's size may be the same as it.
  difference = (right - printed.amount(line)).abs()
  if difference != 0 and difference != printed.amount(line) { taken.push(difference) }

  suspects = missteps_that_matter(week, printed, line)
  amounts = suspects.map(misstep => printed.rework(week, line, [misstep]))
  for at, amount in amounts {
    invariant every i in 0..at {
      every j in 0..i {
        suspects[i].mixup == suspects[j].mixup or amounts[i] != amounts[j]
      }
    }

    if taken.any(other => is_close(other, amount)) { return false }
    for earlier in 0..at {
      if suspects[earlier].mixup != suspects[at].mixup and is_close(amounts[earlier], amount) {
        return false
      }
    }
  }

  true
}

fn is_close(amount: Money, other: Money) -> Bool { (amount - other).abs() <= rounding_margin }

fn missteps_that_matter(week: Week, printed: Payslip, line: Line) -> List<Misstep> {
  claim every misstep: Misstep {
    result.has(misstep) == (printed.rework(week, line, [misstep]).units != printed.due(week, line))
  }

  right = printed.rework(week, line, [])
  all_missteps().filter(misstep => printed.rework(week, line, [misstep]) != right)
}

// Mix-ups of the same skill are rival readings of one rule, so they aren't paired.
fn pairs(mixups: [Mixup]) -> List<List<Mixup>> {
  var found = List<List<Mixup>>()
  for at, first in mixups {
    for second in mixups[at + 1..] {
      if first.skill != second.skill { found.push([first, second]) }
    }
  }

  found
}

// No two mix-ups give the same wrong amount on this line.
pub spec fn tells_mixups_apart(week: Week, printed: Payslip, line: Line) -> Bool {
  opaque
  every first: Misstep {
    every second: Misstep {
      first.mixup == second.mixup
        or printed.rework(week, line, [first]).units == printed.due(week, line)
        or printed.rework(week, line, [first]) != printed.rework(week, line, [second])
    }
  }
}

// Where mix-ups can be told apart, the one that she made is the one that is named.
pub proof fn is_recognized_as_itself(week: Week, printed: Payslip, line: Line, made: Misstep) {
  spec typed = printed.rework(week, line, [made])

  require tells_mixups_apart(week, printed, line) and typed.units != printed.due(week, line)

  claim recognize(week, printed, line, typed) is :mixed_up(mixups) and mixups == [made.mixup]
}
