// Her first unexplained amount on a case's faulty line may be a typo, so it is forgiven as a slip,
// however often she sends it. A different one shows that she doesn't know how to work the line out.
import ./audit { Answer, Attempt }

pub fn find_slip(attempts: [Attempt]) -> Answer? { attempts.first_where(could_be_a_slip)?.answer }

pub fn is_one_slip_too_many(attempt: Attempt, slip: Answer?) -> Bool {
  could_be_a_slip(attempt) and slip != attempt.answer
}

// She has had her one slip, and hasn't yet sent a different unexplained amount.
pub fn has_slipped_once(attempts: [Attempt]) -> Bool {
  slip = find_slip(attempts)
  slip is not none and not attempts.any(attempt => is_one_slip_too_many(attempt, slip))
}

fn could_be_a_slip(attempt: Attempt) -> Bool { attempt.verdict == :wrong_amount(:unknown) }

// These have one unexplained amount on the faulty line, however often, and the rest are knock-ons.
pub spec fn is_only_a_slip(attempts: [Attempt]) -> Bool {
  attempts.any(attempt => is_unexplained_amount(attempt))
    and not has_two_unexplained_amounts(attempts)
    and attempts.all(attempt => is_unexplained_amount(attempt) or attempt.verdict == :knock_on)
}

pub spec fn has_two_unexplained_amounts(attempts: [Attempt]) -> Bool {
  any first in attempts {
    any second in attempts {
      is_unexplained_amount(first)
        and is_unexplained_amount(second)
        and first.answer != second.answer
    }
  }
}

// She has picked the faulty line, and nothing explains her amount. The claims say so by this, and
// never by `could_be_a_slip`, so that they check that too.
spec fn is_unexplained_amount(attempt: Attempt) -> Bool {
  attempt.verdict == :wrong_amount(:unknown)
}
