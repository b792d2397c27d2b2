// One complaint to settle.
import json { Json }
import random
import ./audit { Answer, Audit, Verdict, hinges_on }
import ./dealer { deal_week, is_clear }
import ./pacing { Plan, opening_plan, plan_next }
import ./payslip { Payslip }
import ./progress { Progress }
import ./rulebook { has_one_shift_a_day }
import ./staff { Employee }
import ./syllabus { Mixup, Skill }
import ./week { Week }

pub data Case { plan: Plan, employee: Employee, week: Week }

Case is Json

pub fn Case.opening(seed: Int, seen: [Week] = []) -> Case {
  claim result.is_as_planned()
  claim every earlier in seen { result.is_fresh_after(earlier) }

  var rng = random.new(seed)
  Case {
    plan: opening_plan,
    employee: :odile,
    week: deal_week(edit rng, :odile, opening_plan.hinge, [], seen),
  }
}

pub fn Case.next(
  self,
  seed: Int,
  progress: Progress,
  past: [Plan],
  owes_repair: Bool = false,
) -> Case {
  claim if progress.follow_ups.last() is some(mistake) { result.plan.hinge == mistake }
  claim if owes_repair { result.plan.is_faulty }
  claim result.is_as_planned()
  claim result.is_fresh_after(@week)

  var rng = random.new(seed)
  plan = plan_next(edit rng, progress, past, owes_repair: owes_repair)

  // Short steps round the staff list keep anyone from writing again soon.
  employee = Employee.all[(Int(@employee) + rng.between(1, 3)) % Employee.all.size]
  met = Skill.all.filter(skill => past.any(earlier => earlier.hinge.skill == skill))
  Case { plan, employee, week: deal_week(edit rng, employee, plan.hinge, met, [copy @week]) }
}

pub fn Case.audit(self) -> Audit {
  claim result.week == @week
  claim if not @plan.is_faulty { result.faulty_line is none }
  claim if @plan.is_faulty and @is_as_planned() { result.faulty_line == @plan.hinge.line }

  Audit(@week, if @plan.is_faulty { @plan.hinge } else { none })
}

// Returns the mix-ups that an answer shows she needs more practice with.
pub fn Case.mistakes_in(self, answer: Answer, verdict: Verdict) -> List<Mixup> {
  claim if verdict is :solved | :knock_on { result.is_empty() }
  claim every mixup: Mixup { result.has(mixup) == @is_mistake_in(answer, verdict, mixup) }

  match verdict {
    :solved | :knock_on => []
    :missed_fault => [@plan.hinge]
    :sound_line(reasoning) | :wrong_amount(reasoning) => match reasoning {
      :mixed_up(method) => method
      :unknown if answer is :correction(line, _) and line == @plan.hinge.line => [@plan.hinge]
      :unknown | :typed_the_difference | :rounded_wrongly => []
    }
  }
}

// The week hinges on the planned mix-up, and on every other wrong reading of the same rule, and
// no two mix-ups look alike in it. It is also of the kind that the proofs about the manual cover.
pub spec fn Case.is_as_planned(self) -> Bool {
  is_covered = has_one_shift_a_day(@week.shifts) and @week.receipts >= 0
  is_covered and is_clear(@week, @plan.hinge) and every mixup: Mixup {
    if mixup.skill == @plan.hinge.skill { hinges_on(@week, mixup) }
  }
}

// The right amount for this case's line isn't the one that she was shown for an `earlier` week.
pub spec fn Case.is_fresh_after(self, earlier: Week) -> Bool {
  Payslip(@week, none).amount(@plan.hinge.line) != Payslip(earlier, none).amount(@plan.hinge.line)
}

// A mix-up is held against her if it explains her amount. The case's own also is if she passes its
// fault, or types an unexplained amount on its line.
pub spec fn Case.is_mistake_in(self, answer: Answer, verdict: Verdict, mixup: Mixup) -> Bool {
  if verdict is :wrong_amount(:mixed_up(method)) | :sound_line(:mixed_up(method)) {
    return method.has(mixup)
  }

  is_unexplained = verdict is :wrong_amount(:unknown) | :sound_line(:unknown)
  is_on_its_line = answer is :correction(line, _) and line == mixup.line
  mixup == @plan.hinge and (verdict == :missed_fault or (is_unexplained and is_on_its_line))
}

// One of these is an unexplained amount on the faulty line, and the rest are knock-ons.
pub spec fn Case.is_only_a_slip(self, answers: [Answer]) -> Bool {
  answers.count(answer => @audit().judge(answer) == :wrong_amount(:unknown)) == 1
    and every answer in answers {
      @audit().judge(answer) is :wrong_amount(:unknown) | :knock_on
    }
}
