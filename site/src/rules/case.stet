// One complaint to settle.
import json { Json }
import random
import ./audit { Answer, Attempt, Audit, Verdict, hinges_on }
import ./dealer { can_show, deal_week, is_clear, pick_misstep }
import ./misstep { Detail, Misstep, takes_detail }
import ./pacing { Plan, opening_plan, plan_next }
import ./payslip { Payslip }
import ./progress { Progress }
import ./rulebook { is_in_day_order }
import ./slip { find_slip, has_two_unexplained_amounts, is_one_slip_too_many, is_only_a_slip }
import ./staff { Employee }
import ./syllabus { Mixup, Skill }
import ./week { Week }

pub data Case { plan: Plan, employee: Employee, week: Week, detail: Detail? = none }
  where takes_detail(plan.hinge, detail)

Case is Json

pub fn Case.opening(seed: Int, seen: [Week] = []) -> Case {
  claim result.is_as_planned()
  claim every earlier in seen { result.is_fresh_after(earlier) }

  var rng = random.new(seed)
  deal_case(edit rng, opening_plan, :odile, Misstep(opening_plan.hinge), [], seen)
}

pub fn Case.next(
  self,
  seed: Int,
  progress: Progress,
  past: [Plan],
  owes_repair: Bool = false,
) -> Case {
  claim if progress.follow_ups.last() is some(mistake) { result.plan.hinge == mistake }
  claim if owes_repair { result.plan.is_faulty }
  claim result.is_as_planned()
  claim result.is_fresh_after(@week)

  var rng = random.new(seed)
  plan = plan_next(edit rng, progress, past, owes_repair: owes_repair)

  // Short steps round the staff list keep anyone from writing again soon.
  employee = Employee.all[(Int(@employee) + rng.between(1, 3)) % Employee.all.size]
  met = Skill.all.filter(skill => past.any(earlier => earlier.hinge.skill == skill))
  misstep = pick_misstep(edit rng, employee, plan.hinge)
  deal_case(edit rng, plan, employee, misstep, met, [copy @week])
}

fn deal_case(
  edit rng: random.Rng,
  plan: Plan,
  employee: Employee,
  misstep: Misstep,
  met: [Skill],
  seen: [Week],
) -> Case {
  require misstep.mixup == plan.hinge

  claim result.plan == plan and result.is_as_planned()
  claim every earlier in seen { result.is_fresh_after(earlier) }

  week = deal_week(edit rng, employee, misstep, met, seen)
  Case { plan, employee, week, detail: misstep.detail }
}

// The way in which this case's payslip makes its mix-up, or would if it were faulty.
pub fn Case.misstep(self) -> Misstep { Misstep(@plan.hinge, @detail) }

pub fn Case.audit(self) -> Audit {
  claim result.week == @week
  claim if not @plan.is_faulty { result.faulty_line is none }
  claim if @plan.is_faulty and @is_as_planned() { result.faulty_line == @plan.hinge.line }

  Audit(@week, if @plan.is_faulty { @misstep() } else { none })
}

pub fn Case.judge_all(self, answers: [Answer]) -> List<Attempt> {
  claim result.size == answers.size
  claim every at in 0..answers.size {
    result[at].answer == answers[at] and result[at].verdict == @audit().judge(answers[at])
  }

  audit = @audit()
  answers.map(answer => Attempt { answer, verdict: audit.judge(answer) })
}

// Returns the mix-ups that her attempts show she needs more practice with, as she first made them.
pub fn Case.mistakes_among(self, attempts: [Attempt]) -> List<Mixup> {
  claim every mixup: Mixup { result.has(mixup) == @is_mistake_among(attempts, mixup) }
  claim if is_only_a_slip(attempts) { result.is_empty() }
  claim if attempts.all(attempt => attempt.verdict == :knock_on) { result.is_empty() }

  slip = find_slip(attempts)
  var mistakes = List<Mixup>()
  for at, attempt in attempts {
    invariant every mixup: Mixup {
      mistakes.has(mixup) == @is_mistake_among(attempts[..at], mixup)
    }

    var shown = @mistakes_in(attempt.answer, attempt.verdict)
    if is_one_slip_too_many(attempt, slip) { shown.push(@plan.hinge) }
    mistakes.extend(shown.filter(mixup => not mistakes.has(mixup)))
  }

  mistakes
}

fn Case.mistakes_in(self, answer: Answer, verdict: Verdict) -> List<Mixup> {
  claim if verdict is :solved | :knock_on { result.is_empty() }
  claim every mixup: Mixup { result.has(mixup) == @is_mistake_in(answer, verdict, mixup) }

  is_on_its_line = answer is :correction(line, _) and line == @plan.hinge.line
  match verdict {
    :sound_line(:mixed_up(mixups)) | :wrong_amount(:mixed_up(mixups)) => mixups
    :sound_line(:unknown) if is_on_its_line => [@plan.hinge]
    :missed_fault => [@plan.hinge]
    :solved | :knock_on | :sound_line(_) | :wrong_amount(_) => []
  }
}

// The week hinges on the planned mix-up, and on every other wrong reading of the same rule, and
// no two mix-ups look alike in it. It is also of the kind that the proofs about the manual cover.
pub spec fn Case.is_as_planned(self) -> Bool {
  is_covered = is_in_day_order(@week.shifts) and @week.receipts >= 0
  is_covered
    and hinges_on(@week, @misstep())
    and is_clear(@week, @misstep())
    and every mixup: Mixup {
      if mixup.skill == @plan.hinge.skill { can_show(@week, mixup) }
    }
}

// The right amount for this case's line isn't the one that she was shown for an `earlier` week.
pub spec fn Case.is_fresh_after(self, earlier: Week) -> Bool {
  Payslip(@week, none).amount(@plan.hinge.line) != Payslip(earlier, none).amount(@plan.hinge.line)
}

// Her first unexplained amount on the faulty line is a slip, and a different one is the case's
// mix-up.
pub spec fn Case.is_mistake_among(self, attempts: [Attempt], mixup: Mixup) -> Bool {
  (mixup == @plan.hinge and has_two_unexplained_amounts(attempts))
    or attempts.any(attempt => @is_mistake_in(attempt.answer, attempt.verdict, mixup))
}

// One answer shows a mix-up if that explains her amount. It shows the case's own if she passes its
// fault, or types an unexplained amount on its line when that is right as printed.
pub spec fn Case.is_mistake_in(self, answer: Answer, verdict: Verdict, mixup: Mixup) -> Bool {
  if verdict is :wrong_amount(:mixed_up(mixups)) | :sound_line(:mixed_up(mixups)) {
    return mixups.has(mixup)
  }

  is_unexplained = verdict == :sound_line(:unknown)
  is_on_its_line = answer is :correction(line, _) and line == mixup.line
  mixup == @plan.hinge and (verdict == :missed_fault or (is_unexplained and is_on_its_line))
}

// A case holds against her which answers she sent, and never how often she sent them.
pub proof fn sending_again_costs_nothing(case: Case, once: [Answer], again: [Answer]) {
  require every answer: Answer { once.has(answer) == again.has(answer) }

  claim every mixup: Mixup {
    case.mistakes_among(case.judge_all(again)).has(mixup)
      == case.mistakes_among(case.judge_all(once)).has(mixup)
  }

  if case.judge_all(once) returns few and case.judge_all(again) returns many {
    prove every at in 0..once.size { again.has(once[at]) and many.has(few[at]) }
    prove every at in 0..again.size { once.has(again[at]) and few.has(many[at]) }
    prove has_two_unexplained_amounts(few) == has_two_unexplained_amounts(many)
  }
}
