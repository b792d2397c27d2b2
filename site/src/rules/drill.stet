// The whole course: the case on the desk, the work done on it so far, and the record of the others.
import json { Json }
import ./audit { Answer, Verdict }
import ./case { Case }
import ./pacing { Plan }
import ./progress { Progress }
import ./staff { Employee }
import ./syllabus { Mixup }

pub const hint_count = 3

// Being told that a line is a knock-on is help, as a hint is, and not a mistake.
pub type Ending = unaided | helped | retried

pub data Entry { plan: Plan, employee: Employee, ending: Ending, mistakes: List<Mixup> }

pub data Work {
  hints_taken: Size = 0,
  wrong_answers: List<Answer> = [],
  mistakes: List<Mixup> = [],
  is_closed: Bool = false,
} where hints_taken <= hint_count

pub fn Work.is_unaided(self) -> Bool { @hints_taken == 0 and @wrong_answers.is_empty() }

pub type Drill {
  pub readonly case: Case,
  pub readonly work: Work,
  pub readonly progress: Progress,
  pub readonly log: List<Entry>,
}
  claim if @work.wrong_answers.is_empty() { @work.mistakes.is_empty() }
  // No move, even one that is added later, swaps an open case or forgets the help that she has had.
  claim every pub method {
    if not old @work.is_closed {
      identical(@case, old @case)
        and @work.hints_taken >= old @work.hints_taken
        and @work.wrong_answers.size >= old @work.wrong_answers.size
    }
  }
  // Nor does it open a case that has the same answer as the last, which she has just been shown.
  claim every pub method {
    if old @work.is_closed and not @work.is_closed { @case.is_fresh_after(old @case.week) }
  }
  // Nor does it change her progress without closing a case, or advance it unless that was unaided.
  claim every pub method {
    if old @work.is_closed or not @work.is_closed {
      identical(@progress, old @progress)
    } else {
      @work.hints_taken == 0 and @work.wrong_answers.is_empty()
        or @progress.is_no_further_than(old @progress)
    }
  }
  // Nor does it clear a follow-up, unless it is the unaided repair of a case on that very mix-up.
  claim every pub method {
    every mixup in old @progress.follow_ups {
      if not @progress.follow_ups.has(mixup) {
        not old @work.is_closed
          and @work.is_closed
          and @work.hints_taken == 0
          and @work.wrong_answers.is_empty()
          and @case.plan.hinge == mixup
          and @case.audit().faulty_line is not none
      }
    }
  }
  // A slip neither gains nor costs her anything that she had, whatever help she takes with it.
  claim every pub method {
    if not old @work.is_closed and @work.is_closed and @case.is_only_a_slip(@work.wrong_answers) {
      identical(@progress, old @progress)
    }
  }

Ending is Json
Entry is Json
Work is Json
pub Drill is Json

pub fn Drill.new(take case: Case) -> Drill {
  Drill { case, work: Work {}, progress: Progress(), log: [] }
}

pub fn Drill.case_number(self) -> Int {
  if @work.is_closed { @log.size } else { @log.size + 1 }
}

// She has closed a follow-up unaided, but its payslip was correct, so that didn't clear it.
pub fn Drill.owes_repair(self) -> Bool {
  @work.is_closed and @work.is_unaided() and @progress.follow_ups.has(@case.plan.hinge)
}

pub fn Drill.take_hint(edit self) {
  claim @work.is_closed or @work.hints_taken > 0
  claim identical(@progress, old @progress)

  if not @work.is_closed and @work.hints_taken < hint_count { @work.hints_taken += 1 }
}

pub fn Drill.answer(edit self, answer: Answer) -> Verdict {
  // The audit of the case on her desk decides, and only the right answer closes it.
  claim result == @case.audit().judge(answer)
  claim if old @work.is_closed {
    identical(self, old self)
  } else {
    @work.is_closed == (result == :solved)
  }

  // Only a right first answer with no hints earns a mark or clears a follow-up, and only once.
  claim if result != :solved
      or old @work.hints_taken > 0
      or old @work.wrong_answers.size > 0
      or old @work.is_closed {
    @progress.is_no_further_than(old @progress)
  }

  claim @work.hints_taken == old @work.hints_taken
  claim @work.is_closed or @work.wrong_answers.size > 0

  // A recognized mix-up is remembered, and becomes a follow-up when the case closes.
  spec was_open = not old @work.is_closed
  claim if was_open
      and result is :wrong_amount(:mixed_up(method)) | :sound_line(:mixed_up(method)) {
    every mixup in method { @work.mistakes.has(mixup) }
  }

  claim every mixup in old @work.mistakes {
    @work.mistakes.has(mixup)
      and if was_open and @work.is_closed { @progress.follow_ups.has(mixup) }
  }

  // Help costs nothing. Unless she made a mix-up, closing the case leaves her progress as it was.
  claim if not @work.is_unaided() and @work.mistakes.is_empty() {
    identical(@progress, old @progress)
  }

  claim if was_open and @work.is_closed and not @work.is_unaided() {
    @progress.is_set_back_by(old @work.mistakes, old @progress)
  }

  // The right answer is never itself a mistake, and a wrong one adds just those that it shows.
  claim if was_open {
    every mixup: Mixup {
      @work.mistakes.has(mixup)
        == ((old @work.mistakes).has(mixup) or @case.is_mistake_in(answer, result, mixup))
    }
  }

  claim if result == :solved { @work == Work { ..old @work, is_closed: true } }

  // An unaided case is credited. It counts as a repair, and ends its follow-up, if she fixed a
  // line.
  claim if was_open
      and result == :solved
      and @work.hints_taken == 0
      and @work.wrong_answers.is_empty() {
    @progress.is_credited_with(@case.plan.hinge, answer is :correction(_, _), old @progress)
  }

  // Passing a follow-up unaided could be a guess, so it neither earns nor costs her anything.
  claim if was_open
      and answer == :no_fault
      and @work.is_unaided()
      and (old @progress.follow_ups).has(@case.plan.hinge) {
    @owes_repair() and @progress.is_set_back_by([], old @progress)
  }

  // A line that is out only because of the fault is never held against her.
  claim if result == :knock_on {
    @work.mistakes == old @work.mistakes and identical(@progress, old @progress)
  }

  verdict = @case.audit().judge(answer)
  if @work.is_closed { return verdict }

  if verdict == :solved {
    @close(answer)
  } else {
    @work.wrong_answers.push(answer)
    fresh = @case.mistakes_in(answer, verdict).filter(mistake => not @work.mistakes.has(mistake))
    @work.mistakes.extend(fresh)
  }

  verdict
}

// A case can't be skipped, so there is no dodging a follow-up or shedding a hint.
pub fn Drill.move_on(edit self, seed: Int) {
  claim if not old @work.is_closed { identical(self, old self) }
  claim if old @work.is_closed { @case.is_as_planned() and @work == Work {} }
  claim if old @work.is_closed and @progress.follow_ups.last() is some(mistake) {
    @case.plan.hinge == mistake
  }

  claim if old @owes_repair() { @case.plan.is_faulty }
  claim identical(@progress, old @progress)

  if not @work.is_closed { return }
  @case = @case.next(seed, @progress, @log.map(entry => entry.plan), owes_repair: @owes_repair())
  @work = Work {}
}

// Progress only changes here. If it changed at a wrong answer, it would show where the fault is.
fn Drill.close(edit self, solution: Answer) {
  // A saved case may have been dealt under older rules, so its plan isn't trusted for this.
  was_repair = solution is :correction(_, _)
  if @work.is_unaided() {
    @progress.note_unaided(@case.plan.hinge, was_repair)
  } else {
    @progress.note_mistakes(@work.mistakes)
  }

  @log.push(Entry {
    plan: Plan { ..@case.plan, is_faulty: was_repair },
    employee: @case.employee,
    ending: @ending(),
    mistakes: @work.mistakes,
  })

  @work.is_closed = true
}

pub fn Drill.ending(self) -> Ending {
  if @work.is_unaided() { return :unaided }
  audit = @case.audit()
  if @work.wrong_answers.all(answer => audit.judge(answer) == :knock_on) {
    :helped
  } else {
    :retried
  }
}
