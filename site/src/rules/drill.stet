// The whole course: the case on the desk, the work done on it so far, and the record of the others.
import json { Json }
import ./audit { Answer, Attempt, Verdict }
import ./case { Case }
import ./pacing { Plan }
import ./progress { Progress }
import ./slip { is_only_a_slip }
import ./staff { Employee }
import ./syllabus { Line, Mixup }
import ./working { Step, total_cents }

pub const hint_count = 3

// Being told that a line is a knock-on is help, as a hint is, and not a mistake.
pub type Ending = unaided | helped | retried

pub data Entry { plan: Plan, employee: Employee, ending: Ending, mistakes: List<Mixup> }

pub data Work {
  hints_taken: Size = 0,
  has_seen_working: Bool = false,  // She looked at a line's working while the case was open.
  wrong_answers: List<Answer> = [],
  is_closed: Bool = false,
} where hints_taken <= hint_count

pub fn Work.is_unaided(self) -> Bool {
  claim result == @counts_as_unaided()

  @hints_taken == 0 and not @has_seen_working and @wrong_answers.is_empty()
}

pub type Drill {
  pub readonly case: Case,
  pub readonly work: Work,
  pub readonly progress: Progress,
  pub readonly log: List<Entry>,
}
  // No move, even one that is added later, swaps an open case or forgets the help that she has had.
  claim every pub method {
    if not old @work.is_closed {
      identical(@case, old @case)
        and @work.hints_taken >= old @work.hints_taken
        and (@work.has_seen_working or not old @work.has_seen_working)
        and @work.wrong_answers.size >= old @work.wrong_answers.size
    }
  }
  // Nor does it open a case that has the same answer as the last, which she has just been shown.
  claim every pub method {
    if old @work.is_closed and not @work.is_closed { @case.is_fresh_after(old @case.week) }
  }
  // Nor does it change her progress without closing a case, or advance it unless that was unaided.
  claim every pub method {
    if old @work.is_closed or not @work.is_closed {
      identical(@progress, old @progress)
    } else {
      @work.counts_as_unaided() or @progress.is_no_further_than(old @progress)
    }
  }
  // Nor does it clear a follow-up, unless it is the unaided repair of a case on that very mix-up.
  claim every pub method {
    every mixup in old @progress.follow_ups {
      if not @progress.follow_ups.has(mixup) {
        not old @work.is_closed
          and @work.is_closed
          and @work.counts_as_unaided()
          and @case.plan.hinge == mixup
          and @case.audit().faulty_line is not none
      }
    }
  }
  // A slip neither gains nor costs her anything that she had, whatever help she takes with it.
  claim every pub method {
    if not old @work.is_closed and @work.is_closed and is_only_a_slip(@attempts()) {
      identical(@progress, old @progress)
    }
  }

Ending is Json
Entry is Json
Work is Json { removed = ["mistakes"] }
pub Drill is Json { is_saved = true }

pub fn Drill.new(take case: Case) -> Drill {
  Drill { case, work: Work {}, progress: Progress(), log: [] }
}

pub fn Drill.case_number(self) -> Int {
  if @work.is_closed { @log.size } else { @log.size + 1 }
}

// She has closed a follow-up unaided, but its payslip was correct, so that didn't clear it.
pub fn Drill.owes_repair(self) -> Bool {
  claim result
    == (@work.is_closed
      and @work.counts_as_unaided()
      and @progress.follow_ups.has(@case.plan.hinge))

  @work.is_closed and @work.is_unaided() and @progress.follow_ups.has(@case.plan.hinge)
}

// The case is open, and she has had no help with it and sent no wrong answer.
pub fn Drill.has_mark_at_stake(self) -> Bool { not @work.is_closed and @work.is_unaided() }

pub fn Drill.has_slipped_once(self) -> Bool { slip.has_slipped_once(@attempts()) }

pub fn Drill.take_hint(edit self) {
  claim @work.is_closed or @work.hints_taken > 0
  claim identical(@progress, old @progress)

  if not @work.is_closed and @work.hints_taken < hint_count { @work.hints_taken += 1 }
}

// On an open case, any line's working tells her whether that line is right. So looking is help, as
// a hint is, though it uses up none of the hints. `agreed_on` is the case on which she has said
// that she will pay that price, which another tab may have left since.
pub fn Drill.look_at_working(edit self, agreed_on: Case? = none) {
  // She never loses a case's mark this way without agreeing, and otherwise she gets her look.
  claim if not old @work.is_closed and (old @work).counts_as_unaided() and agreed_on != @case {
    identical(self, old self)
  } else {
    @work.is_closed or @work.has_seen_working
  }

  // A look adds no wrong answer and takes no hint, and on a closed case it changes nothing.
  claim @work == Work { ..old @work, has_seen_working: @work.has_seen_working }
  claim if old @work.is_closed { identical(self, old self) } else { identical(@log, old @log) }

  if @has_mark_at_stake() and agreed_on != @case { return }
  if not @work.is_closed { @work.has_seen_working = true }
}

// The manual's method for a line, from the amounts that are on her desk. An open case only gives it
// once `look_at_working` has recorded the help.
pub fn Drill.working(self, line: Line) -> List<Step>? {
  claim (result is not none) == (@work.is_closed or @work.has_seen_working)
  claim if result is some(steps) {
    if @work.is_closed {
      total_cents(steps) == @case.audit().correct.amount(line).units
    } else {
      total_cents(steps) == @case.audit().printed.due(@case.week, line)
    }
  }

  if not @work.is_closed and not @work.has_seen_working { return none }
  audit = @case.audit()
  payslip = if @work.is_closed { audit.correct } else { audit.printed }
  payslip.working(@case.week, line, [])
}

pub fn Drill.answer(edit self, answer: Answer) -> Verdict {
  claim result == @case.audit().judge(answer)
  claim if old @work.is_closed {
    identical(self, old self)
  } else {
    @work.has_recorded(answer, result, old @work)
      and if @work.is_closed { @is_scored(answer, old @progress) }
  }

  verdict = @case.audit().judge(answer)
  if @work.is_closed { return verdict }

  if verdict == :solved { @close(answer) } else { @work.wrong_answers.push(answer) }

  verdict
}

// A case can't be skipped, so there is no dodging a follow-up or shedding a hint.
pub fn Drill.move_on(edit self, seed: Int) {
  claim if not old @work.is_closed { identical(self, old self) }
  claim if old @work.is_closed { @case.is_as_planned() and @work == Work {} }
  claim if old @work.is_closed and @progress.follow_ups.last() is some(mistake) {
    @case.plan.hinge == mistake
  }

  claim if old @owes_repair() { @case.plan.is_faulty }

  if not @work.is_closed { return }
  @case = @case.next(seed, @progress, @log.map(entry => entry.plan), owes_repair: @owes_repair())
  @work = Work {}
}

// Progress only changes here. If it changed at a wrong answer, it would show where the fault is.
fn Drill.close(edit self, solution: Answer) {
  // A saved case may have been dealt under older rules, so its plan isn't trusted for this.
  was_repair = solution is :correction(_, _)
  mistakes = @case.mistakes_among(@attempts())
  if @work.is_unaided() {
    @progress.note_unaided(@case.plan.hinge, was_repair)
  } else {
    @progress.note_mistakes(mistakes)
  }

  @log.push(Entry {
    plan: Plan { ..@case.plan, is_faulty: was_repair },
    employee: @case.employee,
    ending: @ending(),
    mistakes,
  })

  @work.is_closed = true
}

pub fn Drill.ending(self) -> Ending {
  if @work.is_unaided() { return :unaided }
  audit = @case.audit()
  if @work.wrong_answers.all(answer => audit.judge(answer) == :knock_on) {
    :helped
  } else {
    :retried
  }
}

fn Drill.attempts(self) -> List<Attempt> { @case.judge_all(@work.wrong_answers) }

// The claims say "unaided" by this alone, and never by `is_unaided`, which is checked against it.
spec fn Work.counts_as_unaided(self) -> Bool {
  @hints_taken == 0 and not @has_seen_working and @wrong_answers.is_empty()
}

// The right answer closes the case, any other is remembered, and the rest of her work is as before.
spec fn Work.has_recorded(self, answer: Answer, verdict: Verdict, before: Work) -> Bool {
  if verdict == :solved { return self == Work { ..before, is_closed: true } }

  @wrong_answers == before.wrong_answers + [answer]
    and self == Work { ..before, wrong_answers: @wrong_answers }
}

// An unaided case is credited, as a repair if she corrected a line. Any other sets her back by just
// the mix-ups that her wrong answers show, so help costs nothing.
spec fn Drill.is_scored(self, solution: Answer, before: Progress) -> Bool {
  if @work.counts_as_unaided() {
    return @progress.is_credited_with(@case.plan.hinge, solution is :correction(_, _), before)
  }

  mistakes = @case.mistakes_among(@attempts())
  @progress.is_set_back_by(mistakes, before)
    and if mistakes.is_empty() { identical(@progress, before) }
}
