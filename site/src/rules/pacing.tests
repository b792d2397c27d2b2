import random

// Returns the cases that a trainee who never errs is set, until she has mastered everything.
fn perfect_course(seed: Int) -> List<Plan> {
  var rng = random.new(seed), progress = Progress(), past = List<Plan>(), plan = opening_plan
  while not progress.is_complete() {
    progress.note_unaided(plan.hinge, plan.is_faulty)
    past.push(plan)
    plan = plan_next(edit rng, progress, past)
  }

  past
}

test "a perfect course has two different cases for each skill, and some are correct" (seed: Int) {
  course = perfect_course(seed)
  expect 2 <= course.count(plan => not plan.is_faulty) <= 11
  for skill in Skill.all {
    plans = course.filter(plan => plan.hinge.skill == skill)
    expect plans.map(plan => plan.purpose) == [:introduction, :spot_check]
    expect plans[0].hinge != plans[1].hinge
  }
}

test "mistakes are followed up newest first, and then the course goes on" (seed: Int) {
  var rng = random.new(seed), progress = Progress()
  progress.note_mistake(:top_rate_throughout)
  progress.note_mistake(:breaks_paid)
  for mistake in [Mixup.breaks_paid, Mixup.top_rate_throughout] {
    plan = plan_next(edit rng, progress, [])
    expect plan.hinge == mistake and plan.purpose == :follow_up
    progress.note_unaided(mistake, true)
  }

  expect plan_next(edit rng, progress, []).purpose != :follow_up
}

// Returns each skill that the next case may be about, in the order that they are taught.
fn skills_on_offer(progress: Progress, past: [Plan]) -> List<Skill> {
  var rng = random.new(1)
  offered = List.filled_by(200, _ => plan_next(edit rng, progress, past).hinge.skill)
  Skill.all.filter(skill => offered.has(skill))
}

test "the first three skills that she hasn't mastered are in play, but not twice running" {
  var progress = Progress()
  expect skills_on_offer(progress, []) == [:sundays, :hours, :raises]
  expect skills_on_offer(progress, [opening_plan]) == [:hours, :raises]

  for _ in 0..2 { progress.note_unaided(:breaks_paid, true) }
  expect skills_on_offer(progress, []) == [:sundays, :raises, :overtime]
}

test "about one payslip in four is correct" {
  plans = List.filled_by(100, seed => perfect_course(seed)).flat_map(course => course)
  expect 22 <= 100 * plans.count(plan => not plan.is_faulty) / plans.size <= 28
}
