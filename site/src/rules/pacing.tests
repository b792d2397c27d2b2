import random

// Returns the cases that a trainee who never errs is set, until she has mastered everything.
fn perfect_course(seed: Int) -> List<Plan> {
  var rng = random.new(seed), progress = Progress(), past = List<Plan>(), plan = opening_plan
  while not progress.is_complete() {
    progress.note_unaided(plan.hinge, plan.is_faulty)
    past.push(plan)
    plan = plan_next(edit rng, progress, past)
  }

  past
}

test "a perfect course has two different cases for each skill, and some are correct" (seed: Int) {
  course = perfect_course(seed)
  expect 2 <= course.count(plan => not plan.is_faulty) <= 9
  for skill in Skill.all {
    plans = course.filter(plan => plan.hinge.skill == skill)
    expect plans.map(plan => plan.purpose) == [:introduction, :spot_check]
    expect plans[0].hinge != plans[1].hinge
  }
}

test "mistakes are followed up newest first, and then the course goes on" (seed: Int) {
  var rng = random.new(seed), progress = Progress()
  progress.note_mistake(:top_rate_throughout)
  progress.note_mistake(:breaks_paid)
  for mistake in [Mixup.breaks_paid, Mixup.top_rate_throughout] {
    plan = plan_next(edit rng, progress, [])
    expect plan.hinge == mistake and plan.purpose == :follow_up
    progress.note_unaided(mistake, true)
  }

  expect plan_next(edit rng, progress, []).purpose != :follow_up
}
