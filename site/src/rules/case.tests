import ./samples { sample_case }
import ./week { Place }

test "a skill turns up in other skills' cases once she has met it, and not before" {
  var progress = Progress()
  progress.note_mistake(:breaks_paid)
  last = sample_case(:raise_ignored)
  weeks = List.filled_by(20, seed => last.next(seed, progress, [last.plan]).week)
  expect weeks.any(week => week.raise is not none) and weeks.any(week => week.raise is none)
  expect weeks.all(week => week.receipts == 0)
}

test "a day away is only in another skill's case once she has met it, and then only sometimes" {
  set_time_limit(120s)
  (skill, place) = each((Skill.holidays, Place.holiday), (Skill.sick_days, Place.sick))
  plans = Mixup.all.map(hinge => sample_case(hinge).plan)
  others = plans.filter(plan => plan.hinge.skill != skill)
  var count = 0
  for seed, plan in others {
    var progress = Progress()
    progress.note_mistake(plan.hinge)
    last = sample_case(plan.hinge)
    expect last.next(seed, progress, others).week.shifts.all(shift => shift.place != place)
    if last.next(seed, progress, plans).week.shifts.any(shift => shift.place == place) {
      count += 1
    }
  }

  expect 0 < count < others.size
}
