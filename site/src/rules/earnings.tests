import ./misstep { ways_to_make }
import ./samples { away_week, busy_week, shift }
import ./syllabus { Mixup }
import ./working { total }

test "basic pay has each day's first eight hours, at that day's rate" {
  expect basic(busy_week(), []).map(step => step.sum.amount()) == [155.00, 160.00, 176.00, 132.00]
}

test "each way of getting basic pay wrong has its own amount" {
  expect total(basic(busy_week(), [Misstep(:breaks_paid)])) == 644.50
  expect total(basic(busy_week(), [Misstep(:minutes_as_decimals)])) == 617.00
  expect total(basic(busy_week(), [Misstep(:raise_all_week)])) == 654.50
  expect total(basic(busy_week(), [Misstep(:raise_ignored)])) == 595.00
  expect total(basic(busy_week(), [Misstep(:raise_a_day_late)])) == 607.00
}

test "overtime goes by the day, at time and a half" {
  expect overtime(busy_week(), []).map(step => step.sum.amount()) == [45.00, 33.00]
  expect total(overtime(busy_week(), [Misstep(:overtime_by_week)])) == 0
  expect total(overtime(busy_week(), [Misstep(:overtime_at_plain_rate)])) == 52.00
  expect total(overtime(busy_week(), [Misstep(:overtime_doubled)])) == 104.00
}

test "counting overtime by the week lets a short day cancel part of the long ones" {
  long_days = Day.all[..4].map(day => shift(day, 700, 1700, 0))
  week = Week { ..busy_week(), raise: none, shifts: long_days + [shift(:friday, 700, 1000, 0)] }
  expect total(overtime(week, [])) == 240.00
  expect total(overtime(week, [Misstep(:overtime_by_week)])) == 90.00
  expect total(basic(week, [Misstep(:overtime_by_week)])) == 800.00
}

test "a day of exactly eight paid hours has no overtime" {
  week = Week { ..busy_week(), shifts: [shift(:monday, 800, 1630, 30)] }
  expect total(basic(week, [])) == 160.00 and overtime(week, []).is_empty()
}

test "Sunday is double time" {
  expect total(sunday(busy_week(), [])) == 198.00
  expect total(sunday(busy_week(), [Misstep(:sunday_as_overtime)])) == 148.50
  expect total(sunday(busy_week(), [Misstep(:sunday_as_weekday)])) == 99.00
}

test "a long Sunday is neither basic pay nor overtime" {
  week = Week { ..busy_week(), shifts: [shift(:sunday, 700, 1700, 0)] }
  expect basic(week, []).is_empty() and overtime(week, []).is_empty()
  expect total(sunday(week, [])) == 440.00
}

test "the allowance is paid for each shift aloft" {
  expect total(allowance(busy_week(), [])) == 29.00
  expect total(allowance(busy_week(), [Misstep(:allowance_once)])) == 14.50
  expect total(allowance(busy_week(), [Misstep(:allowance_every_shift)])) == 72.50
}

test "even a clerk who pays the allowance on the ground doesn't pay it for a day away" {
  expect total(allowance(away_week(), [Misstep(:allowance_every_shift)])) == 29.00
}

test "work or a holiday ends a spell, and only the first can have begun last week" {
  (is_sick_since_last_week, monday) = each((false, Money.units(0)), (true, Money.units(73_60)))
  shifts: List<Shift> = [
    shift(:monday, 800, 1630, 30, place: :sick),
    shift(:tuesday, 800, 1630, 30),
    shift(:wednesday, 800, 1630, 30, place: :sick),
    shift(:thursday, 800, 1630, 30, place: :holiday),
    shift(:friday, 800, 1630, 30, place: :sick),
    shift(:saturday, 800, 1230, 30, place: :sick),
  ]
  week = Week { ..busy_week(), shifts, rate: 18.40, raise: none, is_sick_since_last_week }
  expect sick(week, []).map(step => step.sum.amount()) == [monday, 0, 0, 36.80]
  expect total(sick(week, [])) == if is_sick_since_last_week { 110.40 } else { 36.80 }
  expect total(basic(week, [])) == 147.20 and total(holiday(week, [])) == 147.20

  // A clerk who misreads the rule does so for every spell.
  expect total(sick(week, [Misstep(:spell_restarted)])) == 36.80
  expect total(sick(week, [Misstep(:waiting_day_paid)])) == 257.60
}

// A clerk who misreads a rule still pays each hour somewhere. If a mix-up's sums didn't, they
// wouldn't be hers, and her answer wouldn't be recognized.
test "each hour worked is paid on just one line, unless the mix-up is in counting the hours" (
  shifts: List<Shift>,
) {
  week = Week { ..busy_week(), shifts }
  worked =
    to_hours(shifts.filter(row => row.place is :ground | :aloft).sum(row => row.paid_minutes()))
  holidays =
    to_hours(shifts.filter(row => row.place == :holiday).sum(row => min(row.paid_minutes(), 480)))
  for misstep in Mixup.all.filter(mixup => mixup.skill != :hours).flat_map(ways_to_make) {
    steps = basic(week, [misstep]) + overtime(week, [misstep]) + sunday(week, [misstep])
    paid = steps.sum(step => if step.sum is :time(hours, _, _) { hours } else { 0 })
    expect paid == if misstep.mixup == :holiday_in_basic { worked + holidays } else { worked }
  }
}
