import ./samples { busy_week, shift }
import ./working { total }

test "basic pay has each day's first eight hours, at that day's rate" {
  expect basic(busy_week(), []).map(step => step.sum.amount()) == [155.00, 160.00, 176.00, 132.00]
}

test "each way of getting basic pay wrong has its own amount" {
  expect total(basic(busy_week(), [:breaks_paid])) == 644.50
  expect total(basic(busy_week(), [:minutes_as_decimals])) == 617.00
  expect total(basic(busy_week(), [:raise_all_week])) == 654.50
  expect total(basic(busy_week(), [:raise_ignored])) == 595.00
  expect total(basic(busy_week(), [:raise_a_day_late])) == 607.00
}

test "overtime goes by the day, at time and a half" {
  expect overtime(busy_week(), []).map(step => step.sum.amount()) == [45.00, 33.00]
  expect total(overtime(busy_week(), [:overtime_by_week])) == 0
  expect total(overtime(busy_week(), [:overtime_at_plain_rate])) == 52.00
  expect total(overtime(busy_week(), [:overtime_doubled])) == 104.00
}

test "counting overtime by the week lets a short day cancel part of the long ones" {
  long_days = Day.all[..4].map(day => shift(day, 700, 1700, 0))
  week = Week { ..busy_week(), raise: none, shifts: long_days + [shift(:friday, 700, 1000, 0)] }
  expect total(overtime(week, [])) == 240.00
  expect total(overtime(week, [:overtime_by_week])) == 90.00
  expect total(basic(week, [:overtime_by_week])) == 800.00
}

test "a day of exactly eight paid hours has no overtime" {
  week = Week { ..busy_week(), shifts: [shift(:monday, 800, 1630, 30)] }
  expect total(basic(week, [])) == 160.00 and overtime(week, []).is_empty()
}

test "Sunday is double time" {
  expect total(sunday(busy_week(), [])) == 198.00
  expect total(sunday(busy_week(), [:sunday_as_overtime])) == 148.50
  expect total(sunday(busy_week(), [:sunday_as_weekday])) == 99.00
}

test "a long Sunday is neither basic pay nor overtime" {
  week = Week { ..busy_week(), shifts: [shift(:sunday, 700, 1700, 0)] }
  expect basic(week, []).is_empty() and overtime(week, []).is_empty()
  expect total(sunday(week, [])) == 440.00
}

test "the allowance is paid for each shift aloft" {
  expect total(allowance(busy_week(), [])) == 29.00
  expect total(allowance(busy_week(), [:allowance_once])) == 14.50
  expect total(allowance(busy_week(), [:allowance_every_shift])) == 72.50
}

// A clerk who misreads a rule still pays each hour somewhere. If a mix-up's sums didn't, they
// wouldn't be hers, and her answer wouldn't be recognized.
test "each hour is paid on just one line, unless the mix-up is in counting the hours" (
  shifts: List<Shift>,
) {
  week = Week { ..busy_week(), shifts }
  worked = to_hours(shifts.sum(worked_shift => worked_shift.paid_minutes()))
  for mixup in Mixup.all.filter(mixup => mixup.skill != :hours) {
    steps = basic(week, [mixup]) + overtime(week, [mixup]) + sunday(week, [mixup])
    expect steps.sum(step => if step.sum is :time(hours, _, _) { hours } else { 0 }) == worked
  }
}
