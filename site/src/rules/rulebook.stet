// The workshop manual as formulas in cents, which the payroll is proved against. It shares no code
// or constants with the payroll, and has to stay that way.
import ./money { Money }
import ./syllabus { Line }
import ./week { Day, Shift, TaxCode, Week }

// The manual counts hours by the day, and these formulas count them by the shift. So they only say
// what it says of a week that has at most one shift a day, in the order of the days.
pub spec fn is_in_day_order(shifts: [Shift]) -> Bool {
  every later in 0..shifts.size {
    every earlier in 0..later { Int(shifts[earlier].day) < Int(shifts[later].day) }
  }
}

// What a line should be, given the amounts that are printed `above` it.
pub spec fn due(week: Week, line: Line, above: [Money]) -> Int {
  opaque

  require above.size >= Int(line)

  match line {
    :basic => basic(week)
    :overtime => overtime(week)
    :sunday => sunday(week)
    :allowance => allowance(week)
    :holiday => holiday(week)
    :sick => sick(week)
    :gross => gross(above)
    :pension => pension(week, above)
    :taxable => taxable(above)
    :tax => tax(week, above)
    :expenses => week.receipts.units
    :take_home => take_home(above)
  }
}

pub spec fn basic(week: Week) -> Int {
  week.shifts
    .filter(shift => not is_away(shift) and shift.day != :sunday)
    .sum(shift => pay(week, shift.day, min(paid_minutes(shift), 480), 100))
}

pub spec fn overtime(week: Week) -> Int {
  week.shifts
    .filter(shift => not is_away(shift) and shift.day != :sunday)
    .filter(shift => paid_minutes(shift) > 480)
    .sum(shift => pay(week, shift.day, paid_minutes(shift) - 480, 150))
}

pub spec fn sunday(week: Week) -> Int {
  week.shifts
    .filter(shift => shift.day == :sunday)
    .sum(shift => pay(week, shift.day, paid_minutes(shift), 200))
}

pub spec fn allowance(week: Week) -> Int {
  1450 * week.shifts.count(shift => shift.place == :aloft)
}

pub spec fn holiday(week: Week) -> Int {
  week.shifts
    .filter(shift => shift.place == :holiday)
    .sum(shift => pay(week, shift.day, min(paid_minutes(shift), 480), 100))
}

pub spec fn sick(week: Week) -> Int {
  range_list(0, week.shifts.size).sum(row => sick_pay_for(week, row))
}

// A sick row is paid if its spell began before it, on the row above or last week.
pub spec fn sick_pay_for(week: Week, row: Int) -> Int {
  shift = week.shifts[row]
  has_waited = if row > 0 {
    week.shifts[row - 1].place == :sick
  } else {
    week.is_sick_since_last_week
  }

  if shift.place == :sick and has_waited {
    pay(week, shift.day, min(paid_minutes(shift), 480), 50)
  } else {
    0
  }
}

pub spec fn gross(above: [Money]) -> Int {
  cents(above, :basic)
    + cents(above, :overtime)
    + cents(above, :sunday)
    + cents(above, :allowance)
    + cents(above, :holiday)
    + cents(above, :sick)
}

pub spec fn pension(week: Week, above: [Money]) -> Int {
  pensionable = cents(above, :gross) - cents(above, :allowance) - cents(above, :sick)
  (pensionable * week.pension_percent + 50).floor_div(100)
}

pub spec fn taxable(above: [Money]) -> Int { cents(above, :gross) - cents(above, :pension) }

pub spec fn tax(week: Week, above: [Money]) -> Int {
  tax_in_cents(cents(above, :taxable), tax_free(week.tax_code))
}

pub spec fn take_home(above: [Money]) -> Int {
  cents(above, :gross) - cents(above, :pension) - cents(above, :tax) + cents(above, :expenses)
}

// The pay for some minutes, at a percentage of that day's rate.
pub spec fn pay(week: Week, day: Day, minutes: Int, percent: Int) -> Int {
  opaque

  // Quarter hours earn whole cents, so this division drops nothing that rule C would round.
  claim if minutes % 15 == 0 and percent is 50 | 100 | 150 | 200 {
    result * 60 * 100 == minutes * rate(week, day) * percent
  }

  minutes * rate(week, day) * percent / (60 * 100)
}

pub spec fn is_away(shift: Shift) -> Bool { shift.place is :holiday | :sick }

spec fn paid_minutes(shift: Shift) -> Int { shift.end - shift.start - shift.meal_break }

spec fn rate(week: Week, day: Day) -> Int {
  raise = week.raise else return week.rate.units
  if Int(day) < Int(raise.from) { week.rate.units } else { raise.rate.units }
}

spec fn tax_free(code: TaxCode) -> Int {
  match code {
    :wren => 10_000
    :heron => 15_000
    :albatross => 22_000
  }
}

spec fn tax_in_cents(pay: Int, free: Int) -> Int {
  taxed = max(pay - free, 0)
  (taxed * 10 + max(taxed - 40_000, 0) * 20 + 50) / 100
}

spec fn cents(above: [Money], line: Line) -> Int { above[Int(line)].units }

// Crossing into a higher band never leaves anyone with less.
pub proof fn earning_more_never_costs(pay: Size, extra: Size, free: Size) {
  claim 0 <= tax_in_cents(pay + extra, free) - tax_in_cents(pay, free) <= extra
}

pub proof fn earnings_are_never_negative(week: Week) {
  claim basic(week) >= 0 and overtime(week) >= 0 and sunday(week) >= 0 and allowance(week) >= 0
  claim holiday(week) >= 0 and sick(week) >= 0
}

// These are the formulas from before there were days away. The other lines' haven't changed.
pub proof fn a_week_with_no_day_away_pays_as_before(week: Week, lines: [Money]) {
  require every shift in week.shifts { not is_away(shift) }
  require lines.size == Line.all.size
  require cents(lines, :holiday) == holiday(week) and cents(lines, :sick) == sick(week)

  spec weekdays = week.shifts.filter(shift => shift.day != :sunday)
  claim holiday(week) == 0 and sick(week) == 0
  claim basic(week)
    == weekdays.sum(shift => pay(week, shift.day, min(paid_minutes(shift), 480), 100))
  claim overtime(week) == weekdays
    .filter(shift => paid_minutes(shift) > 480)
    .sum(shift => pay(week, shift.day, paid_minutes(shift) - 480, 150))
  claim gross(lines)
    == cents(lines, :basic)
      + cents(lines, :overtime)
      + cents(lines, :sunday)
      + cents(lines, :allowance)
  claim pension(week, lines)
    == ((cents(lines, :gross) - cents(lines, :allowance)) * week.pension_percent + 50).floor_div(
      100
    )
}
