// The manual's rules, written out a second time in whole cents. This shares no code or constants
// with the payroll that it checks, and has to stay that way.
import ./money { Money }
import ./week { Week }

pub fn by_pencil(week: Week) -> List<Money> {
  var basic = 0, overtime = 0, sunday = 0, allowance = 0, holiday = 0, sick = 0
  var is_in_spell = week.is_sick_since_last_week
  for shift in week.shifts {
    var rate = week.rate.units
    if week.raise is some(raise) and Int(raise.from) <= Int(shift.day) { rate = raise.rate.units }
    if shift.place == :aloft { allowance += 1450 }

    for quarter in 0..(shift.end - shift.start - shift.meal_break) / 15 {
      if shift.place == :holiday {
        if quarter < 32 { holiday += rate / 4 }
      } else if shift.place == :sick {
        if quarter < 32 and is_in_spell { sick += rate / 8 }
      } else if shift.day == :sunday {
        sunday += rate / 2
      } else if quarter < 32 {
        basic += rate / 4
      } else {
        overtime += rate * 3 / 8
      }
    }

    is_in_spell = shift.place == :sick
  }

  gross = basic + overtime + sunday + allowance + holiday + sick
  pension = ((basic + overtime + sunday + holiday) * week.pension_percent + 50) / 100
  taxable = gross - pension
  taxed = max(taxable - [10_000, 15_000, 22_000][Int(week.tax_code)], 0)
  tax = if taxed <= 40_000 { (taxed + 5) / 10 } else { 4_000 + ((taxed - 40_000) * 3 + 5) / 10 }
  expenses = week.receipts.units
  take_home = gross - pension - tax + expenses
  cents = [
    basic,
    overtime,
    sunday,
    allowance,
    holiday,
    sick,
    gross,
    pension,
    taxable,
    tax,
    expenses,
    take_home,
  ]
  cents.map(amount => Money.units(amount))
}
