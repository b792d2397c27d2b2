// What the drill teaches: the lines of a payslip, the skills that it takes to check them, and the
// mix-ups that people make.
import json { Json }

// The lines are in the order that they are printed, and each depends only on those above it.
pub table Line | title: Str {
  basic        | "Basic pay"
  overtime     | "Overtime"
  sunday       | "Sunday pay"
  allowance    | "Aloft allowance"
  holiday      | "Holiday pay"
  sick         | "Sick pay"
  gross        | "Gross pay"
  pension      | "Pension"
  taxable      | "Taxable pay"
  tax          | "Tax"
  expenses     | "Expenses"
  take_home    | "Take-home pay"
}

// The skills are in the order that they are taught.
pub table Skill | title: Str {
  sundays       | "Sunday work"
  hours         | "Paid hours"
  raises        | "Midweek raises"
  overtime      | "Daily overtime"
  allowance     | "Work aloft"
  pension       | "Pensionable pay"
  taxable       | "What is taxed"
  bands         | "Tax bands"
  expenses      | "Refunds"
  holidays      | "Holidays"
  sick_days     | "Sick days"
}

// A mix-up is one wrong way of reasoning. `line` is where a case plants it, though a trainee may
// make it elsewhere too, as when she pays for a break on a Sunday.
//
// New rows go at the end. In a case that was saved before them, one may give the same amount as an
// older mix-up, and the first that fits is the one that is named.
pub table Mixup          | skill: Skill | line: Line {
  sunday_as_overtime     | :sundays     | :sunday
  sunday_as_weekday      | :sundays     | :sunday
  breaks_paid            | :hours       | :basic
  minutes_as_decimals    | :hours       | :basic
  raise_all_week         | :raises      | :basic
  raise_ignored          | :raises      | :basic
  raise_a_day_late       | :raises      | :basic
  overtime_by_week       | :overtime    | :overtime
  overtime_at_plain_rate | :overtime    | :overtime
  overtime_doubled       | :overtime    | :overtime
  allowance_once         | :allowance   | :allowance
  allowance_every_shift  | :allowance   | :allowance
  pension_on_gross       | :pension     | :pension
  pension_on_basic       | :pension     | :pension
  pension_taxed          | :taxable     | :taxable
  allowance_untaxed      | :taxable     | :taxable
  pension_taken_twice    | :taxable     | :take_home
  top_rate_throughout    | :bands       | :tax
  low_rate_throughout    | :bands       | :tax
  nothing_tax_free       | :bands       | :tax
  expenses_in_gross      | :expenses    | :gross
  expenses_taxed         | :expenses    | :expenses
  expenses_deducted      | :expenses    | :take_home
  expenses_left_out      | :expenses    | :take_home
  holiday_in_basic       | :holidays    | :basic
  holiday_past_eight     | :holidays    | :holiday
  holiday_unpaid         | :holidays    | :holiday
  waiting_day_paid       | :sick_days   | :sick
  sick_at_full_rate      | :sick_days   | :sick
  spell_restarted        | :sick_days   | :sick
  pension_on_sick_pay    | :sick_days   | :pension
  shift_left_out         | :hours       | :basic
  tax_on_gross           | :taxable     | :tax
  wrong_tax_code         | :bands       | :tax
}

Line is Json
Skill is Json
Mixup is Json

pub fn Line.number(self) -> Int { Int(self) + 1 }

pub fn Skill.mixups(self) -> List<Mixup> {
  claim every mixup: Mixup { result.has(mixup) == (mixup.skill == self) }

  proof filter_is(Mixup.all, mixup => mixup.skill == self)
  Mixup.all.filter(mixup => mixup.skill == self)
}

test "every skill can be drilled, and no line is above suspicion" {
  expect Skill.all.all(skill => skill.mixups().size >= 2)
  expect Line.all.all(line => Mixup.all.any(mixup => mixup.line == line))
}
