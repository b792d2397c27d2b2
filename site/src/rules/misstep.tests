// What each mix-up comes to on paper, written from its description in words/lessons.stet. Like
// pencil.tests, this shares no code with the payroll that it checks, and has to stay that way.
import ./payslip { Payslip }
import ./pencil { by_pencil }
import ./samples { DrawnTerms, drawn_week, shift }
import ./syllabus { Line }
import ./week { Place, Raise, Shift, Week }

test "in any week, each mix-up comes to what its description says" (
  rows: List<Shift>,
  terms: DrawnTerms,
) {
  week = drawn_week(Day.all.filter_map(day => rows.first_where(row => row.day == day)), terms)
  correct = Payslip(week, none)
  for misstep in all_missteps() {
    amount = correct.rework(week, misstep.mixup.line, [misstep])
    expect (misstep, amount.units) == (misstep, as_described(week, misstep))
  }
}

// The cents on the mix-up's own line. Many mix-ups are the manual's method on a misread week.
fn as_described(week: Week, misstep: Misstep) -> Int {
  right = cents(week, misstep.mixup.line)
  (gross, taxable) = (cents(week, :gross), cents(week, :taxable))
  (allowance, sick) = (cents(week, :allowance), cents(week, :sick))
  free = week.tax_code.tax_free.units
  receipts = week.receipts.units

  match misstep.mixup {
    :sunday_as_overtime => right * 3 / 4
    :sunday_as_weekday => right / 2
    :breaks_paid =>
      cents(with_rows(week, week.shifts.map(row => Shift { ..row, meal_break: 0 })), :basic)
    :minutes_as_decimals => weekdays_worked(week).sum(row => {
      minutes = min(row.paid_minutes(), 480)
      share(minutes / 60 * 100 + minutes % 60, week.rate_on(row.day).units)
    })
    :raise_all_week => cents(Week { ..week, rate: week.raise?.rate else week.rate }, :basic)
    :raise_ignored => cents(Week { ..week, raise: none }, :basic)
    :raise_a_day_late => cents(Week { ..week, raise: a_day_late(week.raise) }, :basic)
    :overtime_by_week => {
      minutes = weekdays_worked(week).sum(row => row.paid_minutes())
      max(minutes - 40 * 60, 0) * week.rate_on(:saturday).units * 3 / 120
    }
    :overtime_at_plain_rate => right * 2 / 3
    :overtime_doubled => right * 4 / 3
    :allowance_once => min(right, 14_50)
    :allowance_every_shift => 14_50 * week.shifts.count(row => row.place is :ground | :aloft)
    :pension_on_gross => share(week.pension_percent, gross - sick)
    :pension_on_basic => share(week.pension_percent, cents(week, :basic))
    :pension_on_sick_pay => share(week.pension_percent, gross - allowance)
    :pension_taxed => gross
    :allowance_untaxed => right - allowance
    :pension_taken_twice => right - cents(week, :pension)
    :top_rate_throughout => share(30, max(taxable - free, 0))
    :low_rate_throughout => share(10, max(taxable - free, 0))
    :nothing_tax_free => tax_on(taxable)
    :tax_on_gross => tax_on(max(gross - free, 0))
    :wrong_tax_code => {
      some(:code(tax_code)) = misstep.detail else panic("no code")
      cents(Week { ..week, tax_code }, :tax)
    }
    :expenses_in_gross => right + receipts
    :expenses_taxed => right - share(10, receipts)
    :expenses_deducted => right - 2 * receipts
    :expenses_left_out => right - receipts
    :holiday_in_basic => right + cents(week, :holiday)
    :holiday_past_eight => right + cents(as_if_worked(week, :holiday), :overtime) * 2 / 3
    :holiday_unpaid => 0
    :waiting_day_paid => cents(as_if_worked(week, :sick), :basic) / 2
    :sick_at_full_rate => right * 2
    :spell_restarted => {
      rows = Day.all.map(
        day => week.shifts.first_where(row => row.day == day) else shift(day, 800, 900, 0)
      )
      cents(with_rows(week, rows), :sick)
    }
    :shift_left_out => {
      rows = week.shifts.filter(row => misstep.detail != some(:day(row.day)))
      cents(with_rows(week, rows), :basic)
    }
  }
}

fn cents(week: Week, line: Line) -> Int { by_pencil(week)[Int(line)].units }

fn share(percent: Int, whole: Int) -> Int { (whole * percent + 50) / 100 }

fn tax_on(taxed: Int) -> Int {
  share(10, min(taxed, 400_00)) + share(30, max(taxed - 400_00, 0))
}

fn a_day_late(raise: Raise?) -> Raise? {
  Raise { from, rate } = try raise
  Raise { from: try Day.all.get(Int(from) + 1), rate }
}

fn weekdays_worked(week: Week) -> List<Shift> {
  week.shifts.filter(row => row.place is :ground | :aloft and row.day != :sunday)
}

// The same terms with other rows, and with no spell from last week.
fn with_rows(week: Week, shifts: [Shift]) -> Week {
  Week { ..week, shifts, is_sick_since_last_week: false }
}

// A week of just these days away, as if they had been worked.
fn as_if_worked(week: Week, place: Place) -> Week {
  days_away = week.shifts.filter(row => row.place == place)
  with_rows(week, days_away.map(row => Shift { ..row, place: :ground }))
}
