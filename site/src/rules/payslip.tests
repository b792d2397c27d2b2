import ./pencil { by_pencil }
import ./samples { DrawnTerms, away_week, busy_week, drawn_week, shift }
import ./syllabus { Mixup }
import ./week { Shift }

fn faulty_line(fault: Mixup) -> Money { Payslip(busy_week(), Misstep(fault)).amount(fault.line) }

test "a correct payslip" {
  expect Payslip(busy_week(), none).amounts
    == [623.00, 78.00, 198.00, 29.00, 0, 0, 928.00, 44.95, 883.05, 139.92, 18.60, 761.73]
}

test "a correct payslip with days away" {
  expect Payslip(away_week(), none).amounts
    == [160.00, 30.00, 176.00, 14.50, 160.00, 162.25, 702.75, 26.30, 676.45, 77.94, 12.50, 611.01]
}

test "a fault flows through pension, tax and take-home pay" {
  expect Payslip(busy_week(), Misstep(:sunday_as_overtime)).amounts
    == [623.00, 78.00, 148.50, 29.00, 0, 0, 878.50, 42.48, 836.02, 125.81, 18.60, 728.81]
}

test "each mix-up below the earnings gives the amount that it would on paper" {
  expect faulty_line(:expenses_in_gross) == 946.60
  expect faulty_line(:pension_on_gross) == 46.40
  expect faulty_line(:pension_on_basic) == 31.15
  expect faulty_line(:pension_taxed) == 928.00
  expect faulty_line(:allowance_untaxed) == 854.05
  expect faulty_line(:top_rate_throughout) == 219.92
  expect faulty_line(:low_rate_throughout) == 73.31
  expect faulty_line(:nothing_tax_free) == 184.92
  expect faulty_line(:expenses_taxed) == 16.74
  expect faulty_line(:pension_taken_twice) == 716.78
  expect faulty_line(:expenses_deducted) == 724.53
  expect faulty_line(:expenses_left_out) == 743.13
}

test "a wrong taxable pay reaches take-home pay only through the tax" {
  expect Payslip(busy_week(), Misstep(:pension_taxed)).amount(:take_home) == 748.25
  expect Payslip(busy_week(), Misstep(:allowance_untaxed)).amount(:take_home) == 770.43
}

test "a short week stays in the free tank or the low one" {
  morning = Week { ..busy_week(), shifts: [shift(:monday, 800, 1200, 0)] }
  expect Payslip(morning, none).amount(:tax) == 0

  day = Week { ..busy_week(), shifts: [shift(:monday, 800, 1600, 0)] }
  expect Payslip(day, none).amount(:tax) == 0.20
  expect Payslip(day, Misstep(:top_rate_throughout)).amount(:tax) == 0.60
}

test "a week with no shifts still refunds its receipts" {
  expect Payslip(Week { ..busy_week(), shifts: [] }, none).amount(:take_home) == 18.60
}

// The dealer never makes most of these, such as a long Sunday aloft or a raise from Monday.
test "any week is paid as a clerk with a pencil would pay it" (
  shifts: List<Shift>,
  terms: DrawnTerms,
) {
  week = drawn_week(shifts, terms)
  expect Payslip(week, none).amounts == by_pencil(week)
}
