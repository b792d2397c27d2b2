import ./samples { busy_week, shift }
import ./week { Day, Place, Raise, Shift }

// This payslip has 148.50 for Sunday, where it should have 198.00.
fn reasoning(line: Line, typed: Money) -> Reasoning {
  recognize(busy_week(), Payslip(busy_week(), Misstep(:sunday_as_overtime)), line, typed)
}

test "a raise that is applied to the whole week is recognized" {
  expect reasoning(:basic, 654.50) == :mixed_up([:raise_all_week])
}

test "a mix-up is recognized away from the line where cases plant it" {
  expect reasoning(:sunday, 220.00) == :mixed_up([:breaks_paid])
  expect reasoning(:sunday, 180.00) == :mixed_up([:raise_ignored])
}

test "the mix-ups about raises, breaks and minutes are recognized on both lines for days away" {
  (place, line, first) = each((Place.holiday, Line.holiday, 2), (Place.sick, Line.sick, 1))
  shifts = Day.all[first..6].map(day => shift(day, 800, 1600, 30, place: place))
  week = Week { ..busy_week(), shifts }

  // Wednesday to Saturday are paid, for 7.5 hours each. These amounts are at half the rate.
  for (mixup, cents) in [
    (Mixup.raise_all_week, 330_00), (Mixup.raise_ignored, 300_00), (Mixup.raise_a_day_late, 315_00),
    (Mixup.breaks_paid, 344_00), (Mixup.minutes_as_decimals, 313_90),
  ] {
    typed = Money.units(if line == :holiday { 2 * cents } else { cents })
    expect recognize(week, Payslip(week, none), line, typed) == :mixed_up([mixup])
  }
}

test "two mix-ups at once are recognized" {
  expect reasoning(:sunday, 165.00) == :mixed_up([:sunday_as_overtime, :breaks_paid])
}

test "two mix-ups aren't named if another two would give the same amount" {
  expect reasoning(:sunday, 90.00) == :mixed_up([:sunday_as_weekday, :raise_ignored])

  // Now she may have ignored the raise, or started it a day late.
  week = Week { ..busy_week(), raise: Raise { from: :sunday, rate: 22.00 } }
  expect recognize(week, Payslip(week, none), :sunday, 90.00) == :unknown
}

test "two readings of the same rule aren't paired" {
  // This is 30% of all the taxable pay, which takes two mix-ups about the tax bands.
  expect reasoning(:tax, 250.81) == :unknown
}

test "wrong rounding and the size of the correction are told apart from mix-ups" {
  expect reasoning(:sunday, 49.50) == :typed_the_difference
  expect reasoning(:sunday, 198.02) == :rounded_wrongly
  expect reasoning(:sunday, 198.03) == :unknown
  expect reasoning(:basic, 0.00) == :unknown
}

test "a week is ambiguous if two mix-ups give the same amount" {
  expect is_unambiguous(busy_week(), Payslip(busy_week(), none), :basic)

  // With no shift after the day of the raise, starting it a day late is the same as ignoring it.
  shifts: List<Shift> = [shift(:monday, 800, 1600, 0), shift(:thursday, 800, 1600, 0)]
  week = Week { ..busy_week(), shifts }
  expect not is_unambiguous(week, Payslip(week, none), :basic)
}

test "a week isn't ambiguous just because two shifts pay the same" {
  shifts = Day.all[..3].map(day => shift(day, 800, 1600, 0))
  week = Week { ..busy_week(), shifts, raise: none }
  expect is_unambiguous(week, Payslip(week, none), :basic)
}

test "a week is ambiguous if a mix-up could be taken for wrong rounding" {
  (cents, is_clear) = each((20, false), (30, true))
  week = Week { ..busy_week(), receipts: Money.units(cents) }
  expect is_unambiguous(week, Payslip(week, none), :expenses) == is_clear
}

test "a week is ambiguous if a mix-up gives the size of the correction" {
  // One shift is on the ground, so paying for all is out by just what paying once comes to.
  var shifts = Day.all[..3].map(day => shift(day, 800, 1600, 0, place: :aloft))
  shifts[0].place = :ground
  week = Week { ..busy_week(), shifts }
  expect is_unambiguous(week, Payslip(week, none), :allowance)
  expect not is_unambiguous(week, Payslip(week, Misstep(:allowance_every_shift)), :allowance)
}
