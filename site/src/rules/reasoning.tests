import ./samples { busy_week, shift }
import ./week { Shift }

// This payslip has 148.50 for Sunday, where it should have 198.00.
fn reasoning(line: Line, typed: Money) -> Reasoning {
  recognize(busy_week(), Payslip(busy_week(), :sunday_as_overtime), line, typed)
}

test "a raise that is applied to the whole week is recognized" {
  expect reasoning(:basic, 654.50) == :mixed_up([:raise_all_week])
}

test "a mix-up is recognized away from the line where cases plant it" {
  expect reasoning(:sunday, 220.00) == :mixed_up([:breaks_paid])
  expect reasoning(:sunday, 180.00) == :mixed_up([:raise_ignored])
}

test "two mix-ups at once are recognized" {
  expect reasoning(:sunday, 165.00) == :mixed_up([:sunday_as_overtime, :breaks_paid])
}

test "slips of the pen are told apart from mix-ups" {
  expect reasoning(:sunday, 49.50) == :typed_the_difference
  expect reasoning(:sunday, 198.02) == :rounded_wrongly
  expect reasoning(:sunday, 198.03) == :unknown
  expect reasoning(:basic, 0.00) == :unknown
}

test "a week is ambiguous if two mix-ups give the same amount" {
  expect is_unambiguous(busy_week(), Payslip(busy_week(), none), :basic)

  // With no shift after the day of the raise, starting it a day late is the same as ignoring it.
  shifts: List<Shift> = [shift(:monday, 800, 1600, 0), shift(:thursday, 800, 1600, 0)]
  week = Week { ..busy_week(), shifts }
  expect not is_unambiguous(week, Payslip(week, none), :basic)
}
