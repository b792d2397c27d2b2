import ./samples { busy_week }

fn short_sunday() -> Audit { Audit(busy_week(), Misstep(:sunday_as_overtime)) }

test "only the first wrong line, to the cent, solves a faulty payslip" {
  expect short_sunday().judge(:correction(:sunday, 198.00)) == :solved
  expect short_sunday().judge(:correction(:sunday, 198.01)) == :wrong_amount(:rounded_wrongly)
  expect short_sunday().judge(:no_fault) == :missed_fault
}

test "a later line that is out is a knock-on, whatever amount is typed for it" {
  expect short_sunday().judge(:correction(:tax, 139.92)) == :knock_on
  expect short_sunday().judge(:correction(:pension, 31.15)) == :knock_on
}

test "a later line that the fault doesn't reach is sound" {
  expect short_sunday().judge(:correction(:allowance, 14.50))
    == :sound_line(:mixed_up([:allowance_once]))

  // The pension leaves the allowance out, so a wrong allowance passes it by.
  expect not Audit(busy_week(), Misstep(:allowance_once)).is_out(:pension)
}

test "a correct payslip has to be called correct" {
  audit = Audit(busy_week(), none)
  expect audit.judge(:no_fault) == :solved
  expect audit.judge(:correction(:basic, 654.50)) == :sound_line(:mixed_up([:raise_all_week]))
}

test "a mix-up that changes nothing is no fault" {
  expect Audit(Week { ..busy_week(), raise: none }, Misstep(:raise_all_week)).judge(:no_fault)
    == :solved
}
