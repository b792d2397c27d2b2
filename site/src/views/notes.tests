import test_tabs { css, open_tab }
import ../helpers { correct, open_case, open_drill, saved_drill, shown }
import ../rules/samples { sample_case, shift }
import ../rules/week { Day, Week }

with test_tabs

test "her method is shown beside the proper one, and then followed up" {
  tab = open_case(:raise_ignored)
  correct(tab, :basic, "654.50")
  expect shown(tab, ".note h2") == "Right line, wrong amount"
  expect shown(tab, ".diagnosis")
    == "It looks as if you applied the raise to the whole week. That gives exactly $654.50."
  expect tab.texts(css(".wrong .differs")) == [
    "Mon 08:00–16:15 less 30 min 7.75 h × $22.00 = $170.50",
    "Tue 07:00–17:00 less 30 min, first 8 h 8.00 h × $22.00 = $176.00",
  ]
  expect tab.texts(css(".proper li")) == [
    "Mon 08:00–16:15 less 30 min 7.75 h × $20.00 = $155.00",
    "Tue 07:00–17:00 less 30 min, first 8 h 8.00 h × $20.00 = $160.00",
    "Thu 08:00–18:00 less 60 min, first 8 h 8.00 h × $22.00 = $176.00",
    "Fri 09:00–15:45 less 45 min 6.00 h × $22.00 = $132.00",
  ]
  expect shown(tab, ".total") == "Basic pay $654.50 | Basic pay $623.00"

  correct(tab, :basic, "623")
  expect shown(tab, ".credit")
    == "Solved after a wrong answer, so it earns no mark. Next is a fresh case on “Midweek raises”."
  tab.click("Next case")
  expect tab.is_visible("Follow-up: Midweek raises") and tab.count(css(".note")) == 0
}

test "a trainee who pays overtime at double time is taught the manual's rate" {
  tab = open_case(:overtime_at_plain_rate)
  correct(tab, :overtime, "(1.5 x 20 + 22) x 2")
  expect shown(tab, ".lesson") == "Overtime is time and a half. Only Sunday is double."
}

test "two mix-ups at once each get their lesson" {
  tab = open_case(:sunday_as_weekday)
  correct(tab, :sunday, "5 x 22 x 1.5")
  expect shown(tab, ".wrong li") == "Sun 09:00–14:00 5.00 h × $22.00 × 1.5 = $165.00"
  expect shown(tab, ".proper li") == "Sun 09:00–14:00 less 30 min 4.50 h × $22.00 × 2 = $198.00"
  expect tab.count(css(".lesson")) == 2
}

test "a correction to a line that was right is explained too" {
  tab = open_case(:top_rate_throughout, is_faulty: false)
  correct(tab, :tax, "219.92")
  expect shown(tab, ".note h2") == "Tax is right as printed"
  expect tab.texts(css(".proper li")) == [
    "Free tank, code Heron 0% of $150.00 = $0.00",
    "Low tank 10% of $400.00 = $40.00",
    "Overflow 30% of $333.05 = $99.92",
  ]
}

test "a knock-on line sends her further up, and isn't followed up as a mistake" {
  tab = open_case(:sunday_as_overtime)
  correct(tab, :take_home, "761.73")
  expect shown(tab, ".note h2") == "That’s a symptom. Look further up"
  correct(tab, :sunday, "198")
  expect shown(tab, ".credit") == "Solved with help, so it earns no mark and costs none."
}

test "passing a faulty payslip doesn't give the fault away, and a reload doesn't undo it" {
  tab = open_case(:pension_taken_twice)
  tab.click("This payslip is correct")
  tab.reload()
  expect shown(tab, ".note h2, .total") == "This payslip does have a fault"

  correct(tab, :take_home, "761.73")
  expect shown(tab, ".wrong h3, .differs")
    == "The method that you passed | Taxable pay $883.05 | Gross pay $928.00"
  expect tab.has_text(css(".credit"), "earns no mark")
}

test "an amount that no mix-up explains isn't given a made-up method" {
  tab = open_case(:sunday_as_overtime)
  for (amount, words) in [("49.50", "how far out"), ("198.01", "how to round"), ("7", "rule 3")] {
    correct(tab, :sunday, amount)
    expect tab.has_text(css(".diagnosis"), words) and tab.count(css(".comparison")) == 0
  }
}

test "a shift that she leaves out is named, marked and followed up" {
  set_time_limit(120s)
  tab = open_tab("/")
  for (amount, day) in [("239.20", "Monday"), ("257.60", "Wednesday"), ("276.00", "Friday")] {
    correct(tab, :basic, amount)
    expect shown(tab, ".diagnosis")
      == "It looks as if you left the shift on {day} out of basic pay. That gives exactly ${amount}."
    expect tab.texts(css(".differs")).map(row => row.first_bytes(3)) == [day[..3]]
  }

  correct(tab, :sunday, "202.40")
  tab.click("Hangar")
  expect tab.texts(css(".skills small"))[1] == "1 mix-up to put right"
  tab.click("Desk")
  tab.click("Next case")
  expect tab.is_visible("Follow-up: Paid hours")
  for _ in 0..2 { tab.press_in(css(".hint"), "enter") }
  expect tab.has_text(css("#hints"), "tick off each row")
}

test "the allowance on the ground is recognized in a week with no shift aloft" {
  tab = open_tab("/")
  correct(tab, :allowance, "14.50")
  expect shown(tab, ".diagnosis").starts_with("No common mix-up gives $14.50.")

  correct(tab, :allowance, "4 x 14.50")
  expect shown(tab, ".diagnosis")
    == "It looks as if you paid the aloft allowance for shifts on the ground. That gives exactly $58.00."
  expect tab.texts(css(".wrong li"))
    == ["Mon", "Wed", "Fri", "Sun"].map(day => "{day}, on the ground $14.50")
  expect shown(tab, ".total") == "Aloft allowance $58.00 | Aloft allowance $0.00"

  correct(tab, :sunday, "202.40")
  tab.click("Next case")
  expect tab.is_visible("Follow-up: Work aloft")
  expect saved_drill(tab).case.plan.hinge == :allowance_every_shift
}

test "the top rate on all the taxed pay is recognized in a week with no overflow" {
  var case = sample_case(:breaks_paid, is_faulty: false)
  shifts = Day.all[..3].map(day => shift(day, 800, 1630, 30))
  case.week = Week { ..case.week, shifts, raise: none, receipts: 0 }
  tab = open_drill(Drill(case))
  expect shown(tab, ".line-taxable .amount, .line-tax .amount") == "$456.00 | $30.60"

  correct(tab, :tax, "91.80")
  expect shown(tab, ".diagnosis")
    == "It looks as if you charged the top rate on all the taxed pay. That gives exactly $91.80."
  expect tab.texts(css(".wrong .differs"))
    == ["Low tank 10% of $0.00 = $0.00", "Overflow 30% of $306.00 = $91.80"]

  tab.click("This payslip is correct")
  tab.click("Next case")
  expect tab.is_visible("Follow-up: Tax bands")
  expect saved_drill(tab).case.plan.hinge == :top_rate_throughout
}

test "if several shifts pay the same, each of their days is named" {
  var case = sample_case(:shift_left_out, is_faulty: false)
  case.week.raise = none
  case.week.shifts[0] = shift(:monday, 800, 1630, 30)
  tab = open_drill(Drill(case))
  correct(tab, :basic, "22 x 20")
  expect tab.has_text(css(".diagnosis"), "you left the shift on Monday, Tuesday or Thursday out")
  tab.click("This payslip is correct")
  expect tab.has_text(css(".diagnosis"), "who left the shift on Monday, Tuesday or Thursday out")
}

test "her wrong tax code is named, and so is the payslip's" {
  tab = open_case(:wrong_tax_code)
  correct(tab, :tax, "40 + 30% x (883.05 - 620)")
  expect shown(tab, ".diagnosis")
    == "It looks as if you used the tax code Albatross. That gives exactly $118.92."
  expect tab.texts(css(".wrong .differs"))[0] == "Free tank, code Albatross 0% of $220.00 = $0.00"
  correct(tab, :tax, "139.92")
  expect shown(tab, ".diagnosis") == "The payslip used the tax code Wren."
}

test "her method for the pension says what she took it from" {
  tab = open_case(:waiting_day_paid, is_faulty: false)
  for (amount, row, lessons) in [
    ("8.00", "Basic pay alone 5% of $160.00 = $8.00", 1),
    ("27.03", "Gross pay less sick pay 5% of $540.50 = $27.03", 1),
    ("34.41", "Gross pay less aloft allowance 5% of $688.25 = $34.41", 1),
    ("35.14", "All of gross pay 5% of $702.75 = $35.14", 2),
  ] {
    correct(tab, :pension, amount)
    expect (shown(tab, ".wrong li"), tab.count(css(".lesson"))) == (row, lessons)
  }
}

test "her method shows a holiday that she left unpaid, and the tax that she took from a refund" {
  tab = open_case(:waiting_day_paid, is_faulty: false)
  correct(tab, :holiday, "0")
  expect shown(tab, ".wrong li") == "Tue, not worked $0.00"
  correct(tab, :expenses, "11.25")
  expect shown(tab, ".wrong li") == "Receipts $12.50 | Tax at 10% −$1.25"
}

test "if she counts overtime by the week, her basic pay stops at 40 hours" {
  var case = sample_case(:waiting_day_paid, is_faulty: false)
  case.week.shifts = Day.all[..5].map(day => shift(day, 800, 1730, 30))
  tab = open_drill(Drill(case))
  expect shown(tab, ".line-basic .amount") == "$832.00"

  correct(tab, :basic, "826")
  expect shown(tab, ".diagnosis")
    == "It looks as if you counted overtime only past 40 hours in the week. That gives exactly $826.00."
  expect tab.texts(css(".wrong li")) == [
    "Mon 08:00–17:30 less 30 min 9.00 h × $20.00 = $180.00",
    "Tue 08:00–17:30 less 30 min 9.00 h × $20.00 = $180.00",
    "Wed 08:00–17:30 less 30 min 9.00 h × $20.00 = $180.00",
    "Thu 08:00–17:30 less 30 min 9.00 h × $22.00 = $198.00",
    "Fri 08:00–17:30 less 30 min, up to 40 h in the week 4.00 h × $22.00 = $88.00",
  ]
}
