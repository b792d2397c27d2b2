import test_tabs { css, open_tab }
import ../helpers { correct, open_case, shown }

with test_tabs

test "a correction flows through pension, tax and take-home pay" {
  tab = open_case(:sunday_as_overtime)
  correct(tab, :sunday, "4.5 x 22 x 2")
  expect tab.texts(css(".payslip .amount")).join(" ")
    == "$623.00 $78.00 $198.00 $29.00 $0.00 $0.00 $928.00 $44.95 $883.05 $139.92 $18.60 $761.73"
  expect shown(tab, ".payslip del") == "$148.50 | $878.50 | $42.48 | $836.02 | $125.81 | $728.81"
  expect tab.texts(css(".change")) == [
    "fault +$49.50", "knock-on +$49.50", "knock-on +$2.47", "knock-on +$47.03", "knock-on +$14.11",
    "knock-on +$32.92",
  ]
  expect shown(tab, ".settlement, .stamp") == "Odile is owed $32.92. | Repaired"
  expect shown(tab, ".credit") == "Unaided! Sunday work: 1 mark of 2."
}

test "an overpayment is called one" {
  tab = open_case(:low_rate_throughout)
  correct(tab, :tax, "$139.92")
  expect shown(tab, ".change") == "fault +$66.61 | knock-on −$66.61"
  expect shown(tab, ".settlement") == "Odile was overpaid by $66.61."
}

test "a waiting day that was paid flows past the pension, and is worked out at nothing" {
  tab = open_case(:waiting_day_paid)
  expect tab.texts(css(".payslip .amount"))[5..].join(" ")
    == "$237.25 $777.75 $26.30 $751.45 $100.44 $12.50 $663.51"
  correct(tab, :gross, "702.75")
  expect shown(tab, ".note h2") == "That’s a symptom. Look further up"
  correct(tab, :pension, "30.05")
  expect shown(tab, ".note h2") == "Pension is right as printed"

  correct(tab, :sick, "162.25")
  expect shown(tab, ".settlement") == "Odile was overpaid by $52.50."
  expect tab.texts(css(".proper li")) == [
    "Wed, waiting day $0.00",
    "Fri 08:00–15:15 less 30 min 6.75 h × $22.00 × 0.5 = $74.25",
    "Sat 08:00–17:30 less 30 min, first 8 h 8.00 h × $22.00 × 0.5 = $88.00",
  ]
}

test "a correct payslip is passed, even with a correction half written" {
  tab = open_case(:sunday_as_overtime, is_faulty: false)
  tab.click(css(".line-tax"))
  tab.type("Tax should be", "12")
  tab.click("This payslip is correct")
  expect shown(tab, ".change, .settlement, .stamp") == "Odile was paid correctly. | No fault"
}

test "picking a line opens its rule, and drops the amount that was typed for another" {
  tab = open_case(:sunday_as_overtime)
  tab.click(css(".line-pension"))
  expect tab.is_focused("Pension should be")
  tab.type("Pension should be", "849.50 x 5%")
  expect shown(tab, "output") == "$42.48"
  expect shown(tab, ".rule[aria-current] strong") == "Pension."
  tab.click(css(".line-tax"))
  expect tab.value("Tax should be") == ""
}

test "an amount that is blank, unreadable, negative or unchanged costs nothing" {
  tab = open_case(:sunday_as_overtime)
  for (amount, problem) in [
    ("", "Type an amount"), ("198,00", "Type an amount"), ("-198", "minus sign"),
    ("148.5", "says already"),
  ] {
    correct(tab, :sunday, amount)
    expect tab.has_text(css(".problem"), problem)
  }

  correct(tab, :sunday, "198")
  expect tab.has_text(css(".credit"), "Unaided!")
}

test "the answer box takes off a percentage, so a line that she agrees with costs nothing" {
  tab = open_tab("/")
  correct(tab, :taxable, "538.20 - 5%")
  expect shown(tab, "output") == "$511.29" and tab.has_text(css(".problem"), "says already")
  correct(tab, :sunday, "202.40")
  expect shown(tab, ".credit") == "Unaided! Sunday work: 1 mark of 2."
}

test "a double click on Next case doesn't press the hint button that takes its place" {
  tab = open_tab("/")
  tab.resize(1900, 1200)
  correct(tab, :sunday, "202.40")
  next_button = tab.bounding_box("Next case")
  tab.double_click("Next case")
  expect tab.bounding_box(css(".hint")).overlaps(next_button)
  expect shown(tab, ".case-number, .hint") == "Case 2 | Hint (no credit)"
}

test "the correction reaches each line later than the one above" {
  tab = open_case(:sunday_as_overtime)
  correct(tab, :sunday, "198")
  for (line, delay) in [("sunday", " 0ms"), ("pension", " 1300ms"), ("take_home", " 2340ms")] {
    expect (tab.attribute(css(".line-{line}"), "style") else "").contains(delay)
  }
}
