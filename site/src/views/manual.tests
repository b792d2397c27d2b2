import test_tabs { css, open_tab, wait }

with test_tabs

// These are the words that rules/rulebook.stet and rules/pencil.tests were written from. If you
// change what one of them means, both of those have to change with it, and then the payroll.
const rules: List<Text> = [
  "A Paid hours. In to Out, less the break. 15 min 0.25 h 30 min 0.50 h 45 min 0.75 h",
  "B Raises. The new rate covers the day that is named and every day after it. "
    + "Earlier days keep the old rate. The week runs Monday to Sunday.",
  "C Rounding. Round each line to the nearest cent before you use it again. Half a cent goes up.",
  "D Days away. A row that says Holiday or Sick wasn’t worked, and earns nothing on lines 1 to 4. "
    + "Its rostered hours are In to Out, less the break.",
  "1 Basic pay. The first 8 paid hours of each day worked, Monday to Saturday, at that day’s rate.",
  "2 Overtime. Paid hours past 8 in any one day worked, Monday to Saturday, at 1.5 × that day’s rate.",
  "3 Sunday pay. Every paid hour on a Sunday, at 2 × that day’s rate.",
  "4 Aloft allowance. $14.50 for each shift worked aloft.",
  "5 Holiday pay. The first 8 rostered hours of each holiday, at that day’s rate.",
  "6 Sick pay. The first 8 rostered hours of each sick day, at half that day’s rate. "
    + "But the first day of each spell is an unpaid waiting day. "
    + "A spell is a run of sick rows. Work or a holiday ends it, and a day with no row doesn’t. "
    + "If the timesheet says “Off sick since last week”, its first spell has had its waiting day.",
  "7 Gross pay. Lines 1 to 6, added up.",
  "8 Pension. The employee’s pension rate, on gross pay less the aloft allowance and sick pay.",
  "9 Taxable pay. Gross pay less the pension.",
  "10 Tax. On the imaginary Isle of Nowhither, taxable pay is free up to the amount for the tax code. "
    + "The next $400.00 is taxed at 10%, and any more at 30%. "
    + "Wren $100.00 Heron $150.00 Albatross $220.00 "
    + "Free tank 0%, by code Low tank 10% of $400.00 Overflow 30% of rest "
    + "Each tank fills before the next gets a cent.",
  "11 Expenses. Receipts are refunded in full.",
  "12 Take-home pay. Gross pay, less pension and tax, plus expenses.",
]

test "the manual has just these rules, word for word" {
  expect open_tab("/").texts(css(".rule")) == rules
}

test "the manual says that its taxes are fiction" {
  expect open_tab("/").texts(css(".manual footer")) == [
    "Fiction. Hob & Finch, the Isle of Nowhither and its taxes are invented. "
      + "Never pay a real person with this manual.",
  ]
}

test "on a phone the manual is in a drawer" {
  tab = open_tab("/")
  tab.resize(390, 800)
  expect not tab.is_visible("Clerk’s Workshop Manual")
  tab.click("Manual")
  expect tab.is_visible("Clerk’s Workshop Manual")
  expect tab.texts(css(".rule")) == rules
  tab.click("Close")
  expect not tab.is_visible("Clerk’s Workshop Manual")
}

test "the keys scroll the drawer as soon as it opens" {
  tab = open_tab("/")
  tab.resize(1100, 600)
  tab.press_in("Manual", "enter")
  wait(1s)
  before = tab.bounding_box(css("#rule-tax")).y
  tab.press("pagedown")
  wait(1s)
  expect tab.bounding_box(css("#rule-tax")).y < before
}

test "the drawer opens at the top, or at the rule for the line that she has picked" {
  tab = open_tab("/")
  tab.resize(390, 600)
  tab.click("Manual")
  wait(1s)
  expect tab.bounding_box(css(".manual header")).y >= 0.0

  tab.press("escape")
  tab.click(css(".line-take_home"))
  tab.click("Manual")
  wait(2s)
  rule = tab.bounding_box(css("#rule-take_home"))
  expect rule.y >= 0.0 and rule.y + rule.height <= tab.bounding_box("Close").y
}

test "the drawer's Close bar is along the bottom of the window" {
  tab = open_tab("/")
  tab.resize(390, 800)
  tab.click("Manual")
  wait(1s)
  bar = tab.bounding_box("Close")
  expect bar.y + bar.height >= 799.0
}

test "in any window, the keyboard brings both ends of the manual into view, clear of the bar" {
  set_time_limit(120s)
  (width, height) = each((360, 640), (740, 360), (1100, 600), (1300, 600))
  tab = open_tab("/")
  tab.resize(width, height)
  tab.press_in(css("aside, .pull"), "enter")
  for (key, part) in [("end", "footer"), ("home", "header")] {
    wait(1s)
    tab.press(key)
    wait(1s)
    words = tab.bounding_box(css(".manual {part} p"))
    expect words.y >= 0.0 and words.y + words.height <= F64(height)
    expect width == 1300 or not tab.bounding_box("Close").overlaps(words)
  }
}
