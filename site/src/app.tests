import test_tabs { css, open_tab, wait }
import ./helpers { after_solving, correct, open_case, open_drill, shown, store_drill }
import ./rules/drill { Drill }
import ./rules/samples { sample_case }

with test_tabs

test "the drill opens with a complaint about Sunday" {
  tab = open_tab("/")
  expect tab.texts(css("blockquote")) == ["“I worked Sunday and my pay looks short.”"]
}

test "every fact that the pay depends on is on screen" {
  tab = open_case(:sunday_as_overtime)
  expect shown(tab, ".terms dt") == "Hourly rate | Pension rate | Tax code | Receipts"
  expect tab.texts(css(".terms dd")) == ["$20.00", "5%", "Heron", "$18.60"]
  expect tab.texts(css(".memo")) == ["Raised to $22.00 an hour from Thursday."]
  expect shown(tab, ".timesheet th") == "Day | In | Out | Break | Where"
  expect tab.texts(css(".timesheet td")).chunks(5).map(row => row.join(" ")) == [
    "Mon 08:00 16:15 30 min Ground",
    "Tue 07:00 17:00 30 min Aloft",
    "Thu 08:00 18:00 60 min Ground",
    "Fri 09:00 15:45 45 min Ground",
    "Sun 09:00 14:00 30 min Aloft",
  ]
}

test "the timesheet shows the days away, and says if the spell began last week" {
  var case = sample_case(:holiday_unpaid)
  tab = open_drill(Drill(case))
  expect shown(tab, ".place") == "Aloft | Holiday | Sick | Sick | Sick | Ground"
  expect tab.count(css(".memo")) == 1

  case.week.shifts.remove_range(0, 2)
  case.week.is_sick_since_last_week = true
  store_drill(tab, Drill(case))
  expect tab.texts(css(".memo"))[1] == "Off sick since last week"
  expect shown(tab, ".line-sick .amount") == "$237.25"
}

test "the opening case has the amounts that it always had, and nothing for days away" {
  expect open_tab("/").texts(css(".payslip .amount")).join(" ")
    == "$386.40 $0.00 $151.80 $0.00 $0.00 $0.00 $538.20 $26.91 $511.29 $36.13 $0.00 $475.16"
}

test "the opening case goes as README.md says" {
  tab = open_tab("/")
  expect tab.texts(css(".terms dd"))[0] == "$18.40"
  expect tab.texts(css(".timesheet td")).chunks(5).map(row => row[..4].join(" ")) == [
    "Mon 07:30 16:00 30 min",
    "Wed 08:30 16:30 60 min",
    "Fri 09:00 16:00 60 min",
    "Sun 08:30 15:00 60 min",
  ]

  correct(tab, :sunday, "5.5 x 18.40 x 2")
  expect shown(tab, ".line-sunday .amount, .line-take_home .amount") == "$202.40 | $516.55"
  expect shown(tab, ".settlement, .credit")
    == "Odile is owed $41.39. | Unaided! Sunday work: 1 mark of 2."
}

test "README.md's wrong answer to the opening case is named, and followed up" {
  tab = open_tab("/")
  correct(tab, :sunday, "5.5 x 18.40")
  expect shown(tab, ".diagnosis").starts_with("It looks as if you paid Sunday like any other day.")
  correct(tab, :sunday, "202.40")
  tab.click("Next case")
  expect tab.is_visible("Follow-up: Sunday work")
}

test "the payslip shows the fault and its knock-on effects" {
  tab = open_case(:sunday_as_overtime)
  expect tab.texts(css(".payslip .amount")).join(" ")
    == "$623.00 $78.00 $148.50 $29.00 $0.00 $0.00 $878.50 $42.48 $836.02 $125.81 $18.60 $728.81"
}

test "whichever of the desk's buttons she presses, something in view has the focus" {
  set_time_limit(120s)
  drill = after_solving(22)
  tab = open_drill(drill)
  for label in tab.texts(css("main button")) {
    store_drill(tab, drill)
    tab.reload()
    tab.press_in(css("main button", text: label), "enter")
    expect tab.is_visible(css("main :focus"))
  }
}

test "random clicking and typing breaks nothing" {
  set_time_limit(120s)
  open_tab("/").run_random_steps(60)
}

test "each stage of a case fits a small phone" {
  tab = open_case(:overtime_doubled)
  tab.resize(360, 740)
  correct(tab, :overtime, "52")
  expect not tab.overflows_horizontally(css("html"))
  correct(tab, :overtime, "78")
  wait(4s)
  expect not tab.overflows_horizontally(css("html"))
  tab.click("Hangar")
  expect not tab.overflows_horizontally(css("html"))
}
