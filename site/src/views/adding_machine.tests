import test_tabs { css, open_tab, role }
import ../helpers { correct, start_over, work_out }

with test_tabs

test "the tape keeps each sum, and an operator carries on from the last" {
  tab = open_tab("/")
  work_out(tab, "(8 + 7.5) x 18.40")
  work_out(tab, "x 5%")
  expect tab.texts(css(".tape p")) == ["(8 + 7.5) x 18.40 = 285.2", "285.2 x 5% = 14.26"]
  expect tab.value("Sum to work out") == ""
}

test "a percentage is taken off the sum so far, or off the last result" {
  tab = open_tab("/")
  for sum in ["588.80 - 5%", "588.80", "- 5%"] { work_out(tab, sum) }
  expect tab.texts(css(".tape p"))
    == ["588.80 - 5% = 559.36", "588.80 = 588.8", "588.8 - 5% = 559.36"]
}

test "percentages still add when she enters them one at a time" {
  tab = open_tab("/")
  for sum in ["30%", "- 10%", "+ 2.5%", "x 40", "+ 10%"] { work_out(tab, sum) }
  expect tab.texts(css(".tape p"))
    == ["30% = 0.3", "30% - 10% = 0.2", "20% + 2.5% = 0.225", "22.5% x 40 = 9", "9 + 10% = 9.9"]
}

test "a sum that can't be read stays in the field to be mended" {
  tab = open_tab("/")
  work_out(tab, "16:15 - 8")
  expect tab.has_text(role(:alert), "Jammed") and tab.value("Sum to work out") == "16:15 - 8"
  work_out(tab, "16.25 - 8")
  expect tab.count(css(".jam")) == 0 and tab.texts(css(".tape b")) == ["8.25"]
}

test "starting over after the first case clears the tape" {
  tab = open_tab("/")
  work_out(tab, "5.5 x 18.40 x 2")
  correct(tab, :sunday, "202.40")
  expect tab.texts(css(".tape b")) == ["202.4"]
  start_over(tab)
  expect tab.texts(css(".tape b")).is_empty()
}

test "on an empty tape there is nothing to carry on from, so only a minus sign can begin a sum" {
  tab = open_tab("/")
  work_out(tab, "x 2")
  expect tab.has_text(role(:alert), "Jammed") and tab.texts(css(".tape b")).is_empty()
  work_out(tab, "- 5")
  expect tab.texts(css(".tape p")) == ["- 5 = -5"]
}

test "every way of writing an operator carries on" {
  tab = open_tab("/")
  for sum in ["18.40", "× 2", "÷ 4", "− 1.2", "X 3", "* 2", "/ 8"] { work_out(tab, sum) }
  expect tab.texts(css(".tape b")) == ["18.4", "36.8", "9.2", "8", "24", "48", "6"]
}

test "percentages in brackets are carried on as a percentage" {
  tab = open_tab("/")
  for sum in ["(5% + 10%)", "+ 5%"] { work_out(tab, sum) }
  expect tab.texts(css(".tape p")) == ["(5% + 10%) = 0.15", "15% + 5% = 0.2"]
}
