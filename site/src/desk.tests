import test_tabs { css, open_tab }
import ./helpers { correct, open_case, shown, work_out }

with test_tabs

test "the next case starts on a clean desk, and survives a reload" {
  tab = open_case(:sunday_as_overtime)
  tab.type("Sum to work out", "1 + 1")
  correct(tab, :sunday, "198")
  tab.click("Next case")
  expect shown(tab, ".case-number") == "Case 2" and tab.value("Sum to work out") == ""
  expect tab.count(css(".prompt")) == 1

  before = tab.screen()
  tab.reload()
  expect tab.screen() == before
}

test "a visit to the hangar leaves the desk as it was" {
  tab = open_case(:sunday_as_overtime)
  tab.type("Sum to work out", "4.5 x")
  tab.click(css(".line-sunday"))
  tab.type("Sunday pay should be", "19")
  tab.click("Hangar")
  expect not tab.is_visible("Fix it")
  tab.click("Desk")
  expect tab.value("Sum to work out") == "4.5 x" and tab.value("Sunday pay should be") == "19"
}

type Move = hint | wrong_answer | solve | next_case | start_over

test "whatever another tab does, her draft and her tape go if the case does, and only then" {
  set_time_limit(120s)
  tab = open_case(:sunday_as_overtime)
  work_out(tab, "4.5 x 22")
  tab.click(css(".line-sunday"))
  tab.type("Sunday pay should be", "99 x 2")

  other = open_tab("/")
  move = each(Move.all)
  if move is :solve | :next_case | :start_over { correct(other, :sunday, "198") }
  match move {
    :hint => other.click(css(".hint"))
    :wrong_answer => other.click("This payslip is correct")
    :solve => {}
    :next_case => other.click("Next case")
    :start_over => helpers.start_over(other)
  }

  expect shown(tab, ".tape b, output") == match move {
    :hint | :wrong_answer => "99 | $198.00"
    :solve => "99"
    :next_case | :start_over => ""
  }

  expect shown(tab, ".case-number") == if move == :next_case { "Case 2" } else { "Case 1" }
  expect tab.count(css(".prompt")) == if move is :next_case | :start_over { 1 } else { 0 }
  if move is :hint | :wrong_answer { expect tab.value("Sunday pay should be") == "99 x 2" }
}
