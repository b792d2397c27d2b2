import test_tabs { css, open_tab }
import ../helpers { after_solving, correct, open_case, open_drill, shown, start_over }

with test_tabs

test "the logbook is empty until a case is closed, and then says how it went" {
  tab = open_case(:raise_ignored, is_faulty: false)
  correct(tab, :basic, "654.50")
  tab.click("Hangar")
  expect tab.has_text(css(".logbook"), "will be listed here")

  tab.click("Desk")
  tab.click("This payslip is correct")
  tab.click("Hangar")
  expect tab.texts(css(".logbook td")) == [
    "1",
    "Odile Marsh",
    "None",
    "After a wrong answer",
    "A raise never reaches back. The days before it keep the old rate.",
  ]
}

test "the newest case comes first" {
  tab = open_drill(after_solving(3))
  tab.click("Hangar")
  expect shown(tab, ".logbook td:first-child") == "3 | 2 | 1"
  expect shown(tab, ".logbook td").contains("1 | Odile Marsh | Sunday pay | Unaided")
}

test "starting over asks first" {
  tab = open_drill(after_solving(22))
  tab.click("Hangar")
  tab.click("Start over")
  tab.click("Cancel")
  expect shown(tab, ".tally p") == "11 of 11 mastered"

  tab.click("Start over")
  tab.click("Wipe everything")
  expect shown(tab, ".tally p, .case-number") == "0 of 11 mastered | Case 1"
}

test "starting over never opens with the usual answer, or the one that she has just seen" {
  set_time_limit(120s)
  tab = open_tab("/")
  var seen = "$202.40"
  for _ in 0..8 {
    correct(tab, :sunday, seen)
    start_over(tab)
    for _ in 0..3 { tab.click(css(".hint")) }
    answer = shown(tab, ".total .figure")
    expect answer != seen and answer != "$202.40"
    seen = answer
  }
}
