import test_tabs { css }
import ../helpers { after_solving, correct, open_case, open_drill, shown, solve_open_case }

with test_tabs

test "a mark shows on its skill's card and on its part of the airship" {
  tab = open_case(:low_rate_throughout)
  correct(tab, :tax, "139.92")
  tab.click("Hangar")
  expect shown(tab, ".skills li:has(.earned) :is(strong, small)") == "Tax bands | One case to go"
  expect tab.count(css(".earned")) == 1
  expect tab.count(css(".ship .engine.marks-1")) == 1 and tab.count(css(".ship .marks-0")) == 10
  expect shown(tab, ".tally p") == "0 of 11 mastered"
}

test "a mix-up is listed under its own skill, and not the case's" {
  tab = open_case(:sunday_as_overtime)
  correct(tab, :sunday, "220")
  correct(tab, :sunday, "198")
  tab.click("Hangar")
  expect tab.texts(css(".skills small"))[..3]
    == ["No marks yet", "1 mix-up to put right", "No marks yet"]
}

test "the airship flies once the last skill is mastered" {
  tab = open_drill(after_solving(21))
  expect shown(tab, ".tally p") == "10 of 11 mastered" and not tab.is_visible("See it fly")

  solve_open_case(tab)
  tab.click("See it fly")
  expect tab.is_visible("Certified airworthy") and tab.count(css(".ship .marks-2")) == 11

  tab.click("Desk")
  tab.click("Next case")
  expect shown(tab, ".case-number") == "Case 23"
}

test "See it fly takes the focus into the hangar" {
  tab = open_drill(after_solving(22))
  tab.press_in("See it fly", "enter")
  expect tab.is_visible("Certified airworthy") and tab.is_focused(css(".blueprint"))
}
