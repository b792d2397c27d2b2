import test_tabs { css, wait }
import ../helpers {
  after_solving, correct, open_case, open_drill, open_save, shown, solve_open_case,
}

with test_tabs

test "a mark shows on its skill's card and on its part of the airship" {
  tab = open_case(:low_rate_throughout)
  correct(tab, :tax, "139.92")
  tab.click("Hangar")
  expect shown(tab, ".skills li:has(.earned) :is(strong, small)") == "Tax bands | One case to go"
  expect tab.count(css(".earned")) == 1
  expect tab.count(css(".ship .engine.marks-1")) == 1 and tab.count(css(".ship .marks-0")) == 10
  expect shown(tab, ".tally p") == "0 of 11 mastered"
}

test "a mix-up is listed under its own skill, and not the case's" {
  tab = open_case(:sunday_as_overtime)
  correct(tab, :sunday, "220")
  correct(tab, :sunday, "198")
  tab.click("Hangar")
  expect tab.texts(css(".skills small"))[..3]
    == ["No marks yet", "1 mix-up to put right", "No marks yet"]
}

test "a visit to the hangar leaves the desk as it was" {
  tab = open_case(:sunday_as_overtime)
  tab.type("Sum to work out", "4.5 x")
  tab.click(css(".line-sunday"))
  tab.type("Sunday pay should be", "19")
  tab.click("Hangar")
  expect not tab.is_visible("Fix it")
  tab.click("Desk")
  expect tab.value("Sum to work out") == "4.5 x" and tab.value("Sunday pay should be") == "19"
}

test "the airship flies once the last skill is mastered" {
  tab = open_drill(after_solving(21))
  expect shown(tab, ".tally p") == "10 of 11 mastered" and not tab.is_visible("See it fly")

  solve_open_case(tab)
  tab.click("See it fly")
  expect tab.is_visible("Certified airworthy") and tab.count(css(".ship .marks-2")) == 11

  tab.click("Desk")
  tab.click("Next case")
  expect shown(tab, ".case-number") == "Case 23"
}

test "See it fly takes the focus into the hangar" {
  tab = open_drill(after_solving(22))
  tab.press_in("See it fly", "enter")
  expect tab.is_visible("Certified airworthy") and tab.is_focused(css(".blueprint"))
}

// The page saved this when it had nine skills and ten lines. Only its last four cases are kept
// here.
const nine_skills = `{"case":{"plan":{"hinge":"expenses_taxed","purpose":"spot_check",`
  + `"is_faulty":true},"employee":"emil","week":{"shifts":[`
  + `{"day":"monday","start":540,"end":930,"meal_break":30,"is_aloft":false},`
  + `{"day":"thursday","start":510,"end":1020,"meal_break":30,"is_aloft":false},`
  + `{"day":"friday","start":450,"end":960,"meal_break":30,"is_aloft":false},`
  + `{"day":"saturday","start":450,"end":960,"meal_break":30,"is_aloft":false}],`
  + `"rate":21.60,"raise":{"from":"friday","rate":23.60},"pension_percent":4,`
  + `"tax_code":"albatross","receipts":28.80}},`
  + `"work":{"hints_taken":0,"wrong_answers":[],"is_closed":true},`
  + `"progress":{"standings":[["sundays","mastered"],["raises","mastered"],["hours","mastered"],`
  + `["overtime","mastered"],["pension","mastered"],["allowance","mastered"],["bands","mastered"],`
  + `["taxable","mastered"],["expenses","mastered"]],"follow_ups":[]},"log":[`
  + `{"plan":{"hinge":"top_rate_throughout","purpose":"spot_check","is_faulty":true},`
  + `"employee":"tobias","ending":"unaided","mistakes":[]},`
  + `{"plan":{"hinge":"expenses_in_gross","purpose":"introduction","is_faulty":true},`
  + `"employee":"bram","ending":"unaided","mistakes":[]},`
  + `{"plan":{"hinge":"pension_taken_twice","purpose":"spot_check","is_faulty":false},`
  + `"employee":"ines","ending":"unaided","mistakes":[]},`
  + `{"plan":{"hinge":"expenses_taxed","purpose":"spot_check","is_faulty":true},`
  + `"employee":"emil","ending":"unaided","mistakes":[]}]}`

test "a drill that was finished with nine skills goes on to the other two, and then flies" {
  set_time_limit(120s)
  tab = open_save(nine_skills)
  expect shown(tab, ".tally p, .settlement") == "9 of 11 mastered | Emil is owed $2.88."
  tab.click("Hangar")
  expect shown(tab, ".logbook td:nth-child(3)") == "Expenses | None | Gross pay | Tax"

  tab.click("Desk")
  var credits = List<Text>()
  for _ in 0..4 {
    expect tab.count(css(".flying")) == 0
    tab.click("Next case")
    wait(1s)
    solve_open_case(tab)
    credits.push(shown(tab, ".credit"))
  }

  expect credits[..2].sorted()
    == ["Unaided! Holidays: 1 mark of 2.", "Unaided! Sick days: 1 mark of 2."]
  tab.click("See it fly")
  expect shown(tab, ".tally p") == "11 of 11 mastered" and tab.is_visible("Certified airworthy")
}
