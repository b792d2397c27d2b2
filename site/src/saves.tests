// Saves that older pages wrote, saves that can't be read, and a browser that can't save.
import json
import test_tabs { css, open_tab, wait }
import ./helpers { correct, open_case, open_save, saved_text, shown, solve_open_case, store_save }
import ./rules/drill { Drill }
import ./rules/samples { sample_case }

with test_tabs

// The page saved this before it had a rule for slips. In the opening case she has taken a hint,
// paid for breaks, and typed 220.40, which it listed under `mistakes` as the case's mix-up.
const older_save = `{"case":{"plan":{"hinge":"sunday_as_overtime","purpose":"introduction",`
  + `"is_faulty":true},"employee":"odile","week":{"shifts":[`
  + `{"day":"monday","start":450,"end":960,"meal_break":30,"is_aloft":false},`
  + `{"day":"wednesday","start":510,"end":990,"meal_break":60,"is_aloft":false},`
  + `{"day":"friday","start":540,"end":960,"meal_break":60,"is_aloft":false},`
  + `{"day":"sunday","start":510,"end":900,"meal_break":60,"is_aloft":false}],`
  + `"rate":18.40,"pension_percent":5,"tax_code":"heron","receipts":0.00}},`
  + `"work":{"hints_taken":1,`
  + `"wrong_answers":[{"correction":["basic",423.20]},{"correction":["sunday",220.40]}],`
  + `"mistakes":["breaks_paid","sunday_as_overtime"],"is_closed":false},`
  + `"progress":{"standings":[["sundays","repaired_one"],["raises","repaired_one"],`
  + `["allowance","unproven"]],"follow_ups":["allowance_once"]},`
  + `"log":[{"plan":{"hinge":"sunday_as_overtime","purpose":"introduction","is_faulty":true},`
  + `"employee":"odile","ending":"unaided","mistakes":[]}]}`

test "an older save goes on with its marks, follow-ups, hints and mix-ups, and its typo is a slip" {
  tab = open_save(older_save)
  expect shown(tab, ".case-number, .hint") == "Case 2 | Hint (2 left)"

  correct(tab, :sunday, "202.40")
  tab.click("Hangar")
  expect tab.texts(css(".skills small"))[..5] == [
    "One case to go",
    "1 mix-up to put right",
    "One case to go",
    "No marks yet",
    "1 mix-up to put right",
  ]
}

test "a typo that an older save holds twice is one slip" {
  typo = `{"correction":["sunday",220.40]}`
  tab = open_save(older_save.replace(typo, "{typo},{typo}"))
  expect tab.is_visible(css(".slip"))

  correct(tab, :sunday, "202.40")
  tab.click("Hangar")
  expect tab.texts(css(".skills small"))[0] == "One case to go"
}

test "an older save's shifts are still on the ground or aloft" {
  tab = open_save(older_save.replace(`30,"is_aloft":false`, `30,"is_aloft":true`))
  for _ in 0..2 {
    expect shown(tab, ".place") == "Aloft | Ground | Ground | Ground"
    expect shown(tab, ".line-allowance .amount") == "$14.50"
    tab.click(css(".hint"))  // This saves it in today's form.
    tab.reload()
  }
}

test "a case that was saved before she could open a working can still earn its mark" {
  save =
    json.encode(Drill(sample_case(:sunday_as_overtime))).replace(`"has_seen_working":false,`, "")
  expect not save.contains("working")

  tab = open_save(save)
  correct(tab, :sunday, "198")
  expect shown(tab, ".credit") == "Unaided! Sunday work: 1 mark of 2."
}

// The page saved this when it had nine skills and ten lines. Only its last four cases are kept
// here.
const nine_skills = `{"case":{"plan":{"hinge":"expenses_taxed","purpose":"spot_check",`
  + `"is_faulty":true},"employee":"emil","week":{"shifts":[`
  + `{"day":"monday","start":540,"end":930,"meal_break":30,"is_aloft":false},`
  + `{"day":"thursday","start":510,"end":1020,"meal_break":30,"is_aloft":false},`
  + `{"day":"friday","start":450,"end":960,"meal_break":30,"is_aloft":false},`
  + `{"day":"saturday","start":450,"end":960,"meal_break":30,"is_aloft":false}],`
  + `"rate":21.60,"raise":{"from":"friday","rate":23.60},"pension_percent":4,`
  + `"tax_code":"albatross","receipts":28.80}},`
  + `"work":{"hints_taken":0,"wrong_answers":[],"is_closed":true},`
  + `"progress":{"standings":[["sundays","mastered"],["raises","mastered"],["hours","mastered"],`
  + `["overtime","mastered"],["pension","mastered"],["allowance","mastered"],["bands","mastered"],`
  + `["taxable","mastered"],["expenses","mastered"]],"follow_ups":[]},"log":[`
  + `{"plan":{"hinge":"top_rate_throughout","purpose":"spot_check","is_faulty":true},`
  + `"employee":"tobias","ending":"unaided","mistakes":[]},`
  + `{"plan":{"hinge":"expenses_in_gross","purpose":"introduction","is_faulty":true},`
  + `"employee":"bram","ending":"unaided","mistakes":[]},`
  + `{"plan":{"hinge":"pension_taken_twice","purpose":"spot_check","is_faulty":false},`
  + `"employee":"ines","ending":"unaided","mistakes":[]},`
  + `{"plan":{"hinge":"expenses_taxed","purpose":"spot_check","is_faulty":true},`
  + `"employee":"emil","ending":"unaided","mistakes":[]}]}`

test "a drill that was finished with nine skills goes on to the other two, and then flies" {
  set_time_limit(120s)
  tab = open_save(nine_skills)
  expect shown(tab, ".tally p, .settlement") == "9 of 11 mastered | Emil is owed $2.88."
  tab.click("Hangar")
  expect shown(tab, ".logbook td:nth-child(3)") == "Expenses | None | Gross pay | Tax"

  tab.click("Desk")
  var credits = List<Text>()
  for _ in 0..4 {
    expect tab.count(css(".flying")) == 0
    tab.click("Next case")
    wait(1s)
    solve_open_case(tab)
    credits.push(shown(tab, ".credit"))
  }

  expect credits[..2].sorted()
    == ["Unaided! Holidays: 1 mark of 2.", "Unaided! Sick days: 1 mark of 2."]
  tab.click("See it fly")
  expect shown(tab, ".tally p") == "11 of 11 mastered" and tab.is_visible("Certified airworthy")
}

test "a save that can't be read gives a fresh start" {
  tab = open_save(`{"case": 7}`)
  correct(tab, :sunday, "5.5 x 18.40 x 2")
  expect shown(tab, ".settlement") == "Odile is owed $41.39."
}

const lost_notice = "Your saved progress couldn’t be read, so a new drill has begun."

test "she is told that her save was lost, until her second case, and its text is kept" {
  tab = open_tab("/")
  expect not tab.is_visible(lost_notice)
  correct(tab, :sunday, "202.40")
  cut: Text = (saved_text(tab) else panic("not saved")).first_bytes(100)
  store_save(tab, cut)
  tab.reload()
  expect shown(tab, ".case-number") == "Case 1" and tab.is_visible(lost_notice)

  correct(tab, :sunday, "202.40")
  tab.click("Next case")
  expect not tab.is_visible(lost_notice)
  tab.reload()
  expect shown(tab, ".case-number") == "Case 2" and not tab.is_visible(lost_notice)
  expect tab.stored(:local, "drill.unread") == cut
}

test "however a save is spoiled, she is told just when a new drill has begun" {
  set_time_limit(120s)
  tab = open_tab("/")
  spoiled_saves: List<Text> = [
    "",
    `{"case": 7}`,
    older_save.replace("odile", "nobody"),
    older_save.replace(`"hints_taken":1`, `"hints_taken":9`),
  ]
  for spoiled in spoiled_saves {
    // A tab that is already open keeps its drill, so nothing is lost until it is reloaded.
    tab.click("Hint (no credit)")
    store_save(tab, spoiled)
    expect tab.is_visible("Hint (2 left)") and not tab.is_visible(lost_notice)
    tab.reload()
    expect tab.is_visible(lost_notice)
  }

  tab.set_storage_full(each(false, true))
  correct(tab, :sunday, "202.40")
  tab.click("Next case")
  expect shown(tab, ".case-number") == "Case 2" and not tab.is_visible(lost_notice)
}

test "the drill goes on, hints and all, when nothing can be saved" {
  tab = open_case(:sunday_as_overtime)
  tab.set_storage_full(true)
  tab.click(css(".hint"))
  correct(tab, :sunday, "198")
  expect tab.has_text(css(".credit"), "Solved with help")
}
