import json
import test_tabs { css, open_tab, wait }
import ./helpers {
  after_solving, correct, open_case, open_drill, open_save, saved_text, shown, store_drill,
  store_save, work_out,
}
import ./rules/drill { Drill }
import ./rules/samples { sample_case }

with test_tabs

test "the drill opens with a complaint about Sunday" {
  tab = open_tab("/")
  expect tab.texts(css("blockquote")) == ["“I worked Sunday and my pay looks short.”"]
}

test "every fact that the pay depends on is on screen" {
  tab = open_case(:sunday_as_overtime)
  expect shown(tab, ".terms dt") == "Hourly rate | Pension rate | Tax code | Receipts"
  expect tab.texts(css(".terms dd")) == ["$20.00", "5%", "Heron", "$18.60"]
  expect tab.texts(css(".memo")) == ["Raised to $22.00 an hour from Thursday."]
  expect shown(tab, ".timesheet th") == "Day | In | Out | Break | Where"
  expect tab.texts(css(".timesheet td")).chunks(5).map(row => row.join(" ")) == [
    "Mon 08:00 16:15 30 min Ground",
    "Tue 07:00 17:00 30 min Aloft",
    "Thu 08:00 18:00 60 min Ground",
    "Fri 09:00 15:45 45 min Ground",
    "Sun 09:00 14:00 30 min Aloft",
  ]
}

test "the timesheet shows the days away, and says if the spell began last week" {
  var case = sample_case(:holiday_unpaid)
  tab = open_drill(Drill(case))
  expect shown(tab, ".place") == "Aloft | Holiday | Sick | Sick | Sick | Ground"
  expect tab.count(css(".memo")) == 1

  case.week.shifts.remove_range(0, 2)
  case.week.is_sick_since_last_week = true
  store_drill(tab, Drill(case))
  expect tab.texts(css(".memo"))[1] == "Off sick since last week"
  expect shown(tab, ".line-sick .amount") == "$237.25"
}

test "the opening case has the amounts that it always had, and nothing for days away" {
  expect open_tab("/").texts(css(".payslip .amount")).join(" ")
    == "$386.40 $0.00 $151.80 $0.00 $0.00 $0.00 $538.20 $26.91 $511.29 $36.13 $0.00 $475.16"
}

test "the payslip shows the fault and its knock-on effects" {
  tab = open_case(:sunday_as_overtime)
  expect tab.texts(css(".payslip .amount")).join(" ")
    == "$623.00 $78.00 $148.50 $29.00 $0.00 $0.00 $878.50 $42.48 $836.02 $125.81 $18.60 $728.81"
}

// The page saved this before it had a rule for slips. In the opening case she has taken a hint,
// paid for breaks, and typed 220.40, which it listed under `mistakes` as the case's mix-up.
const older_save = `{"case":{"plan":{"hinge":"sunday_as_overtime","purpose":"introduction",`
  + `"is_faulty":true},"employee":"odile","week":{"shifts":[`
  + `{"day":"monday","start":450,"end":960,"meal_break":30,"is_aloft":false},`
  + `{"day":"wednesday","start":510,"end":990,"meal_break":60,"is_aloft":false},`
  + `{"day":"friday","start":540,"end":960,"meal_break":60,"is_aloft":false},`
  + `{"day":"sunday","start":510,"end":900,"meal_break":60,"is_aloft":false}],`
  + `"rate":18.40,"pension_percent":5,"tax_code":"heron","receipts":0.00}},`
  + `"work":{"hints_taken":1,`
  + `"wrong_answers":[{"correction":["basic",423.20]},{"correction":["sunday",220.40]}],`
  + `"mistakes":["breaks_paid","sunday_as_overtime"],"is_closed":false},`
  + `"progress":{"standings":[["sundays","repaired_one"],["raises","repaired_one"],`
  + `["allowance","unproven"]],"follow_ups":["allowance_once"]},`
  + `"log":[{"plan":{"hinge":"sunday_as_overtime","purpose":"introduction","is_faulty":true},`
  + `"employee":"odile","ending":"unaided","mistakes":[]}]}`

test "an older save goes on with its marks, follow-ups, hints and mix-ups, and its typo is a slip" {
  tab = open_save(older_save)
  expect shown(tab, ".case-number, .hint") == "Case 2 | Hint (2 left)"

  correct(tab, :sunday, "202.40")
  tab.click("Hangar")
  expect tab.texts(css(".skills small"))[..5] == [
    "One case to go",
    "1 mix-up to put right",
    "One case to go",
    "No marks yet",
    "1 mix-up to put right",
  ]
}

test "a typo that an older save holds twice is one slip" {
  typo = `{"correction":["sunday",220.40]}`
  tab = open_save(older_save.replace(typo, "{typo},{typo}"))
  expect tab.is_visible(css(".slip"))

  correct(tab, :sunday, "202.40")
  tab.click("Hangar")
  expect tab.texts(css(".skills small"))[0] == "One case to go"
}

test "an older save's shifts are still on the ground or aloft" {
  tab = open_save(older_save.replace(`30,"is_aloft":false`, `30,"is_aloft":true`))
  for _ in 0..2 {
    expect shown(tab, ".place") == "Aloft | Ground | Ground | Ground"
    expect shown(tab, ".line-allowance .amount") == "$14.50"
    tab.click(css(".hint"))  // This saves it in today's form.
    tab.reload()
  }
}

test "a case that was saved before she could open a working can still earn its mark" {
  save =
    json.encode(Drill(sample_case(:sunday_as_overtime))).replace(`"has_seen_working":false,`, "")
  expect not save.contains("working")

  tab = open_save(save)
  correct(tab, :sunday, "198")
  expect shown(tab, ".credit") == "Unaided! Sunday work: 1 mark of 2."
}

test "a save that can't be read gives a fresh start" {
  tab = open_save(`{"case": 7}`)
  correct(tab, :sunday, "5.5 x 18.40 x 2")
  expect shown(tab, ".settlement") == "Odile is owed $41.39."
}

const lost_notice = "Your saved progress couldn’t be read, so a new drill has begun."

test "she is told that her save was lost, until her second case, and its text is kept" {
  tab = open_tab("/")
  expect not tab.is_visible(lost_notice)
  correct(tab, :sunday, "202.40")
  cut: Text = (saved_text(tab) else panic("not saved")).first_bytes(100)
  store_save(tab, cut)
  tab.reload()
  expect shown(tab, ".case-number") == "Case 1" and tab.is_visible(lost_notice)

  correct(tab, :sunday, "202.40")
  tab.click("Next case")
  expect not tab.is_visible(lost_notice)
  tab.reload()
  expect shown(tab, ".case-number") == "Case 2" and not tab.is_visible(lost_notice)
  expect tab.stored(:local, "drill.unread") == cut
}

test "however a save is spoiled, she is told just when a new drill has begun" {
  set_time_limit(120s)
  tab = open_tab("/")
  spoiled_saves: List<Text> = [
    "",
    `{"case": 7}`,
    older_save.replace("odile", "nobody"),
    older_save.replace(`"hints_taken":1`, `"hints_taken":9`),
  ]
  for spoiled in spoiled_saves {
    // A tab that is already open keeps its drill, so nothing is lost until it is reloaded.
    tab.click("Hint (no credit)")
    store_save(tab, spoiled)
    expect tab.is_visible("Hint (2 left)") and not tab.is_visible(lost_notice)
    tab.reload()
    expect tab.is_visible(lost_notice)
  }

  tab.set_storage_full(each(false, true))
  correct(tab, :sunday, "202.40")
  tab.click("Next case")
  expect shown(tab, ".case-number") == "Case 2" and not tab.is_visible(lost_notice)
}

test "the drill goes on, hints and all, when nothing can be saved" {
  tab = open_case(:sunday_as_overtime)
  tab.set_storage_full(true)
  tab.click(css(".hint"))
  correct(tab, :sunday, "198")
  expect tab.has_text(css(".credit"), "Solved with help")
}

type Move = hint | wrong_answer | solve | next_case | start_over

test "whatever another tab does, her draft and her tape go if the case does, and only then" {
  set_time_limit(120s)
  tab = open_case(:sunday_as_overtime)
  work_out(tab, "4.5 x 22")
  tab.click(css(".line-sunday"))
  tab.type("Sunday pay should be", "99 x 2")

  other = open_tab("/")
  move = each(Move.all)
  if move is :solve | :next_case | :start_over { correct(other, :sunday, "198") }
  match move {
    :hint => other.click(css(".hint"))
    :wrong_answer => other.click("This payslip is correct")
    :solve => {}
    :next_case => other.click("Next case")
    :start_over => helpers.start_over(other)
  }

  expect shown(tab, ".tape b, output") == match move {
    :hint | :wrong_answer => "99 | $198.00"
    :solve => "99"
    :next_case | :start_over => ""
  }
}

test "whichever of the desk's buttons she presses, something in view has the focus" {
  set_time_limit(120s)
  drill = after_solving(22)
  tab = open_drill(drill)
  for label in tab.texts(css("main button")) {
    store_drill(tab, drill)
    tab.reload()
    tab.press_in(css("main button", text: label), "enter")
    expect tab.is_visible(css("main :focus"))
  }
}

test "random clicking and typing breaks nothing" {
  set_time_limit(120s)
  open_tab("/").run_random_steps(60)
}

test "each stage of a case fits a small phone" {
  tab = open_case(:overtime_doubled)
  tab.resize(360, 740)
  correct(tab, :overtime, "52")
  expect not tab.overflows_horizontally(css("html"))
  correct(tab, :overtime, "78")
  wait(4s)
  expect not tab.overflows_horizontally(css("html"))
  tab.click("Hangar")
  expect not tab.overflows_horizontally(css("html"))
}
