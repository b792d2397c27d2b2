import test_tabs { BrowserTab, css, open_tab, wait }
import ../desk { opening_seed }
import ../helpers { correct, open_case, open_drill, shown, solve_open_case }
import ../rules/case { Case }
import ../rules/samples { solve }

with test_tabs

// She paid the opening case's Sunday like any other day, and her follow-up is a correct payslip.
fn correct_follow_up() -> Drill {
  var drill = Drill(Case.opening(opening_seed))
  _ = drill.answer(:correction(:sunday, 101.20))
  solve(edit drill)
  drill.move_on(2)
  expect drill.progress.follow_ups == [:sunday_as_weekday] and not drill.case.plan.is_faulty
  drill
}

test "passing a correct payslip leaves her follow-up open, and the repair after it clears it" {
  set_time_limit(120s)
  tab = open_drill(correct_follow_up())
  tab.click("This payslip is correct")
  expect shown(tab, ".credit")
    == "You were right, but it takes a repair to clear the follow-up. "
      + "This earns no mark and costs none. Next is a fresh case on “Sunday work”."
  tab.click("Hangar")
  expect tab.texts(css(".skills small"))[0] == "1 mix-up to put right"
  expect tab.count(css(".earned")) == 0

  if each(true, false) { tab.reload() } else { tab.click("Desk") }
  tab.click("Next case")
  expect tab.is_visible("Follow-up: Sunday work")
  solve_open_case(tab)
  expect shown(tab, ".diagnosis") == "The payslip paid Sunday like any other day."
  expect shown(tab, ".credit") == "Unaided! Sunday work: 1 mark of 2."
}

// Goes on to a follow-up on Sunday pay and repairs it, passing a correct payslip if one comes
// first.
fn repair_follow_up(tab: BrowserTab) {
  for _ in 0..2 {
    tab.click("Next case")
    wait(1s)
    solve_open_case(tab)
    if shown(tab, ".stamp") == "Repaired" { return }
  }
}

test "of two mix-ups in one skill, the newer comes first, and only the last repair earns a mark" {
  set_time_limit(120s)
  tab = open_tab("/")
  correct(tab, :sunday, "101.20")
  tab.click("This payslip is correct")
  correct(tab, :sunday, "202.40")
  tab.click("Hangar")
  expect tab.texts(css(".skills small"))[0] == "2 mix-ups to put right"

  tab.click("Desk")
  repair_follow_up(tab)
  expect shown(tab, ".diagnosis") == "The payslip paid Sunday at time and a half."
  expect shown(tab, ".credit")
    == "Unaided! That mix-up is put right. Next is a fresh case on “Sunday work”."
  expect tab.count(css(".model .marks-0")) == 11

  repair_follow_up(tab)
  expect shown(tab, ".diagnosis") == "The payslip paid Sunday like any other day."
  expect shown(tab, ".credit") == "Unaided! Sunday work: 1 mark of 2."
}

test "a case that is solved with a hint is settled as usual, and leaves nothing to remember" {
  tab = open_tab("/")
  tab.click("Hint (no credit)")
  correct(tab, :sunday, "202.40")
  expect shown(tab, ".settlement") == "Odile is owed $41.39."
  expect shown(tab, ".reply") == "“I knew it. Thank you! There’s a bun on your desk.”"
  tab.click("Hangar")
  expect tab.texts(css(".logbook td")) == ["1", "Odile Marsh", "Sunday pay", "With help", ""]
}

test "passing a correct payslip shows its trap, and leaves a repair to go" {
  tab = open_case(:waiting_day_paid, is_faulty: false)
  tab.click("This payslip is correct")
  expect shown(tab, ".note h2") == "The trap in this one"
  expect shown(tab, ".wrong :is(h3, .total)") == "The tempting method | Sick pay $237.25"
  tab.click("Hangar")
  expect shown(tab, ".skills li:has(.earned) :is(strong, small)") == "Sick days | One repair to go"
}
