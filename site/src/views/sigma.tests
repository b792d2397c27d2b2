import test_tabs { BrowserTab, css, open_tab, wait }
import ../helpers {
  DoublePress, after_solving, correct, is_in_view, open_case, open_drill, open_screen, press_twice,
  saved_text, shown, start_over, store_drill, work_out,
}
import ../rules/drill { Drill }
import ../rules/samples { sample_case, shift, solve }
import ../rules/week { Day }

with test_tabs

// Returns the rows and total of each working that is open on the payslip.
fn read_working(tab: BrowserTab) -> List<Text> { tab.texts(css(".working :is(li, .total)")) }

test "a repaired payslip's workings open one at a time, until the next case" {
  tab = open_tab("/")
  correct(tab, :sunday, "202.40")
  tab.click("Working for Tax")
  expect read_working(tab) == [
    "Free tank, code Heron 0% of $150.00 = $0.00",
    "Low tank 10% of $400.00 = $40.00",
    "Overflow 30% of $9.36 = $2.81",
    "Tax $42.81",
  ]
  expect tab.count(css(".working .differs")) == 0

  tab.click("Working for Take-home pay")
  expect read_working(tab) == [
    "Gross pay $588.80",
    "Pension −$29.44",
    "Tax −$42.81",
    "Expenses $0.00",
    "Take-home pay $516.55",
  ]

  tab.click("Working for Overtime")
  expect read_working(tab) == ["Nothing on the timesheet earns this.", "Overtime $0.00"]
  expect shown(tab, ".credit") == "Unaided! Sunday work: 1 mark of 2."

  tab.click("Next case")
  expect read_working(tab).is_empty() and tab.is_visible("Hint (no credit)")
}

test "a working keeps her draft and her tape, and changes with the repair" {
  tab = open_tab("/")
  work_out(tab, "5.5 x 18.40")
  correct(tab, :sunday, "220.40")
  tab.type("Sunday pay should be", "202.4")
  amounts = shown(tab, ".payslip .amount")

  before: List<Text> = [
    "Gross pay less aloft allowance and sick pay 5% of $538.20 = $26.91",
    "Pension $26.91",
  ]
  for is_open in [true, false, true] {
    tab.click("Working for Pension")
    expect if is_open { read_working(tab) == before } else { read_working(tab).is_empty() }
    expect tab.value("Sunday pay should be") == "202.4" and shown(tab, ".tape b") == "101.2"
    expect shown(tab, ".payslip .amount") == amounts
  }

  tab.click("Fix it")
  expect read_working(tab)
    == ["Gross pay less aloft allowance and sick pay 5% of $588.80 = $29.44", "Pension $29.44"]
  expect shown(tab, ".credit") == "Solved after a wrong answer, so it earns no mark."
}

test "the workings follow a repair of sick pay, and the debrief is as it was" {
  tab = open_case(:waiting_day_paid)
  correct(tab, :sick, "162.25")
  tab.click("Working for Gross pay")
  expect read_working(tab) == [
    "Basic pay $160.00", "Overtime $30.00", "Sunday pay $176.00", "Aloft allowance $14.50",
    "Holiday pay $160.00", "Sick pay $162.25", "Gross pay $702.75",
  ]

  tab.click("Working for Pension")
  expect read_working(tab)
    == ["Gross pay less aloft allowance and sick pay 5% of $526.00 = $26.30", "Pension $26.30"]

  tab.click("Working for Tax")
  expect read_working(tab) == [
    "Free tank, code Heron 0% of $150.00 = $0.00",
    "Low tank 10% of $400.00 = $40.00",
    "Overflow 30% of $126.45 = $37.94",
    "Tax $77.94",
  ]
  expect shown(tab, ".comparison .total") == "Sick pay $237.25 | Sick pay $162.25"
}

test "a payslip that she has passed has workings for its days away" {
  tab = open_case(:waiting_day_paid, is_faulty: false)
  tab.click("This payslip is correct")
  tab.click("Working for Sick pay")
  expect read_working(tab) == [
    "Wed, waiting day $0.00",
    "Fri 08:00–15:15 less 30 min 6.75 h × $22.00 × 0.5 = $74.25",
    "Sat 08:00–17:30 less 30 min, first 8 h 8.00 h × $22.00 × 0.5 = $88.00",
    "Sick pay $162.25",
  ]

  tab.click("Working for Holiday pay")
  expect read_working(tab)
    == ["Tue 08:00–18:30 less 60 min, first 8 h 8.00 h × $20.00 = $160.00", "Holiday pay $160.00"]
}

test "any line's working is help on an open case, even after a reload or in another tab" {
  tab = open_tab("/")
  expect tab.has_text(css(".sigma-key"), "counts as a hint and earns no mark")
  looker = if each(true, false) { tab } else { open_tab("/") }
  looker.click(each("Working for Sunday pay", "Working for Expenses"))
  looker.click("Show it")
  looker.reload()
  expect tab.is_visible("Hint (3 left)") and tab.count(css("#hints")) == 0

  correct(tab, :sunday, "202.40")
  expect shown(tab, ".credit") == "Solved with help, so it earns no mark and costs none."
}

const unaided_credit = "Unaided! Sunday work: 1 mark of 2."

test "on a phone, Σ says its cost in view, and backing out keeps her draft, her tape and the mark" {
  tab = open_screen(390, 740, has_touch: true)
  work_out(tab, "5.5 x 18.40")
  tab.tap(css(".line-sunday"))
  tab.type("Sunday pay should be", "202.4")
  tab.tap("Working for Sunday pay")
  wait(1s)
  expect read_working(tab).is_empty()
  expect tab.texts(css(".question p")) == [
    "Show the working for Sunday pay?",
    "It counts as a hint, so this case will earn no mark and clear no follow-up.",
  ]
  expect is_in_view(tab, css(".question"), 390, 740)

  tab.tap("Not now")
  wait(1s)
  expect tab.count(css(".question, .working")) == 0
  expect tab.value("Sunday pay should be") == "202.4" and shown(tab, ".tape b") == "101.2"
  tab.tap("Fix it")
  expect shown(tab, ".credit") == unaided_credit

  wait(1s)
  tab.tap("Working for Sunday pay")
  expect shown(tab, ".question, .working .total") == "Sunday pay $202.40"
}

test "no double press on any line's Σ shows a working or loses the mark" {
  set_time_limit(120s)
  (press, width, height) = each(
    (DoublePress.enter, 1366, 768),
    (DoublePress.click, 1920, 1080),
    (DoublePress.tap, 390, 740),
  )
  tab = open_screen(width, height, has_touch: press == :tap)
  for line in Line.all {
    press_twice(tab, "Working for {line.title}", press)
    expect read_working(tab).is_empty() and is_in_view(tab, css(".question"), width, height)

    // Nor could a slower second press land on her yes, however the page had scrolled.
    yes = tab.bounding_box("Show it")
    expect yes.x + yes.width < tab.bounding_box("Working for {line.title}").x
    tab.press("escape")
  }

  correct(tab, :sunday, "202.40")
  expect shown(tab, ".credit") == unaided_credit
}

test "once she agrees, Σ is a hint and opens at once, until the next case" {
  tab = open_tab("/")
  tab.click("Working for Pension")
  expect read_working(tab).is_empty()
  tab.click("Show it")
  expect read_working(tab)
    == ["Gross pay less aloft allowance and sick pay 5% of $538.20 = $26.91", "Pension $26.91"]
  tab.click("Working for Tax")
  expect shown(tab, ".question, .working .total") == "Tax $36.13"

  tab.reload()
  correct(tab, :sunday, "202.40")
  expect shown(tab, ".credit") == "Solved with help, so it earns no mark and costs none."
  tab.click("Next case")
  wait(1s)
  tab.click("Working for Tax")
  expect tab.is_visible("Show the working for Tax?") and read_working(tab).is_empty()
}

type Distraction = escape | not_now | tab_away | pick | add_up | hangar | reload | other_tab

test "the question goes if she backs out or does something else, and has cost her nothing" {
  set_time_limit(120s)
  tab = open_tab("/")
  for distraction in Distraction.all {
    tab.click("Working for Sunday pay")
    expect tab.is_visible("Show the working for Sunday pay?")
    match distraction {
      :escape => tab.press("escape")
      :not_now => for key in ["tab", "enter"] { tab.press(key) }
      :tab_away => for _ in 0..3 { tab.press("tab") }
      :pick => tab.click(css(".line-basic"))
      :add_up => tab.type("Sum to work out", "1")
      :hangar => for room in ["Hangar", "Desk"] { tab.click(room) }
      :reload => tab.reload()
      :other_tab => store_drill(tab, Drill(sample_case(:sunday_as_overtime)))
    }

    wait(1s)
    expect (distraction, tab.count(css(".question, .working"))) == (distraction, 0)
    expect tab.is_focused("Working for Sunday pay") == (distraction is :escape | :not_now)
    expect tab.is_visible("Hint (no credit)")
    expect distraction == :other_tab or saved_text(tab) is none
  }
}

test "another Σ takes over the question, and her yes opens that line" {
  tab = open_tab("/")
  for line in [Line.tax, :basic] { tab.click("Working for {line.title}") }
  expect shown(tab, ".question strong") == "Show the working for Basic pay?"
  tab.click("Show it")
  expect shown(tab, ".question, .working .total") == "Basic pay $386.40"
}

test "after a hint or a wrong answer, Σ opens at once" {
  tab = open_tab("/")
  tab.click(each("Hint (no credit)", "This payslip is correct"))
  tab.click("Working for Tax")
  expect shown(tab, ".question, .working .total") == "Tax $36.13"
}

test "Σ in a tab that has fallen behind can't lose the mark of a case that she hasn't seen" {
  tab = open_case(:sunday_as_overtime)
  has_hint = each(true, false)
  tab.click(if has_hint { "Hint (no credit)" } else { "Working for Tax" })
  store_drill(tab, after_solving(1), is_heard: false)
  tab.click(if has_hint { "Working for Tax" } else { "Show it" })
  expect read_working(tab).is_empty()
  tab.reload()
  expect shown(tab, ".case-number, .hint") == "Case 2 | Hint (no credit)"
}

test "a double click leaves a working open, where Σ has nothing to ask" {
  tab = open_tab("/")
  correct(tab, :sunday, "202.40")
  press_twice(tab, "Working for Pension", :click)
  expect shown(tab, ".working .total") == "Pension $29.44"
}

test "a new case closes the working, whichever tab begins it" {
  tab = open_drill(after_solving(1))
  mover = if each(true, false) { tab } else { open_tab("/") }
  tab.click("Working for Tax")
  tab.click("Show it")
  expect tab.count(css(".working")) == 1

  start_over(mover)
  expect tab.count(css(".working")) == 0 and tab.is_visible("Hint (no credit)")

  // Nor does it come back once the new case's workings may be shown.
  other = open_tab("/")
  other.click("Working for Pension")
  other.click("Show it")
  expect tab.count(css(".working")) == 0
}

test "the keyboard opens and closes a working, and keeps its place" {
  tab = open_tab("/")
  tab.press_in(css(".line-sunday"), "tab")
  for key in ["enter", "tab", "tab", "enter"] { tab.press(key) }
  expect shown(tab, ".working .total") == "Sunday pay $202.40"
  expect tab.attribute("Working for Sunday pay", "aria-expanded") == "true"

  tab.press("space")
  expect read_working(tab).is_empty() and tab.is_focused("Working for Sunday pay")
  expect tab.attribute("Working for Sunday pay", "aria-expanded") == "false"
}

// Opens a working from a button that is only just on screen, so that the page has to scroll.
fn expect_comes_into_view(tab: BrowserTab, line: Line, bottom: F64) {
  button = "Working for {line.title}"
  tab.focus(button)
  start = tab.bounding_box(button)
  tab.scroll_by(button, 0.0, start.y + start.height - bottom)
  wait(1s)
  tab.press("enter")
  wait(1s)

  working = tab.bounding_box(css(".working"))
  expect tab.bounding_box(button).y >= 0.0 and working.y + working.height <= bottom
  for part in ["html", ".working ul"] { expect not tab.overflows_horizontally(css(part)) }
}

test "on a phone, a working comes into view above the manual's bar, with no sideways scrolling" {
  set_time_limit(120s)
  tab = open_case(:waiting_day_paid, is_faulty: false)
  tab.resize(390, 740)
  tab.click("This payslip is correct")
  wait(1s)
  for line in [Line.sick, :holiday] {
    expect_comes_into_view(tab, line, tab.bounding_box("Manual").y)
  }
}

// Seven long days aloft make the longest workings, and amounts of over $1,000.
fn longest_drill() -> Drill {
  var case = sample_case(:raise_ignored)
  case.week.shifts = Day.all.map(day => shift(day, 700, 1900, 45, place: :aloft))
  Drill(case)
}

test "the longest workings come into view on a small phone and a laptop" {
  set_time_limit(120s)
  (width, height, bottom) = each((360, 640, 596.0), (1366, 768, 768.0))
  var drill = longest_drill()
  drill.look_at_working(agreed_on: copy drill.case)
  tab = open_drill(drill)
  tab.resize(width, height)
  for line in [Line.overtime, :sunday, :tax, :take_home] {
    expect_comes_into_view(tab, line, bottom)
  }
}

test "the buttons for the workings add nothing to the payslip's height on a laptop" {
  set_time_limit(120s)
  var drill = longest_drill()
  if each(false, true) { solve(edit drill) }
  tab = open_drill(drill)
  for width in [1152, 1366] {
    tab.resize(width, 768)

    // Eleven lines of 2.2rem and one of 2.6rem, as there were before it had those buttons.
    expect tab.bounding_boxes(css(".payslip-row")).sum(row => row.height) <= 428.8
    expect tab.bounding_box(css(".payslip")).height <= 608.0
  }
}
