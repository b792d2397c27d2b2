// Steps that the page tests share.
import json
import test_tabs { BrowserTab, css, open_tab }
import ./rules/drill { Drill }
import ./rules/samples { busy_case, sample_case, solve }
import ./rules/syllabus { Line, Mixup }

pub fn open_drill(drill: Drill) -> BrowserTab {
  tab = open_tab("/")
  tab.store(:local, "drill", json.encode(drill))
  tab.reload()
  tab
}

// Opens the page on a week in rules/samples.tests.
pub fn open_case(hinge: Mixup, is_faulty: Bool = true) -> BrowserTab {
  open_drill(Drill(sample_case(hinge, is_faulty: is_faulty)))
}

pub fn correct(tab: BrowserTab, line: Line, amount: Str) {
  tab.click(css("button.line-{line.name}"))
  tab.type("{line.title} should be", amount)
  tab.click("Fix it")
}

pub fn start_over(tab: BrowserTab) {
  tab.click("Hangar")
  tab.click("Start over")
  tab.click("Wipe everything")
}

// Returns the text of everything that matches, joined by " | ".
pub fn shown(tab: BrowserTab, selector: Str) -> Text { tab.texts(css(selector)).join(" | ") }

// Returns the drill of a trainee who has solved `count` cases unaided, and has the next one open.
pub fn after_solving(count: Int) -> Drill {
  var drill = Drill(busy_case(:sunday_as_overtime))
  for seed in 0..count {
    solve(edit drill)
    drill.move_on(seed)
  }

  drill
}
