// Steps that the page tests share.
import json
import test_tabs { BrowserTab, css, open_blank_tab, open_tab, wait }
import ./rules/drill { Drill }
import ./rules/samples { right_answer, sample_case, solve }
import ./rules/syllabus { Line, Mixup }

const save_key = "drill"

pub fn saved_text(tab: BrowserTab) -> Text? { tab.stored(:local, save_key) }

pub fn saved_drill(tab: BrowserTab) -> Drill {
  json.decode<Drill>(saved_text(tab) else panic("not saved"))
}

// Saves as another tab would. If that isn't heard, this tab falls behind.
pub fn store_save(tab: BrowserTab, save: Str, is_heard: Bool = true) {
  tab.store(:local, save_key, save, is_heard: is_heard)
}

pub fn store_drill(tab: BrowserTab, drill: Drill, is_heard: Bool = true) {
  store_save(tab, json.encode(drill), is_heard: is_heard)
}

pub fn open_save(save: Str) -> BrowserTab {
  tab = open_tab("/")
  store_save(tab, save)
  tab.reload()
  tab
}

pub fn open_drill(drill: Drill) -> BrowserTab { open_save(json.encode(drill)) }

// Opens the page on a week in rules/samples.tests.
pub fn open_case(hinge: Mixup, is_faulty: Bool = true) -> BrowserTab {
  open_drill(Drill(sample_case(hinge, is_faulty: is_faulty)))
}

// Opens the opening case in a window of this size.
pub fn open_screen(width: Int, height: Int, has_touch: Bool = false) -> BrowserTab {
  tab = open_blank_tab()
  if has_touch { tab.add_touch_screen() }
  tab.resize(width, height)
  tab.visit("/")
  tab
}

pub fn is_in_view(tab: BrowserTab, target: Str, width: Int, height: Int) -> Bool {
  box = tab.bounding_box(target)
  box.x >= 0.0
    and box.y >= 0.0
    and box.x + box.width <= F64(width)
    and box.y + box.height <= F64(height)
}

pub type DoublePress = enter | click | tap

// Presses a button twice in quick succession, and then lets the page settle.
pub fn press_twice(tab: BrowserTab, button: Str, press: DoublePress) {
  match press {
    :enter => {
      tab.press_in(button, "enter")
      tab.press("enter")
    }
    :click => tab.double_click(button)
    :tap => for _ in 0..2 { tab.tap(button) }
  }

  wait(1s)
}

pub fn correct(tab: BrowserTab, line: Line, amount: Str) {
  tab.click(css("button.line-{line.name}"))
  tab.type("{line.title} should be", amount)
  tab.click("Fix it")
}

pub fn solve_open_case(tab: BrowserTab) {
  match right_answer(saved_drill(tab).case) {
    :correction(line, amount) => correct(tab, line, amount.text())
    :no_fault => tab.click("This payslip is correct")
  }
}

pub fn work_out(tab: BrowserTab, sum: Str) {
  tab.type("Sum to work out", sum)
  tab.press("enter")
}

pub fn start_over(tab: BrowserTab) {
  tab.click("Hangar")
  tab.click("Start over")
  tab.click("Wipe everything")
}

// Returns the text of everything that matches, joined by " | ".
pub fn shown(tab: BrowserTab, selector: Str) -> Text { tab.texts(css(selector)).join(" | ") }

// Returns the drill of a trainee who has solved `count` cases unaided, and has the next one open.
pub fn after_solving(count: Int) -> Drill {
  var drill = Drill(sample_case(:sunday_as_overtime))
  for seed in 0..count {
    solve(edit drill)
    drill.move_on(seed)
  }

  drill
}
