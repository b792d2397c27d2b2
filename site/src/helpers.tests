// Steps that the page tests share.
import json
import test_tabs { BrowserTab, css, open_tab }
import ./rules/drill { Drill }
import ./rules/samples { busy_case }
import ./rules/syllabus { Mixup }

pub fn open_drill(drill: Drill) -> BrowserTab {
  tab = open_tab("/")
  tab.store(:local, "drill", json.encode(drill))
  tab.reload()
  tab
}

// Opens the page on the week in rules/samples.tests.
pub fn open_case(hinge: Mixup, is_faulty: Bool = true) -> BrowserTab {
  open_drill(Drill(busy_case(hinge, is_faulty: is_faulty)))
}
