import test_tabs { BrowserTab, css, open_tab }
import ../helpers { correct, shown, store_drill }
import ../rules/drill { Drill }
import ../rules/samples { sample_case, solve }
import ../rules/syllabus { Mixup }

with test_tabs

test "a day that is worded differently, but paid the same, isn't marked" {
  tab = open_tab("/")
  correct(tab, :basic, "423.20")
  expect tab.texts(css(".differs")) == [
    "Wed 08:30–16:30 8.00 h × $18.40 = $147.20",
    "Fri 09:00–16:00 7.00 h × $18.40 = $128.80",
    "Wed 08:30–16:30 less 60 min 7.00 h × $18.40 = $128.80",
    "Fri 09:00–16:00 less 60 min 6.00 h × $18.40 = $110.40",
  ]
  expect shown(tab, ".comparison li:not(.differs) .formula")
    == "8.00 h × $18.40 = | 8.00 h × $18.40 ="
}

// Returns each row's first word, which names its day, line or tank, and then its figures.
fn read_rows(tab: BrowserTab, side: Str) -> List<Text> {
  var rows = List<Text>()
  for at, text in tab.texts(css("{side} li")) {
    rows.push("{text.cut(' ').0} {shown(tab, "{side} li:nth-child({at + 1}) .figure")}")
  }

  rows
}

test "for every mix-up, a row is marked just if its figures differ or the other method lacks it" {
  set_time_limit(120s)
  tab = open_tab("/")
  for mixup in Mixup.all {
    // The receipts come to the same as the allowance, so equal figures don't make two rows one.
    var case = sample_case(mixup)
    case.week.receipts = 29.00
    var drill = Drill(case)
    solve(edit drill)
    store_drill(tab, drill)
    expect shown(tab, ".lesson") == lesson(mixup) and tab.count(css(".differs")) > 0

    (wrong, proper) = (read_rows(tab, ".wrong"), read_rows(tab, ".proper"))
    for (side, rows) in [(".wrong", copy wrong), (".proper", copy proper)] {
      for at, row in rows {
        is_marked = tab.count(css("{side} .differs:nth-child({at + 1})")) == 1
        expect (row, is_marked) == (row, not (wrong.has(row) and proper.has(row)))
      }
    }
  }
}
