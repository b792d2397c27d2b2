import test_tabs { css, open_tab }
import ../helpers { correct, shown }

with test_tabs

test "a day that is worded differently, but paid the same, isn't marked" {
  tab = open_tab("/")
  correct(tab, :basic, "423.20")
  expect tab.texts(css(".differs")) == [
    "Wed 08:30–16:30 8.00 h × $18.40 = $147.20",
    "Fri 09:00–16:00 7.00 h × $18.40 = $128.80",
    "Wed 08:30–16:30 less 60 min 7.00 h × $18.40 = $128.80",
    "Fri 09:00–16:00 less 60 min 6.00 h × $18.40 = $110.40",
  ]
  expect shown(tab, ".comparison li:not(.differs) .formula")
    == "8.00 h × $18.40 = | 8.00 h × $18.40 ="
}
