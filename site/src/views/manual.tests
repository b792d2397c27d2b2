import test_tabs { css, open_tab }

with test_tabs

// These are the words that rules/pencil.tests was written from.
test "the manual states each rule with the numbers that it takes" {
  tab = open_tab("/")
  expect tab.texts(css(".dials span")) == ["15 min 0.25 h", "30 min 0.50 h", "45 min 0.75 h"]
  expect tab.has_text(css("#rule-basic"), "The first 8 paid hours of each day, Monday to Saturday")
  expect tab.has_text(css("#rule-overtime"), "past 8 in any one day, Monday to Saturday, at 1.5 ×")
  expect tab.has_text(css("#rule-sunday"), "Every paid hour on a Sunday, at 2 ×")
  expect tab.has_text(css("#rule-allowance"), "$14.50 for each shift worked aloft")
  expect tab.has_text(css("#rule-pension"), "on gross pay less the aloft allowance")
  expect tab.has_text(css("#rule-tax"), "The next $400.00 is taxed at 10%, and any more at 30%.")
  expect tab.has_text(css("#rule-take_home"), "Gross pay, less pension and tax, plus expenses.")
  expect tab.texts(css(".codes dt")) == ["Wren", "Heron", "Albatross"]
  expect tab.texts(css(".codes dd")) == ["$100.00", "$150.00", "$220.00"]
}

test "on a phone the manual is in a drawer" {
  tab = open_tab("/")
  tab.resize(390, 800)
  expect not tab.is_visible("Clerk’s Workshop Manual")
  tab.click("Manual")
  expect tab.is_visible("Clerk’s Workshop Manual")
  tab.click("Close")
  expect not tab.is_visible("Clerk’s Workshop Manual")
}
