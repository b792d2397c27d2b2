// What the page says and records after a slip. saves.tests has a slip in an older save.
import test_tabs { BrowserTab, css, open_tab, wait }
import ./helpers { DoublePress, correct, is_in_view, open_case, open_screen, press_twice, shown }
import ./rules/syllabus { Line }

with test_tabs

const slip_warning =
  "One slip is forgiven. A different unexplained amount for Sunday pay will count as a mix-up."

// Repairs the opening case, and expects it to have ended with no mark, follow-up or mix-up.
fn expect_only_a_slip(tab: BrowserTab) {
  correct(tab, :sunday, "202.40")
  expect shown(tab, ".credit") == "Solved after a wrong answer, so it earns no mark."
  wait(1s)
  tab.click("Hangar")
  expect tab.texts(css(".skills small"))[0] == "No marks yet"
  expect tab.texts(css(".logbook td"))
    == ["1", "Odile Marsh", "Sunday pay", "After a wrong answer", ""]
}

test "a slip earns no mark, sets no follow-up and puts no mix-up in the logbook" {
  set_time_limit(120s)
  tab = open_tab("/")
  correct(tab, :sunday, "220.40")
  if each(false, true) { tab.click(css(".hint")) }
  expect shown(tab, ".slip") == slip_warning
  expect_only_a_slip(tab)
}

test "wrong rounding, the correction's size, other lines and a repeat all leave a slip a slip" {
  tab = open_tab("/")
  for (line, amount) in [
    (Line.sunday, "220.40"), (Line.sunday, "202.41"), (Line.sunday, "50.60"), (Line.basic, "1.23"),
    (Line.tax, "1.23"), (Line.sunday, "220.40"),
  ] {
    correct(tab, line, amount)
    expect (line, amount, shown(tab, ".slip")) == (line, amount, slip_warning)
  }

  expect_only_a_slip(tab)
}

test "a typo that is sent by a double press is one slip, and its warning is in view" {
  set_time_limit(120s)
  (press, width, height) = each(
    (DoublePress.enter, 1366, 768),
    (DoublePress.click, 1920, 1080),
    (DoublePress.tap, 820, 1100),
  )
  tab = open_screen(width, height, has_touch: press == :tap)
  tab.click(css(".line-sunday"))
  tab.type("Sunday pay should be", "220.40")
  press_twice(tab, "Fix it", press)
  expect shown(tab, ".slip") == slip_warning and is_in_view(tab, css(".slip"), width, height)
  expect_only_a_slip(tab)
}

test "a typo is still one slip if she sends it again after a reload, as a sum" {
  tab = open_tab("/")
  correct(tab, :sunday, "220.40")
  tab.reload()
  correct(tab, :sunday, "110.20 x 2")
  expect shown(tab, ".slip") == slip_warning
  expect_only_a_slip(tab)
}

test "a different unexplained amount is the case's mix-up, even after a repeat or a reload" {
  set_time_limit(120s)
  tab = open_tab("/")
  correct(tab, :sunday, "220.40")
  if each(true, false) { correct(tab, :sunday, "220.40") } else { tab.reload() }
  for amount in ["230.00", "202.40"] { correct(tab, :sunday, amount) }
  tab.click("Next case")
  expect tab.is_visible("Follow-up: Sunday work")

  tab.click("Hangar")
  expect tab.texts(css(".skills small"))[0] == "1 mix-up to put right"
  expect shown(tab, ".logbook td:last-child")
    == "Sunday isn’t overtime. It has its own rate, which is double."
}

test "she is warned from her slip until a different unexplained amount, and at no other time" {
  tab = open_case(:sunday_as_overtime)
  for (line, amount, is_warned) in [
    (Line.basic, "1.23", false),
    (Line.sunday, "198.01", false),
    (Line.sunday, "99", false),
    (Line.sunday, "189", true),
    (Line.tax, "1.23", true),
    (Line.sunday, "189", true),
    (Line.sunday, "190", false),
    (Line.sunday, "189", false),
  ] {
    correct(tab, line, amount)
    expect (amount, tab.is_visible(css(".slip"))) == (amount, is_warned)
  }
}
