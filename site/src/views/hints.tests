import test_tabs { css, open_tab }
import ../helpers { correct, open_case, shown }

with test_tabs

test "three hints lead to the answer, in the same words for a correct payslip" {
  tab = open_case(:pension_on_gross, is_faulty: each(true, false))
  tab.click("Hint (no credit)")
  expect shown(tab, "#hints li") == "If anything is wrong, it starts at line 8, Pension."
  tab.click("Hint (2 left)")
  expect tab.has_text(css("#hints"), "the pension leaves out") and shown(tab, ".total") == ""
  tab.click("Hint (1 left)")
  expect shown(tab, ".proper li")
    == "Gross pay less aloft allowance and sick pay 5% of $899.00 = $44.95"
  expect tab.is_disabled("Hint (0 left)")
}

test "a hinted answer earns no mark, even after a reload" {
  tab = open_case(:sunday_as_overtime)
  tab.click("Hint (no credit)")
  tab.reload()
  correct(tab, :sunday, "198")
  expect shown(tab, ".credit") == "Solved with help, so it earns no mark and costs none."
}

test "a hint that is taken in another tab counts too" {
  tab = open_case(:sunday_as_overtime)
  open_tab("/").click("Hint (no credit)")
  correct(tab, :sunday, "198")
  expect tab.has_text(css(".credit"), "Solved with help")
}
