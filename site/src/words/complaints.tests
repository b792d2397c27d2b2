import ../rules/samples { busy_case }
import ../rules/syllabus { Mixup }

test "a complaint is the same whether or not the payslip is faulty" (hinge: Mixup) {
  expect complaint(busy_case(hinge)) == complaint(busy_case(hinge, is_faulty: false))
}

test "a complaint leans the way that the mix-up would move the money" {
  expect complaint(busy_case(:raise_ignored)).contains("expecting more")
  expect complaint(busy_case(:raise_all_week)).contains("this much already")
}

test "a spot check's complaint doesn't say which rule is in question" {
  var raise = busy_case(:raise_ignored), tax = busy_case(:nothing_tax_free)
  expect complaint(raise) != complaint(tax)
  raise.plan.purpose = :spot_check
  tax.plan.purpose = :spot_check
  expect complaint(raise) == complaint(tax)
}
