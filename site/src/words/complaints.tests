import ../rules/samples { busy_case }
import ../rules/syllabus { Mixup }

test "a complaint is the same whether or not the payslip is faulty" (hinge: Mixup) {
  expect complaint(busy_case(hinge)) == complaint(busy_case(hinge, is_faulty: false))
}

test "a complaint leans the way that the mix-up would move the money" {
  expect complaint(busy_case(:raise_ignored)).contains("expecting more")
  expect complaint(busy_case(:raise_all_week)).contains("this much already")
}
