// Runs the payroll for one week, with at most one fault.
import ./deductions
import ./earnings
import ./misstep { Misstep }
import ./money { Money }
import ./rulebook
import ./syllabus { Line }
import ./week { Week }
import ./working { Step, total, total_cents }

pub type Payslip { pub readonly amounts: List<Money> } where amounts.size == Line.all.size

// The fault is made on its own line and on no other. So every other line is just what the manual
// makes of the lines that are printed above it.
pub fn Payslip.new(week: Week, fault: Misstep?) -> Payslip {
  claim every line: Line {
    fault?.mixup.line == line or result.follows_manual(week, line)
  }

  claim if fault is some(misstep) {
    result.amount(misstep.mixup.line) == result.rework(week, misstep.mixup.line, [misstep])
  }

  var amounts = List<Money>()
  for line in Line.all {
    amounts.push(total(work_out(week, line, amounts, method_for(line, fault))))
  }

  payslip = Payslip { amounts }
  prove every line: Line {
    fault?.mixup.line == line or payslip.follows_manual(week, line)
  } by {
    unfold payslip.follows_manual(week, line)
  }

  payslip
}

pub fn Payslip.amount(self, line: Line) -> Money { @amounts[Int(line)] }

// What someone who used `method` would write down for a line, taking the lines above it on trust.
pub fn Payslip.working(self, week: Week, line: Line, method: [Misstep]) -> List<Step> {
  work_out(week, line, @amounts[..Int(line)], method)
}

pub fn Payslip.rework(self, week: Week, line: Line, method: [Misstep]) -> Money {
  claim if method.is_empty() { result.units == @due(week, line) }

  total(@working(week, line, method))
}

fn method_for(line: Line, fault: Misstep?) -> List<Misstep> {
  if fault is some(misstep) and misstep.mixup.line == line { [misstep] } else { [] }
}

fn work_out(week: Week, line: Line, above: [Money], method: [Misstep]) -> List<Step> {
  claim if method.is_empty() and above.size >= Int(line) {
    total_cents(result) == rulebook.due(week, line, above)
  }

  match line {
    :basic => earnings.basic(week, method)
    :overtime => earnings.overtime(week, method)
    :sunday => earnings.sunday(week, method)
    :allowance => earnings.allowance(week, method)
    :holiday => earnings.holiday(week, method)
    :sick => earnings.sick(week, method)
    :gross => deductions.gross(week, above, method)
    :pension => deductions.pension(week, above, method)
    :taxable => deductions.taxable(above, method)
    :tax => deductions.tax(week, above, method)
    :expenses => deductions.expenses(week, method)
    :take_home => deductions.take_home(above, method)
  }
}

// The cents that the manual gives for a line, taking the lines above it on trust.
pub spec fn Payslip.due(self, week: Week, line: Line) -> Int {
  rulebook.due(week, line, @amounts[..Int(line)])
}

pub spec fn Payslip.follows_manual(self, week: Week, line: Line) -> Bool {
  opaque
  @amount(line).units == @due(week, line)
}

// If the lines above `line` follow the manual, they match the correct payslip, and the manual turns
// them into the right amount for `line`. So a trainee can solve a case from the faulty payslip.
pub proof fn can_be_worked_out(week: Week, printed: Payslip, correct: Payslip, line: Line) {
  require every other: Line { correct.follows_manual(week, other) }
  require every above: Line {
    Int(above) >= Int(line) or printed.follows_manual(week, above)
  }

  claim printed.amounts[..Int(line)] == correct.amounts[..Int(line)]
  claim printed.due(week, line) == correct.amount(line).units
  decreases Int(line)

  if Int(line) > 0 {
    previous = Line.all[Int(line) - 1]
    can_be_worked_out(week, printed, correct, previous)
  }
}

// The page refuses a negative amount, so the right answer must never be one. Nor may the pension
// and the tax ever eat into a refund.
pub proof fn nothing_is_negative(week: Week, correct: Payslip) {
  require week.receipts >= 0
  require every line: Line { correct.follows_manual(week, line) }
  claim every line: Line { correct.amount(line) >= 0 }
  claim correct.amount(:take_home) >= week.receipts

  // The pension is a share of these earnings, and the tax is a share of what is left.
  rulebook.earnings_are_never_negative(week)
  prove correct.follows_manual(week, :gross)
    and correct.amount(:gross) >= correct.amount(:allowance) + correct.amount(:sick)
}
