// Marks a trainee's answer, by comparing the printed payslip with the correct one.
import json { Json }
import ./misstep { Misstep }
import ./money { Money }
import ./payslip { Payslip, can_be_worked_out }
import ./reasoning { Reasoning, fitting_methods, recognize }
import ./syllabus { Line, Mixup }
import ./week { Week }

pub type Answer = no_fault | correction(line: Line, amount: Money)

Answer is Json

pub type Verdict =
  | solved
  | missed_fault
  | knock_on  // Her line is out, but only because of a line above it.
  | sound_line(Reasoning)
  | wrong_amount(Reasoning)

pub data Attempt { answer: Answer, verdict: Verdict }

pub type Audit {
  pub readonly week: Week,
  pub readonly printed: Payslip,
  pub readonly correct: Payslip,
  pub readonly faulty_line: Line?,
}
  claim every line: Line { @correct.follows_manual(@week, line) }
  // There is at most one original fault: every other line follows the manual.
  claim every line: Line { @faulty_line == line or @printed.follows_manual(@week, line) }
  // The faulty line is out, and the manual turns what is printed above it into its right amount.
  claim if @faulty_line is some(line) {
    @is_out(line) and @printed.due(@week, line) == @correct.amount(line).units
  }
  // No line is out unless the fault is on it or above it.
  claim every line: Line {
    if @is_out(line) { @faulty_line is some(faulty) and Int(faulty) <= Int(line) }
  }

pub fn Audit.new(week: Week, fault: Misstep?) -> Audit {
  claim result.week == week and result.correct == Payslip(week, none)
  claim result.faulty_line
    == if fault is some(misstep) and hinges_on(week, misstep) {
      some(misstep.mixup.line)
    } else {
      none
    }

  // The fault is that very misstep, so the debrief names the method that made it.
  claim if fault is some(misstep) {
    result.printed.amount(misstep.mixup.line)
      == result.printed.rework(week, misstep.mixup.line, [misstep])
  }

  printed = Payslip(week, fault)
  correct = Payslip(week, none)
  proof if fault is some(misstep) {
    can_be_worked_out(week, printed, correct, misstep.mixup.line)
  }

  if fault is some(misstep)
      and printed.amount(misstep.mixup.line) != printed.rework(week, misstep.mixup.line, []) {
    return Audit { week, printed, correct, faulty_line: misstep.mixup.line }
  }

  Audit { week, printed: correct, correct, faulty_line: none }
}

pub fn Audit.is_out(self, line: Line) -> Bool { @printed.amount(line) != @correct.amount(line) }

// How much the correction adds to a line.
pub fn Audit.change(self, line: Line) -> Money { @correct.amount(line) - @printed.amount(line) }

pub fn Audit.methods_behind(
  self,
  line: Line,
  amount: Money,
  mixups: [Mixup],
) -> List<List<Misstep>> {
  fitting_methods(@week, @printed, line, amount, mixups)
}

pub fn Audit.judge(self, answer: Answer) -> Verdict {
  // Whether she is right depends only on what she can see: the week, the manual and the payslip.
  claim (result == :solved) == match answer {
    :no_fault => every line: Line { @printed.follows_manual(@week, line) }
    :correction(line, amount) =>
      not @printed.follows_manual(@week, line) and amount.units == @printed.due(@week, line)
  }

  claim (result == :knock_on)
    == (answer is :correction(line, _) and @is_out(line) and @printed.follows_manual(@week, line))

  claim (result == :missed_fault) == (answer == :no_fault and @faulty_line is not none)

  // Her reasoning is sought in what she typed and the payslip that she saw.
  claim if answer is :correction(line, amount) {
    match result {
      :wrong_amount(reasoning) => not @printed.follows_manual(@week, line)
        and reasoning == recognize(@week, @printed, line, amount)
      :sound_line(reasoning) =>
        not @is_out(line) and reasoning == recognize(@week, @printed, line, amount)
      else => true
    }
  }

  match answer {
    :no_fault => if @faulty_line is none { :solved } else { :missed_fault }
    :correction(line, amount) if @faulty_line == line => {
      if amount == @printed.rework(@week, line, []) { return :solved }
      :wrong_amount(recognize(@week, @printed, line, amount))
    }
    :correction(line, _) if @is_out(line) => :knock_on
    :correction(line, amount) => :sound_line(recognize(@week, @printed, line, amount))
  }
}

// Making this misstep would change the money on its line.
pub spec fn hinges_on(week: Week, misstep: Misstep) -> Bool {
  opaque
  correct = Payslip(week, none)
  correct.rework(week, misstep.mixup.line, [misstep]) != correct.amount(misstep.mixup.line)
}
