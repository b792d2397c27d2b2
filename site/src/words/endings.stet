// What is said when a case closes. `owed` is what the correction adds to take-home pay.
import ../rules/drill { Drill }
import ../rules/money { Money, dollars }
import ../rules/staff { Employee }

const paid_more: List<Text> = [
  "I knew it. Thank you! There’s a bun on your desk.",
  "That’s more like it. I’ll name a rivet after you.",
  "Thank you. I take back what I said in the canteen.",
  "Lovely. The cat eats this week after all.",
]

const paid_less: List<Text> = [
  "Easy come, easy go. Better to know now.",
  "I should have kept quiet. Thanks all the same.",
  "Ah, well. The hat goes back to the shop.",
]

const paid_the_same: List<Text> = [
  "So it was my sums that were out. Thanks for looking.",
  "Right to the cent? Well, that’s a weight off.",
  "I stand corrected, which is more than the payslip needed.",
]

pub fn settlement(employee: Employee, owed: Money) -> Text {
  name = employee.first_name()
  if owed > 0 { return "{name} is owed {dollars(owed)}." }
  if owed < 0 { return "{name} was overpaid by {dollars(-owed)}." }
  "{name} was paid correctly."
}

pub fn reply(employee: Employee, owed: Money) -> Text {
  choices = if owed > 0 { paid_more } else if owed < 0 { paid_less } else { paid_the_same }
  choices[Int(employee) % choices.size]
}

pub fn credit(drill: Drill) -> Text {
  earned = match drill.ending() {
    :unaided if drill.owes_repair() =>
      "You were right, but it takes a repair to clear the follow-up. "
        + "This earns no mark and costs none."
    :unaided => unaided_credit(drill)
    :helped => "Solved with help, so it earns no mark and costs none."
    :retried => "Solved after a wrong answer, so it earns no mark."
  }

  next = drill.progress.follow_ups.last() else return earned
  "{earned} Next is a fresh case on “{next.skill.title}”."
}

fn unaided_credit(drill: Drill) -> Text {
  skill = drill.case.plan.hinge.skill
  match drill.progress.standing(skill) {
    :unproven => "Unaided! That mix-up is put right."
    :passed_one | :repaired_one => "Unaided! {skill.title}: 1 mark of 2."
    :mastered if drill.progress.is_complete() =>
      "Unaided! Every skill is mastered. Look in the hangar."
    :mastered => "Unaided! {skill.title}: mastered."
  }
}
