// What the tests of the rules share, chiefly a week whose pay was worked out by hand.
import ./audit { Answer }
import ./case { Case }
import ./drill { Drill }
import ./pacing { Plan }
import ./syllabus { Mixup }
import ./week { Day, Place, Raise, Shift, Week }

// Times are written as on a 24-hour clock, so 1615 is a quarter past four.
pub fn shift(day: Day, start: Int, end: Int, meal_break: Int, place: Place = :ground) -> Shift {
  Shift { day, start: to_minutes(start), end: to_minutes(end), meal_break, place }
}

fn to_minutes(time: Int) -> Int { time / 100 * 60 + time % 100 }

// Every rule in the manual makes a difference to this week.
pub fn busy_week() -> Week {
  Week {
    shifts: [
      shift(:monday, 800, 1615, 30),                  // 7.75 hours
      shift(:tuesday, 700, 1700, 30, place: :aloft),  // 9.5 hours
      shift(:thursday, 800, 1800, 60),                // 9 hours
      shift(:friday, 900, 1545, 45),                  // 6 hours
      shift(:sunday, 900, 1400, 30, place: :aloft),   // 4.5 hours
    ],
    rate: 20.00,
    raise: Raise { from: :thursday, rate: 22.00 },
    pension_percent: 5,
    tax_code: :heron,
    receipts: 18.60,
  }
}

pub fn busy_case(hinge: Mixup, is_faulty: Bool = true) -> Case {
  Case {
    plan: Plan { hinge, purpose: :introduction, is_faulty },
    employee: :odile,
    week: busy_week(),
  }
}

pub fn solve(edit drill: Drill) {
  audit = drill.case.audit()
  answer: Answer = if audit.faulty_line is some(line) {
    :correction(line, audit.correct.amount(line))
  } else {
    :no_fault
  }

  expect drill.answer(answer) == :solved
}
