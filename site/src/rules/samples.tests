// What the tests of the rules share, chiefly two weeks whose pay was worked out by hand.
import ./audit { Answer }
import ./case { Case }
import ./drill { Drill }
import ./misstep { ways_to_make }
import ./pacing { Plan }
import ./syllabus { Mixup }
import ./week { Day, Place, Raise, Shift, Week }

// Times are written as on a 24-hour clock, so 1615 is a quarter past four.
pub fn shift(day: Day, start: Int, end: Int, meal_break: Int, place: Place = :ground) -> Shift {
  Shift { day, start: to_minutes(start), end: to_minutes(end), meal_break, place }
}

fn to_minutes(time: Int) -> Int { time / 100 * 60 + time % 100 }

// Every rule in the manual makes a difference to this week, apart from those on days away.
pub fn busy_week() -> Week {
  Week {
    shifts: [
      shift(:monday, 800, 1615, 30),                  // 7.75 hours
      shift(:tuesday, 700, 1700, 30, place: :aloft),  // 9.5 hours
      shift(:thursday, 800, 1800, 60),                // 9 hours
      shift(:friday, 900, 1545, 45),                  // 6 hours
      shift(:sunday, 900, 1400, 30, place: :aloft),   // 4.5 hours
    ],
    rate: 20.00,
    raise: Raise { from: :thursday, rate: 22.00 },
    pension_percent: 5,
    tax_code: :heron,
    receipts: 18.60,
  }
}

// The spell of sickness runs across a day with no row, which is also the day of the raise.
pub fn away_week() -> Week {
  Week {
    ..busy_week(),
    shifts: [
      shift(:monday, 800, 1800, 60, place: :aloft),     // 9 hours
      shift(:tuesday, 800, 1830, 60, place: :holiday),  // 9.5 hours
      shift(:wednesday, 800, 1600, 30, place: :sick),   // 7.5 hours
      shift(:friday, 800, 1515, 30, place: :sick),      // 6.75 hours
      shift(:saturday, 800, 1730, 30, place: :sick),    // 9 hours
      shift(:sunday, 900, 1330, 30),                    // 4 hours
    ],
    receipts: 12.50,
  }
}

// A case on whichever of the two weeks this mix-up makes a difference to.
pub fn sample_case(hinge: Mixup, is_faulty: Bool = true) -> Case {
  week = if hinge.skill is :holidays | :sick_days { away_week() } else { busy_week() }
  Case { ..busy_case(hinge, is_faulty: is_faulty), week }
}

pub fn busy_case(hinge: Mixup, is_faulty: Bool = true) -> Case {
  Case {
    plan: Plan { hinge, purpose: :introduction, is_faulty },
    employee: :odile,
    week: busy_week(),
    detail: ways_to_make(hinge)[0].detail,  // If it has one, that is Monday or Wren.
  }
}

pub fn solve(edit drill: Drill) {
  audit = drill.case.audit()
  answer: Answer = if audit.faulty_line is some(line) {
    :correction(line, audit.correct.amount(line))
  } else {
    :no_fault
  }

  expect drill.answer(answer) == :solved
}
