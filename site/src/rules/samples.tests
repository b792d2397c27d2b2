// What the tests of the rules share, chiefly two weeks whose pay was worked out by hand.
import ./audit { Answer }
import ./case { Case }
import ./drill { Drill }
import ./misstep { ways_to_make }
import ./money { Money }
import ./pacing { Plan }
import ./syllabus { Mixup }
import ./week { Day, Percent, Place, Raise, Shift, TaxCode, Week, starts_sick }

// Times are written as on a 24-hour clock, so 1615 is a quarter past four.
pub fn shift(day: Day, start: Int, end: Int, meal_break: Int, place: Place = :ground) -> Shift {
  Shift { day, start: to_minutes(start), end: to_minutes(end), meal_break, place }
}

fn to_minutes(time: Int) -> Int { time / 100 * 60 + time % 100 }

// Every rule in the manual makes a difference to this week, apart from those on days away.
pub fn busy_week() -> Week {
  Week {
    shifts: [
      shift(:monday, 800, 1615, 30),                  // 7.75 hours
      shift(:tuesday, 700, 1700, 30, place: :aloft),  // 9.5 hours
      shift(:thursday, 800, 1800, 60),                // 9 hours
      shift(:friday, 900, 1545, 45),                  // 6 hours
      shift(:sunday, 900, 1400, 30, place: :aloft),   // 4.5 hours
    ],
    rate: 20.00,
    raise: Raise { from: :thursday, rate: 22.00 },
    pension_percent: 5,
    tax_code: :heron,
    receipts: 18.60,
  }
}

// The spell of sickness runs across a day with no row, which is also the day of the raise.
pub fn away_week() -> Week {
  Week {
    ..busy_week(),
    shifts: [
      shift(:monday, 800, 1800, 60, place: :aloft),     // 9 hours
      shift(:tuesday, 800, 1830, 60, place: :holiday),  // 9.5 hours
      shift(:wednesday, 800, 1600, 30, place: :sick),   // 7.5 hours
      shift(:friday, 800, 1515, 30, place: :sick),      // 6.75 hours
      shift(:saturday, 800, 1730, 30, place: :sick),    // 9 hours
      shift(:sunday, 900, 1330, 30),                    // 4 hours
    ],
    receipts: 12.50,
  }
}

// A case on whichever of the two weeks this mix-up makes a difference to.
pub fn sample_case(hinge: Mixup, is_faulty: Bool = true) -> Case {
  Case {
    plan: Plan { hinge, purpose: :introduction, is_faulty },
    employee: :odile,
    week: if hinge.skill is :holidays | :sick_days { away_week() } else { busy_week() },
    detail: ways_to_make(hinge)[0].detail,  // If it has one, that is Monday or Wren.
  }
}

// A test takes this as a parameter, to draw everything about a week but its shifts.
pub type DrawnTerms {
  scale: [u8; 2],
  raised_from: Day?,
  pension_percent: Percent,
  tax_code: TaxCode,
  receipts: u16,
  was_sick: Bool,
}

pub fn drawn_week(shifts: [Shift], terms: DrawnTerms) -> Week {
  rates = terms.scale.map(step => Money.units(40 * (Int(step) + 1)))
  Week {
    shifts,
    rate: rates[0],
    raise: terms.raised_from.map(from => Raise { from, rate: rates[1] }),
    pension_percent: terms.pension_percent,
    tax_code: terms.tax_code,
    receipts: Money.units(terms.receipts),
    is_sick_since_last_week: terms.was_sick and starts_sick(shifts),
  }
}

pub fn right_answer(case: Case) -> Answer {
  audit = case.audit()
  line = audit.faulty_line else return :no_fault
  :correction(line, audit.correct.amount(line))
}

pub fn solve(edit drill: Drill) { expect drill.answer(right_answer(drill.case)) == :solved }
