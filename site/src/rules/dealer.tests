import random
import ./pencil { by_pencil }
import ./reasoning { recognize }
import ./samples { busy_week, shift }

fn dealt(seed: Int, employee: Employee, hinge: Mixup, met: [Skill], seen: [Week] = []) -> Week {
  var rng = random.new(seed)
  deal_week(edit rng, employee, hinge, met, seen)
}

test "every mix-up can be dealt for every employee, and is recognized when it is made" {
  set_time_limit(120s)
  for employee in Employee.all {
    for seed, hinge in Mixup.all {
      week = dealt(seed, employee, hinge, [])
      faulty = Audit(week, hinge)
      expect faulty.faulty_line == hinge.line

      same_mistake = faulty.printed.amount(hinge.line)
      expect Audit(week, none).judge(:correction(hinge.line, same_mistake))
        == :sound_line(:mixed_up([hinge]))
    }
  }
}

// The raise is from Thursday.
fn raise_week(days: [Day]) -> Week {
  Week { ..busy_week(), shifts: days.map(day => shift(day, 800, 1600, 0)) }
}

test "a week is unfair if it hides any wrong reading of the rule, and not just the hinge" {
  expect is_fair(raise_week([:monday, :thursday, :friday]), :raise_all_week)

  // With no shift on Thursday, starting the raise a day late does no harm.
  expect not is_fair(raise_week([:monday, :friday]), :raise_all_week)
}

test "a week is unfair if two wrong readings give the same amount" {
  expect not is_fair(raise_week([:monday, :thursday]), :raise_all_week)
}

test "in a dealt week, every wrong reading of the rule reaches take-home pay" (
  seed: Int,
  employee: Employee,
  hinge: Mixup,
  met: List<Skill>,
) {
  set_time_limit(120s)
  week = dealt(seed, employee, hinge, met)
  expect hinge.skill.mixups().all(mixup => Audit(week, mixup).is_out(:take_home))
}

test "a dealt week is paid as a clerk with a pencil would pay it" (
  seed: Int,
  employee: Employee,
  hinge: Mixup,
) {
  set_time_limit(120s)
  audit = Audit(dealt(seed, employee, hinge, Skill.all), hinge)
  expect audit.correct.amounts == by_pencil(audit.week)
  expect audit.printed.amounts.all(amount => amount >= 0)
  expect audit.is_out(:take_home)
}

test "weeks that hinge on the same mix-up are all different" {
  weeks = List.filled_by(30, seed => dealt(seed, :odile, :raise_all_week, []))
  expect weeks.all(week => weeks.count(other => other == week) == 1)
}

// The dealer would draw forever if it ran out of answers. Starting over rules out two.
test "every mix-up can be dealt with a third answer, even with no side issues to vary it" {
  set_time_limit(120s)
  for seed, hinge in Mixup.all {
    var seen = List<Week>()
    for _ in 0..3 { seen.push(dealt(seed, :odile, hinge, [], seen: seen)) }
    expect Set.of(seen.map(week => by_pencil(week)[Int(hinge.line)])).size == 3
  }
}

test "in a dealt week, any mix-up on any line is recognized as itself" (
  seed: Int,
  employee: Employee,
  hinge: Mixup,
  is_faulty: Bool,
) {
  set_time_limit(120s)
  week = dealt(seed, employee, hinge, Skill.all)
  printed = Audit(week, if is_faulty { hinge } else { none }).printed
  for line in Line.all {
    for mixup in Mixup.all {
      typed = printed.rework(week, line, [mixup])
      if typed == printed.rework(week, line, []) { continue }
      expect recognize(week, printed, line, typed) == :mixed_up([mixup])
    }
  }
}
