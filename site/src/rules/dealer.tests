import random
import ./misstep { all_missteps }
import ./pencil { by_pencil }
import ./reasoning { recognize }
import ./samples { busy_week, shift }

fn dealt(seed: Int, employee: Employee, hinge: Misstep, met: [Skill], seen: [Week] = []) -> Week {
  var rng = random.new(seed)
  deal_week(edit rng, employee, hinge, met, seen)
}

fn missteps_for(employee: Employee) -> List<Misstep> {
  all_missteps().filter(misstep => is_wrong_for(employee, misstep))
}

fn picked(seed: Int, employee: Employee, mixup: Mixup) -> Misstep {
  var rng = random.new(seed)
  pick_misstep(edit rng, employee, mixup)
}

test "every mix-up can be dealt for every employee, and is recognized when it is made" {
  set_time_limit(120s)
  for employee in Employee.all {
    for seed, hinge in missteps_for(employee) {
      week = dealt(seed, employee, hinge, [])
      faulty = Audit(week, hinge)
      expect faulty.faulty_line == hinge.mixup.line

      same_mistake = faulty.printed.amount(hinge.mixup.line)
      expect Audit(week, none).judge(:correction(hinge.mixup.line, same_mistake))
        == :sound_line(:mixed_up([hinge.mixup]))
    }
  }
}

// The raise is from Thursday.
fn raise_week(days: [Day]) -> Week {
  Week { ..busy_week(), shifts: days.map(day => shift(day, 800, 1600, 0)) }
}

test "a week is unfair if it hides any wrong reading of the rule, and not just the hinge" {
  expect is_fair(raise_week([:monday, :thursday, :friday]), Misstep(:raise_all_week))

  // With no shift on Thursday, starting the raise a day late does no harm.
  expect not is_fair(raise_week([:monday, :friday]), Misstep(:raise_all_week))
}

test "a week is unfair if two wrong readings give the same amount" {
  expect not is_fair(raise_week([:monday, :thursday]), Misstep(:raise_all_week))
}

test "in a dealt week, every wrong reading of the rule reaches take-home pay" (
  seed: Int,
  employee: Employee,
  mixup: Mixup,
  met: List<Skill>,
) {
  set_time_limit(120s)
  week = dealt(seed, employee, picked(seed, employee, mixup), met)
  for misstep in missteps_for(employee).filter(way => way.mixup.skill == mixup.skill) {
    // Only a day that was worked has a shift to leave out.
    can_be_made = misstep.detail is not some(:day(_))
      or week.shifts.any(row => misstep.detail == some(:day(row.day)) and row.place.is_worked)
    expect Audit(week, misstep).is_out(:take_home) == can_be_made
  }
}

test "a dealt week is paid as a clerk with a pencil would pay it" (
  seed: Int,
  employee: Employee,
  mixup: Mixup,
) {
  set_time_limit(120s)
  hinge = picked(seed, employee, mixup)
  audit = Audit(dealt(seed, employee, hinge, Skill.all), hinge)
  expect audit.correct.amounts == by_pencil(audit.week)
  expect audit.printed.amounts.all(amount => amount >= 0)
  expect audit.is_out(:take_home)
}

test "weeks that hinge on the same mix-up are all different" {
  weeks = List.filled_by(30, seed => dealt(seed, :odile, Misstep(:raise_all_week), []))
  expect weeks.all(week => weeks.count(other => other == week) == 1)
}

// The dealer would draw forever if it ran out of answers. Starting over rules out two.
test "every mix-up can be dealt with a third answer, even with no side issues to vary it" {
  set_time_limit(120s)
  for seed, hinge in missteps_for(:odile) {
    var seen = List<Week>()
    for _ in 0..3 { seen.push(dealt(seed, :odile, hinge, [], seen: seen)) }
    expect Set.of(seen.map(week => by_pencil(week)[Int(hinge.mixup.line)])).size == 3
  }
}

test "in a dealt week, any mix-up on any line is recognized as itself" (
  seed: Int,
  employee: Employee,
  mixup: Mixup,
  is_faulty: Bool,
) {
  set_time_limit(120s)
  hinge = picked(seed, employee, mixup)
  week = dealt(seed, employee, hinge, Skill.all)
  printed = Audit(week, if is_faulty { hinge } else { none }).printed
  for line in Line.all {
    for misstep in all_missteps() {
      typed = printed.rework(week, line, [misstep])
      if typed == printed.rework(week, line, []) { continue }
      expect recognize(week, printed, line, typed) == :mixed_up([misstep.mixup])
    }
  }
}

// Writes Monday to Saturday with S for a sick day, W for any other row, and a dash for no row.
fn sickness(week: Week) -> Text {
  Day.all[..6]
    .map(day => match week.shifts.first_where(row => row.day == day) {
      some(row) => if row.place == :sick { "S" } else { "W" }
      none => "-"
    })
    .join("")
}

fn has_raise_during_spell(week: Week) -> Bool {
  raise = week.raise else return false
  days = sickness(week)
  days[..Int(raise.from)].replace("-", "").ends_with("S")
    and days[Int(raise.from)..].replace("-", "").starts_with("S")
}

test "weeks are often dealt with two spells, a spell from last week, and a raise during a spell" {
  set_time_limit(120s)
  weeks = List.filled_by(60, seed => dealt(seed, :odile, Misstep(:spell_restarted), Skill.all))
  expect weeks.count(week => sickness(week).contains("SWS")) >= 10
  expect weeks.count(week => week.is_sick_since_last_week) >= 10
  expect weeks.count(has_raise_during_spell) >= 10

  // Each has just one place where a spell could be restarted.
  gaps = weeks.map(week => sickness(week).replace("--", "-").split_text("S-S").list().size - 1)
  expect gaps.has(0) and gaps.has(1)
  expect gaps == weeks.map(week => if week.is_sick_since_last_week { 0 } else { 1 })
}
