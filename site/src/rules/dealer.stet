// Invents fresh cases. Weeks are drawn at random, and one is only dealt if it passes `is_fair`.
import random { Rng }
import ./audit { Audit, hinges_on }
import ./chance { Spread, pick, pick_within }
import ./misstep { Misstep, ways_to_make }
import ./money { Money }
import ./payslip { Payslip }
import ./reasoning { is_unambiguous, tells_mixups_apart }
import ./rulebook { is_in_day_order }
import ./staff { Employee }
import ./syllabus { Line, Mixup, Skill }
import ./week { Day, Place, Raise, Shift, Week, starts_sick }

// How often a skill that the trainee has met turns up in a case that is about another.
const side_issue_chance = 0.35

const long_day_away_chance = 0.3
const carried_spell_chance = 0.4

// Many weeks with a raise during a spell are unfair, so they have to be drawn more often.
const sick_week_raise_chance = 0.5

const raise_cents = Spread { least: 80, most: 2_40, step: 40 }
const receipt_cents = Spread { least: 8_50, most: 48_00, step: 5 }

// These are in minutes. A shift starts so long after midnight, and its length is its paid time.
const start_times = Spread { least: 6 * 60 + 30, most: 9 * 60, step: 30 }
const long_day_lengths = Spread { least: 9 * 60, most: 11 * 60, step: 30 }
const odd_day_lengths = Spread { least: 5 * 60 + 30, most: 7 * 60 + 45, step: 15 }
const plain_day_lengths = [6 * 60, 7 * 60, 8 * 60, 8 * 60, 8 * 60]
const sunday_lengths = Spread { least: 4 * 60, most: 6 * 60 + 30, step: 30 }
const meal_breaks = [30, 60]

// Chooses which shift or tax code a case is about, if its mix-up has that choice.
pub fn pick_misstep(edit rng: Rng, employee: Employee, mixup: Mixup) -> Misstep {
  claim result.mixup == mixup and is_wrong_for(employee, result)

  pick(edit rng, ways_to_make(mixup).filter(way => is_wrong_for(employee, way)))
}

// No week can hinge on using the employee's own tax code.
pub fn is_wrong_for(employee: Employee, misstep: Misstep) -> Bool {
  misstep.detail != some(:code(employee.tax_code))
}

// Deals a week that hinges on one misstep. It may also call on the skills that she has `met`.
// Its answer can't be copied from any of the weeks that she has just `seen`.
pub fn deal_week(
  edit rng: Rng,
  employee: Employee,
  hinge: Misstep,
  met: [Skill],
  seen: [Week],
) -> Week {
  require is_wrong_for(employee, hinge)

  claim every mixup: Mixup {
    if mixup.skill == hinge.mixup.skill { can_show(result, mixup) }
  }

  claim hinges_on(result, hinge) and is_clear(result, hinge)
  claim result.receipts >= 0 and is_in_day_order(result.shifts)
  claim every earlier in seen {
    right_amount(result, hinge.mixup.line) != right_amount(earlier, hinge.mixup.line)
  }

  known = seen.map(earlier => right_amount(earlier, hinge.mixup.line))
  loop {
    week = draw_week(edit rng, employee, choose_topics(edit rng, hinge.mixup.skill, met))
    if not known.has(right_amount(week, hinge.mixup.line)) and is_fair(week, hinge) { return week }
  }
}

fn right_amount(week: Week, line: Line) -> Money { Payslip(week, none).amount(line) }

// In a fair week, every wrong reading of the rule in question shows in the money, and a wrong
// amount points to just one of them. That has to hold whether or not the fault is planted, so that
// the week itself says nothing about which it is.
fn is_fair(week: Week, hinge: Misstep) -> Bool {
  claim every mixup: Mixup {
    if result and mixup.skill == hinge.mixup.skill { can_show(week, mixup) }
  }

  claim if result { hinges_on(week, hinge) and is_clear(week, hinge) }

  audit = Audit(week, hinge)
  shows_every_reading = hinge.mixup.skill.mixups().all(mixup => shows(week, audit.correct, mixup))
  audit.faulty_line is not none
    and shows_every_reading
    and Line.all.all(
      line => is_unambiguous(week, audit.correct, line)
        and is_unambiguous(week, audit.printed, line)
    )
}

fn shows(week: Week, correct: Payslip, mixup: Mixup) -> Bool {
  claim if result and correct == Payslip(week, none) { can_show(week, mixup) }

  for way in ways_to_make(mixup) {
    if correct.rework(week, mixup.line, [way]) != correct.amount(mixup.line) { return true }
  }

  false
}

// What a week has to call on: the case's `own` skill, and any `others` that turn up beside it.
type Topics { own: Skill, others: List<Skill> }

fn Topics.has(self, skill: Skill) -> Bool { skill == @own or @others.has(skill) }

fn choose_topics(edit rng: Rng, own: Skill, met: [Skill]) -> Topics {
  var others = List<Skill>()

  // These rules are about which earnings count, so the week needs several kinds.
  if own is :pension | :taxable { others.push(:allowance) }
  if own == :pension { others.push(pick(edit rng, [Skill.sundays, Skill.overtime])) }

  if own == :sick_days and rng.chance(sick_week_raise_chance) { others.push(:raises) }
  for skill in met {
    if rng.chance(side_issue_chance) { others.push(skill) }
  }

  Topics { own, others }
}

fn draw_week(edit rng: Rng, employee: Employee, topics: Topics) -> Week {
  shifts = draw_shifts(edit rng, topics)
  var raise: Raise? = none
  if topics.has(:raises) {
    // A case about the raise itself needs it to start on a day worked.
    in_spell = if topics.own == :raises { none } else { rng.choice(days_into_spells(shifts)) }
    from = in_spell else shifts[rng.between(1, 2)].day  // The second row or the third.
    raise = Raise { from, rate: employee.rate + Money.units(pick_within(edit rng, raise_cents)) }
  }

  Week {
    shifts,
    rate: employee.rate,
    raise,
    pension_percent: employee.pension_percent,
    tax_code: employee.tax_code,
    receipts: if topics.has(:expenses) {
      Money.units(pick_within(edit rng, receipt_cents))
    } else {
      0
    },
    is_sick_since_last_week: can_carry_over(shifts) and rng.chance(carried_spell_chance),
  }
}

// A spell goes on from last week or across a day with no row, but a week never has both. A clerk
// might then restart it at just one of them, and her amount wouldn't be recognized.
fn can_carry_over(shifts: [Shift]) -> Bool {
  starts_sick(shifts) and days_into_spells(shifts).all(day => shifts.any(row => row.day == day))
}

// Returns the days that each spell runs through after its first row, whether or not they have rows.
fn days_into_spells(shifts: [Shift]) -> List<Day> {
  Day.all.filter(day => {
    earlier = shifts.last_where(row => Int(row.day) < Int(day))
    later = shifts.first_where(row => Int(row.day) >= Int(day))
    earlier?.place == :sick and later?.place == :sick
  })
}

fn draw_shifts(edit rng: Rng, topics: Topics) -> List<Shift> {
  claim is_in_day_order(result)

  weekdays = Day.all[..Int(Day.sunday)]
  day_count = draw_weekday_count(edit rng, topics)
  days = rng.sample(weekdays, day_count).sorted_by(day => Int(day))
  long_count = if topics.has(:overtime) { rng.between(1, 2) } else { 0 }
  long_days = rng.sample(days, long_count)
  aloft_count = if topics.has(:allowance) {
    rng.between(min(2, day_count - 1), day_count - 1)
  } else {
    0
  }

  aloft_days = rng.sample(days, aloft_count)
  days_away = draw_days_away(edit rng, weekdays.filter(day => not days.has(day)), topics)

  var shifts = List<Shift>()
  for day in weekdays {
    if days.has(day) {
      minutes = draw_minutes(edit rng, long_days.has(day), topics)
      place: Place = if aloft_days.has(day) { :aloft } else { :ground }
      shifts.push(draw_shift(edit rng, day, minutes, place))
    } else if days_away.get(day) is some(place) {
      is_long = rng.chance(long_day_away_chance)
      minutes = draw_minutes(edit rng, is_long, topics)
      shifts.push(draw_shift(edit rng, day, minutes, place))
    }
  }

  if topics.has(:sundays) {
    minutes = pick_within(edit rng, sunday_lengths)
    shifts.push(draw_shift(edit rng, :sunday, minutes, :ground))
  }

  shifts
}

// These only take days that are `free`, so they never crowd out the work that other topics need.
// The case's own skill has the first pick of them.
fn draw_days_away(edit rng: Rng, free: [Day], topics: Topics) -> Map<Day, Place> {
  var away = Map<Day, Place>()
  for topic in Set.of([topics.own] + topics.others) {
    (place, wanted) = match topic {
      :holidays => (Place.holiday, rng.between(1, 2))
      :sick_days => (Place.sick, rng.between(2, 3))
      else => continue
    }

    left = free.filter(day => not away.has(day))
    for day in rng.sample(left, min(wanted, left.size)) { away[day] = place }
  }

  away
}

// A week is no longer than its topics need, since every shift is another sum to do.
fn draw_weekday_count(edit rng: Rng, topics: Topics) -> Size {
  // Everyone has the same allowance, so only the number of shifts can give its cases fresh answers.
  if topics.own == :allowance { return rng.between(4, 6) }

  // This leaves four days free, so that even three sick days can have a day with no row among them.
  if topics.own == :sick_days { return 2 }

  if topics.has(:overtime) or topics.has(:bands) { return 5 }
  if topics.has(:raises) or topics.has(:allowance) { 4 } else { 3 }
}

fn draw_minutes(edit rng: Rng, is_long: Bool, topics: Topics) -> Int {
  if is_long { return pick_within(edit rng, long_day_lengths) }
  if topics.has(:hours) { return pick_within(edit rng, odd_day_lengths) }
  pick(edit rng, plain_day_lengths)
}

fn draw_shift(edit rng: Rng, day: Day, paid_minutes: Int, place: Place) -> Shift {
  start = pick_within(edit rng, start_times)
  meal_break = pick(edit rng, meal_breaks)
  Shift { day, start, end: start + paid_minutes + meal_break, meal_break, place }
}

// Some way of making this mix-up would change the money on its line.
pub spec fn can_show(week: Week, mixup: Mixup) -> Bool {
  any misstep: Misstep { misstep.mixup == mixup and hinges_on(week, misstep) }
}

// A wrong amount points to one mix-up, on any line, and whether or not the fault is planted.
pub spec fn is_clear(week: Week, hinge: Misstep) -> Bool {
  opaque
  audit = Audit(week, hinge)
  every line: Line {
    tells_mixups_apart(week, audit.correct, line) and tells_mixups_apart(week, audit.printed, line)
  }
}
