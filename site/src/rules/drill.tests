import ./misstep { Detail, Misstep }
import ./money { Money }
import ./pencil { by_pencil }
import ./samples { busy_week, sample_case, solve }
import ./syllabus { Skill }
import ./week { Shift, Week }
import ./working { total }

fn short_sunday() -> Drill { Drill(sample_case(:sunday_as_overtime)) }

test "an unaided answer earns one mark, however often it is sent" {
  var drill = short_sunday()
  solve(edit drill)
  solve(edit drill)
  expect drill.progress.standing(:sundays).marks == 1
  expect drill.log.map(entry => entry.ending) == [:unaided]
}

test "passing a correct payslip earns a mark, but not one for a repair" {
  var drill = Drill(sample_case(:sunday_as_overtime, is_faulty: false))
  solve(edit drill)
  expect drill.progress.standing(:sundays) == :passed_one
}

test "a saved case that was planned as faulty, but has no fault, isn't counted as a repair" {
  var drill =
    Drill(Case { ..sample_case(:raise_all_week), week: Week { ..busy_week(), raise: none } })
  expect drill.answer(:no_fault) == :solved
  expect drill.progress.standing(:raises) == :passed_one and not drill.log[0].plan.is_faulty
}

test "an answer after a hint earns nothing" {
  var drill = short_sunday()
  drill.take_hint()
  solve(edit drill)
  expect drill.progress == Progress() and drill.ending() == :helped
}

test "an open case only gives a working as help, which earns nothing and clears no follow-up" {
  var drill = Drill(sample_case(:sunday_as_overtime, is_faulty: each(true, false)))
  if each(true, false) { drill.progress.note_mistake(:sunday_as_overtime) }
  before = copy drill.progress
  expect drill.working(:sunday) is none

  drill.look_at_working(agreed_on: copy drill.case)
  expect drill.working(:sunday).map(steps => total(steps)) == 198.00
  solve(edit drill)
  expect drill.progress == before and drill.ending() == :helped and not drill.owes_repair()

  drill.move_on(0)
  expect drill.working(:sunday) is none and drill.work.is_unaided()
}

test "looking at a closed case's working changes nothing" {
  var drill = short_sunday()
  solve(edit drill)
  before = copy drill
  drill.look_at_working()
  expect drill == before
}

fn working_totals(drill: Drill) -> List<Money> {
  Line.all.map(line => total(drill.working(line) else panic("no working")))
}

test "workings disagree with an open payslip only at its fault, and never with a closed one" {
  fault = each(Mixup.all)
  var drill = Drill(sample_case(fault))
  right = by_pencil(drill.case.week)
  var expected = copy drill.case.audit().printed.amounts
  expected[Int(fault.line)] = right[Int(fault.line)]

  drill.look_at_working(agreed_on: copy drill.case)
  expect working_totals(drill) == expected
  solve(edit drill)
  expect working_totals(drill) == right
}

test "picking a knock-on line is help, and not a mistake" {
  var drill = short_sunday()
  expect drill.answer(:correction(:pension, 31.15)) == :knock_on
  solve(edit drill)
  expect drill.progress == Progress() and drill.ending() == :helped
}

// She has a mark in this case's skill, a skill mastered and a follow-up open.
fn short_sunday_with_marks() -> Drill {
  var progress = Progress()
  for hinge in [Mixup.sunday_as_weekday, :breaks_paid, :breaks_paid, :raise_ignored] {
    progress.note_unaided(hinge, true)
  }

  progress.note_mistake(:allowance_once)
  Drill { ..short_sunday(), progress }
}

type Stumble =
  | hint
  | working
  | knock_on
  | mixed_up_knock_on
  | rounding
  | difference
  | slip
  | another_line

fn stumble(edit drill: Drill, kind: Stumble) {
  match kind {
    :hint => drill.take_hint()
    :working => drill.look_at_working(agreed_on: copy drill.case)
    :knock_on => expect drill.answer(:correction(:pension, 1.23)) == :knock_on
    :mixed_up_knock_on => expect drill.answer(:correction(:pension, 31.15)) == :knock_on
    :rounding => _ = drill.answer(:correction(:sunday, 198.01))
    :difference => _ = drill.answer(:correction(:sunday, 49.50))
    :slip => _ = drill.answer(:correction(:sunday, 189.00))
    :another_line => _ = drill.answer(:correction(:basic, 1.23))
  }
}

test "no help, no wrong answer that shows no mix-up, and no two of those cost a mark that she has" {
  var drill = short_sunday_with_marks()
  (first, second) = (each(Stumble.all), each(Stumble.all))
  stumble(edit drill, first)
  if second != first { stumble(edit drill, second) }

  solve(edit drill)
  expect drill.progress == short_sunday_with_marks().progress
}

test "a mix-up costs its own skill's marks, and not the case's, once the case closes" {
  var drill = short_sunday_with_marks()
  _ = drill.answer(:correction(:sunday, 220.00))
  expect drill.progress == short_sunday_with_marks().progress

  solve(edit drill)
  expect Skill.all[..3].map(skill => drill.progress.standing(skill).marks) == [1, 0, 1]
  expect drill.progress.follow_ups == [:allowance_once, :breaks_paid]
}

test "on a correct payslip, one unexplained amount on the case's line is followed up" {
  var drill = Drill(sample_case(:sunday_as_overtime, is_faulty: false))
  _ = drill.answer(:correction(:sunday, 189.00))
  solve(edit drill)
  expect drill.progress.follow_ups == [:sunday_as_overtime]
}

test "sending answers again changes neither her warning, her progress nor her logbook" (
  picks: [u8; 6],
  is_faulty: Bool,
) {
  answers: List<Answer> = [
    :no_fault, :correction(:sunday, 189.00), :correction(:sunday, 1.23),
    :correction(:sunday, 99.00), :correction(:sunday, 198.01), :correction(:basic, 189.00),
    :correction(:basic, 654.50), :correction(:pension, 1.23),
  ]
  var once = short_sunday_with_marks(), sent = Set<Answer>()
  once.case.plan.is_faulty = is_faulty
  var again = copy once
  for pick in picks {
    answer = answers[Int(pick) % answers.size]
    if sent.add(answer) { _ = once.answer(answer) }
    for _ in 0..2 { _ = again.answer(answer) }
    expect again.has_slipped_once() == once.has_slipped_once()
  }

  solve(edit once)
  solve(edit again)
  expect again.progress == once.progress and again.log == once.log
}

test "passing a faulty payslip, or a second unexplained amount on its line, is followed up" {
  var drill = short_sunday()
  (first, other) = (Answer.correction(:sunday, 1.23), Answer.correction(:sunday, 4.56))
  tries: List<List<Answer>> = [
    [:no_fault],
    [first, :no_fault],
    [first, other],
    [first, first, other],
  ]
  for answer in each(tries) { _ = drill.answer(answer) }
  solve(edit drill)
  expect drill.progress.follow_ups == [:sunday_as_overtime] and drill.ending() == :retried
}

test "a slip neither hides a mix-up nor adds to it, whichever comes first" {
  var drill = short_sunday()
  amounts: List<Money> = [189.00, 99.00]
  for amount in each(amounts, amounts.reversed()) { _ = drill.answer(:correction(:sunday, amount)) }
  solve(edit drill)
  expect drill.progress.follow_ups == [:sunday_as_weekday]
  expect drill.log[0].mistakes == [:sunday_as_weekday]
}

test "each case allows a slip of its own, which doesn't clear a follow-up" {
  var drill = short_sunday_with_marks()
  for seed in 0..2 {
    expect drill.answer(:correction(drill.case.plan.hinge.line, 1.23)) == :wrong_amount(:unknown)
    solve(edit drill)
    drill.move_on(seed)
  }

  expect drill.progress == short_sunday_with_marks().progress
}

test "a clerk who expects overtime only after 40 hours stops at basic pay, and is followed up" {
  var drill = Drill(sample_case(:overtime_by_week, is_faulty: each(true, false)))

  // Monday to Friday is under 40 hours, so to her it is all basic pay: 17.25 x 20 + 15 x 22.
  expect drill.answer(:correction(:basic, 675.00)) == :sound_line(:mixed_up([:overtime_by_week]))
  solve(edit drill)
  expect drill.progress.follow_ups == [:overtime_by_week]
}

// Repairs this case, or if its payslip is correct, passes it and repairs the next.
fn repair_follow_up(edit drill: Drill, seed: Int) {
  solve(edit drill)
  if drill.case.plan.is_faulty { return }
  drill.move_on(seed)
  solve(edit drill)
}

test "her own mix-up comes back on fresh weeks until she repairs it unaided" {
  var drill = short_sunday()
  _ = drill.answer(:correction(:basic, 654.50))
  for seed in 0..4 {
    drill.take_hint()
    solve(edit drill)
    last = drill.case
    drill.move_on(seed)
    expect drill.case.plan.hinge == :raise_all_week and drill.case.week != last.week
  }

  repair_follow_up(edit drill, 4)
  drill.move_on(4)
  expect drill.case.plan.hinge.skill != :raises
}

test "the shift or code that is planted varies, and a repair of any one clears the follow-up" {
  set_time_limit(120s)
  (mixup, ways) = each((Mixup.shift_left_out, 6), (Mixup.wrong_tax_code, 3))
  var before = Drill(sample_case(mixup)), planted = Set<Detail?>()
  _ = before.answer(:no_fault)
  solve(edit before)
  for seed in 0..30 {
    var drill = copy before
    drill.move_on(seed)
    repair_follow_up(edit drill, seed)
    expect drill.case.plan.hinge == mixup and drill.progress.follow_ups.is_empty()
    _ = planted.add(drill.case.detail)
  }

  expect planted.size == ways
}

test "of two mix-ups in one case, the later is followed up first, and each only once" {
  var drill = short_sunday()
  for _ in 0..2 { _ = drill.answer(:correction(:basic, 654.50)) }
  _ = drill.answer(:correction(:basic, 644.50))
  solve(edit drill)
  expect drill.log[0].mistakes == [:raise_all_week, :breaks_paid]

  for seed, mistake in [Mixup.breaks_paid, :raise_all_week] {
    drill.move_on(seed)
    expect drill.case.plan.hinge == mistake
    repair_follow_up(edit drill, seed)
  }

  expect drill.progress.follow_ups.is_empty()
}

test "a follow-up that she passes unaided is always followed by its fault, but not one with a hint" {
  var drill = Drill(sample_case(:breaks_paid, is_faulty: false))
  drill.progress.note_mistakes([:raise_ignored, :breaks_paid])
  has_hint = each(true, false)
  if has_hint { drill.take_hint() }
  solve(edit drill)

  plans = List.filled_by(20, seed => {
    var next = copy drill
    next.move_on(seed)
    next.case.plan
  })

  expect plans.all(plan => plan.hinge == :breaks_paid)
  expect plans.any(plan => not plan.is_faulty) == has_hint
}

test "a perfect course has 22 different mix-ups, each on its sender's own terms" (seed: u32) {
  set_time_limit(120s)
  var drill = Drill(Case.opening(seed))
  for number in 1..=22 {
    expect not drill.progress.is_complete()
    (week, sender) = (drill.case.week, drill.case.employee)
    expect (week.rate, week.pension_percent, week.tax_code)
      == (sender.rate, sender.pension_percent, sender.tax_code)
    solve(edit drill)
    drill.move_on(Int(seed) + number)
  }

  expect drill.progress.is_complete()
  expect Set.of(drill.log.map(entry => entry.plan.hinge)).size == 22
}

test "follow-ups on one mix-up have fresh shifts, and not just another rate" {
  var drill = short_sunday(), timesheets = Set<List<Shift>>()
  _ = drill.answer(:correction(:basic, 654.50))
  for seed in 0..10 {
    drill.take_hint()
    solve(edit drill)
    drill.move_on(seed)
    _ = timesheets.add(drill.case.week.shifts)
  }

  expect timesheets.size == 10
}

test "the allowance that a hint has just given her doesn't solve the follow-up" {
  var drill = Drill(sample_case(:allowance_once))
  _ = drill.answer(:no_fault)
  for _ in 0..hint_count { drill.take_hint() }
  expect drill.answer(:correction(:allowance, 29.00)) == :solved

  drill.move_on(each(0..10))
  expect drill.answer(:correction(:allowance, 29.00)) != :solved
}

test "nobody writes twice in four cases" (seeds: [Int; 3]) {
  var drill = short_sunday()
  var senders = Set.of([drill.case.employee])
  for seed in seeds {
    solve(edit drill)
    drill.move_on(seed)
    _ = senders.add(drill.case.employee)
  }

  expect senders.size == 4
}

type Move = hint | working | pass | guess(Line, Misstep) | solve | move_on(Int)

test "whatever she has done, she has no more marks than unaided cases, and can still finish" (
  seed: Int,
  moves: List<Move>,
) {
  set_time_limit(120s)
  var drill = Drill(Case.opening(seed))
  for move in moves {
    match move {
      :hint => drill.take_hint()
      :working => drill.look_at_working(agreed_on: copy drill.case)
      :pass => _ = drill.answer(:no_fault)
      :guess(line, misstep) => {
        amount = drill.case.audit().printed.rework(drill.case.week, line, [misstep])
        _ = drill.answer(:correction(line, amount))
      }
      :solve => solve(edit drill)
      :move_on(next_seed) => drill.move_on(next_seed)
    }

    marks = Skill.all.sum(skill => drill.progress.standing(skill).marks)
    expect marks <= drill.log.count(entry => entry.ending == :unaided)
  }

  // Each follow-up and each skill takes at most two cases.
  for next_seed in 0..=2 * (Mixup.all.size + Skill.all.size) {
    if drill.progress.is_complete() { break }
    solve(edit drill)
    drill.move_on(next_seed)
  }

  expect drill.progress.is_complete()
}
