import ../rules/pacing { Purpose }
import ../rules/samples { sample_case, shift }
import ../rules/staff { Employee }
import ../rules/syllabus { Mixup }
import ../rules/week { Day }

test "a complaint is the same whether or not the payslip is faulty" (hinge: Mixup) {
  expect complaint(sample_case(hinge)) == complaint(sample_case(hinge, is_faulty: false))
}

test "a complaint leans the way that the mix-up would move the money" {
  expect complaint(sample_case(:raise_ignored)).contains("expecting more")
  expect complaint(sample_case(:raise_all_week)).contains("this much already")
}

test "a spot check's complaint doesn't say which rule is in question" {
  var raise = sample_case(:raise_ignored), tax = sample_case(:nothing_tax_free)
  expect complaint(raise) != complaint(tax)
  raise.plan.purpose = :spot_check
  tax.plan.purpose = :spot_check
  expect complaint(raise) == complaint(tax)
}

// No test can tell which way a sentence leans, so each was read and filed here by hand. If you add
// or reword one, file it under the mix-ups that would make someone say it.
fn fitting_complaints(hinge: Mixup) -> List<Text> {
  match hinge {
    :sunday_as_overtime | :sunday_as_weekday => [
      "I worked Sunday and my pay looks short.",
      "I missed a roast dinner to come in on Sunday. Is that really all it was worth?",
      "The foreman swore Sunday would be worth my while. It doesn't look it.",
    ]
    :breaks_paid => [
      "I had a run of short days, yet I seem to be paid for more hours than I remember.",
      "I keep my own tally of hours, and yours comes out higher. Have I miscounted?",
    ]
    :minutes_as_decimals => [
      "I kept some odd hours this week, and I think a few minutes have gone missing.",
      "I count every quarter hour I'm here. Does the payroll office?",
    ]
    :shift_left_out => [
      "I could swear I came in more often than this. Has a whole day gone missing?",
      "My pay is short by about a day's work. Did all my clock cards reach you?",
    ]
    :raise_all_week => [
      "I knew I had a raise coming, but is it meant to be this much already?",
      "First payslip since my raise, and it's better than I'd worked out. Too good?",
    ]
    :raise_ignored | :raise_a_day_late => [
      "My raise came through this week, but I was expecting more than this.",
      "Mrs. Finch shook my hand and gave me a raise. Did anyone tell payroll?",
    ]
    :overtime_by_week | :overtime_at_plain_rate => [
      "I stayed late to get the Petrel out of the shed. I can't see much thanks for it here.",
      "I worked long past my usual hours, and my pay has hardly noticed.",
    ]
    :overtime_doubled => [
      "If staying late always pays this well, I'm bringing a hammock. Is it right?",
      "I only did a little extra this week, but it seems to have paid a lot.",
    ]
    :allowance_once => [
      "I was up the mooring mast in a gale this week. Is that all the danger money I get?",
      "I went aloft more than once, and I don't think it shows.",
    ]
    :allowance_every_shift => [
      "I spent a good part of the week on the ground, but I seem to be paid like a bird.",
      "I'm glad of the height money, but I don't remember that many ladders.",
    ]
    :pension_on_gross => [
      "I'm all for retiring one day, but did the pension have to take that much?",
      "My pension payment has jumped. I didn't sign anything.",
    ]
    :pension_on_basic => [
      "It was a big week, yet hardly anything extra went into my pension.",
      "I'm saving for a cottage. Is enough going into my pension?",
    ]
    :pension_taxed | :pension_taken_twice | :tax_on_gross => [
      "They told me the pension would save me money. It seems to be costing me extra.",
      "Between the pension and the tax, I feel I've paid for something twice.",
    ]
    :allowance_untaxed => [
      "Has all my pay been shown to the tax office? I don't want a letter from them.",
      "I earned a few extras this week, and the tax barely moved. Is that allowed?",
    ]
    :top_rate_throughout | :nothing_tax_free | :wrong_tax_code => [
      "I did a full week and the tax has eaten it. Was it worth coming in?",
      "Have you seen my tax? Am I paying for the whole island?",
    ]
    :low_rate_throughout => [
      "That was my best week in months, and the tax looks suspiciously gentle.",
      "The lad on the next bench earns what I do and pays more tax. Should I worry?",
    ]
    :expenses_in_gross => [
      "I claimed for a tin of varnish and seem to have made a profit on it.",
      "Thanks for refunding my receipts. It looks like more than I spent, though.",
    ]
    :expenses_taxed | :expenses_deducted | :expenses_left_out => [
      "I bought rivets with my own money, and I don't think I've had it all back.",
      "I handed in my receipts, but I still feel out of pocket.",
    ]
    :holiday_unpaid => [
      "I had a lovely time at the seaside, until I came home to this payslip.",
      "I thought holidays were paid here. Why does my week look so thin?",
    ]
    :holiday_in_basic | :holiday_past_eight => [
      "I seem to earn more in a deck chair than I do at work. Can that be right?",
      "My holiday has paid better than I expected. Should I take more of them?",
    ]
    :spell_restarted | :pension_on_sick_pay => [
      "I know that being ill costs me, but should it have cost this much?",
      "I was laid up with a fever, and this payslip hasn't made me feel any better.",
    ]
    :waiting_day_paid | :sick_at_full_rate => [
      "I was off sick, and I lost less than I'd feared. Is that right?",
      "Lying in bed with a cold has paid rather well. Will you want some of it back?",
    ]
  }
}

const vaguely_underpaid: List<Text> = [
  "I can't put my finger on it, but this week's pay feels light.",
  "My sister does sums for fun, and she says I've been underpaid. She won't say where.",
  "The rent went out and there's less left than I'd planned. Is my payslip right?",
  "I worked my pay out on the back of a blueprint and got more than you did.",
  "No offense to the payroll office, but would you go over mine again? It seems low.",
]

const vaguely_overpaid: List<Text> = [
  "There's more in the bank than I expected. Please check before I buy a hat.",
  "This looks generous. I'd rather hear now than have it clawed back later.",
  "I worked my pay out on the tram and got less than you did. Who's right?",
  "Either you like me or there's a mistake. My take-home seems high.",
  "My conscience is keeping me up. Was I overpaid this week?",
]

// These add to their sample week's take-home pay, and the others take from it.
const overpaying: List<Mixup> = [
  :breaks_paid, :raise_all_week, :overtime_doubled, :allowance_every_shift, :pension_on_basic,
  :allowance_untaxed, :low_rate_throughout, :expenses_in_gross, :holiday_in_basic,
  :holiday_past_eight, :waiting_day_paid, :sick_at_full_rate,
]

test "whoever writes, about whichever mix-up, the complaint is one that fits it" {
  (hinge, purpose) = (each(Mixup.all), each(Purpose.all))
  var case = sample_case(hinge)
  case.plan.purpose = purpose
  fitting = match purpose {
    :introduction | :follow_up => fitting_complaints(hinge)
    :spot_check => if overpaying.has(hinge) { vaguely_overpaid } else { vaguely_underpaid }
  }

  written = Employee.all.map(employee => complaint(Case { ..case, employee }))
  expect Set.of(written) == Set.of(fitting)
}

test "counting overtime by the week overpays when it moves those hours to after a raise" {
  var case = sample_case(:overtime_by_week)
  case.week.shifts = Day.all[..5].map(day => shift(day, 800, 1700, 0))
  expect fitting_complaints(:overtime_doubled).has(complaint(case))
}

test "a wrong tax code overpays when its free tank is the bigger" {
  case = Case { ..sample_case(:wrong_tax_code), detail: :code(:albatross) }
  expect fitting_complaints(:low_rate_throughout).has(complaint(case))
}
