// What employees write to the payroll office.
import ../rules/audit { Audit }
import ../rules/case { Case }
import ../rules/syllabus { Mixup }

// A complaint never looks at whether the payslip really is faulty, so it can't give that away.
pub fn complaint(case: Case) -> Text {
  feels_short = Audit(case.week, case.misstep()).change(:take_home) > 0
  choices = if case.plan.purpose == :spot_check {
    vague(feels_short)
  } else {
    pointed(case.plan.hinge, feels_short)
  }

  choices[Int(case.employee) % choices.size]
}

fn vague(feels_short: Bool) -> List<Text> {
  if feels_short {
    return [
      "I can't put my finger on it, but this week's pay feels light.",
      "My sister does sums for fun, and she says I've been underpaid. She won't say where.",
      "The rent went out and there's less left than I'd planned. Is my payslip right?",
      "I worked my pay out on the back of a blueprint and got more than you did.",
      "No offense to the payroll office, but would you go over mine again? It seems low.",
    ]
  }

  [
    "There's more in the bank than I expected. Please check before I buy a hat.",
    "This looks generous. I'd rather hear now than have it clawed back later.",
    "I worked my pay out on the tram and got less than you did. Who's right?",
    "Either you like me or there's a mistake. My take-home seems high.",
    "My conscience is keeping me up. Was I overpaid this week?",
  ]
}

fn pointed(hinge: Mixup, feels_short: Bool) -> List<Text> {
  match (hinge.skill, feels_short) {
    (:sundays, _) => [
      "I worked Sunday and my pay looks short.",
      "I missed a roast dinner to come in on Sunday. Is that really all it was worth?",
      "The foreman swore Sunday would be worth my while. It doesn't look it.",
    ]
    (:hours, _) if hinge == :shift_left_out => [
      "I could swear I came in more often than this. Has a whole day gone missing?",
      "My pay is short by about a day's work. Did all my clock cards reach you?",
    ]
    (:hours, true) => [
      "I kept some odd hours this week, and I think a few minutes have gone missing.",
      "I count every quarter hour I'm here. Does the payroll office?",
    ]
    (:hours, false) => [
      "I had a run of short days, yet I seem to be paid for more hours than I remember.",
      "I keep my own tally of hours, and yours comes out higher. Have I miscounted?",
    ]
    (:raises, true) => [
      "My raise came through this week, but I was expecting more than this.",
      "Mrs. Finch shook my hand and gave me a raise. Did anyone tell payroll?",
    ]
    (:raises, false) => [
      "I knew I had a raise coming, but is it meant to be this much already?",
      "First payslip since my raise, and it's better than I'd worked out. Too good?",
    ]
    (:overtime, true) => [
      "I stayed late to get the Petrel out of the shed. I can't see much thanks for it here.",
      "I worked long past my usual hours, and my pay has hardly noticed.",
    ]
    (:overtime, false) => [
      "If staying late always pays this well, I'm bringing a hammock. Is it right?",
      "I only did a little extra this week, but it seems to have paid a lot.",
    ]
    (:allowance, true) => [
      "I was up the mooring mast in a gale this week. Is that all the danger money I get?",
      "I went aloft more than once, and I don't think it shows.",
    ]
    (:allowance, false) => [
      "I spent a good part of the week on the ground, but I seem to be paid like a bird.",
      "I'm glad of the height money, but I don't remember that many ladders.",
    ]
    (:pension, true) => [
      "I'm all for retiring one day, but did the pension have to take that much?",
      "My pension payment has jumped. I didn't sign anything.",
    ]
    (:pension, false) => [
      "It was a big week, yet hardly anything extra went into my pension.",
      "I'm saving for a cottage. Is enough going into my pension?",
    ]
    (:taxable, true) => [
      "They told me the pension would save me money. It seems to be costing me extra.",
      "Between the pension and the tax, I feel I've paid for something twice.",
    ]
    (:taxable, false) => [
      "Has all my pay been shown to the tax office? I don't want a letter from them.",
      "I earned a few extras this week, and the tax barely moved. Is that allowed?",
    ]
    (:bands, true) => [
      "I did a full week and the tax has eaten it. Was it worth coming in?",
      "Have you seen my tax? Am I paying for the whole island?",
    ]
    (:bands, false) => [
      "That was my best week in months, and the tax looks suspiciously gentle.",
      "The lad on the next bench earns what I do and pays more tax. Should I worry?",
    ]
    (:expenses, true) => [
      "I bought rivets with my own money, and I don't think I've had it all back.",
      "I handed in my receipts, but I still feel out of pocket.",
    ]
    (:expenses, false) => [
      "I claimed for a tin of varnish and seem to have made a profit on it.",
      "Thanks for refunding my receipts. It looks like more than I spent, though.",
    ]
    (:holidays, true) => [
      "I had a lovely time at the seaside, until I came home to this payslip.",
      "I thought holidays were paid here. Why does my week look so thin?",
    ]
    (:holidays, false) => [
      "I seem to earn more in a deck chair than I do at work. Can that be right?",
      "My holiday has paid better than I expected. Should I take more of them?",
    ]
    (:sick_days, true) => [
      "I know that being ill costs me, but should it have cost this much?",
      "I was laid up with a fever, and this payslip hasn't made me feel any better.",
    ]
    (:sick_days, false) => [
      "I was off sick, and I lost less than I'd feared. Is that right?",
      "Lying in bed with a cold has paid rather well. Will you want some of it back?",
    ]
  }
}
