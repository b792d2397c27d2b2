// How each mix-up is explained.
import ../rules/misstep { Detail, Misstep, ways_to_make }
import ../rules/syllabus { Mixup }

// This follows a subject, such as "You" or "The payslip". The `methods` are the ways of making
// these mix-ups that fit an amount, and each day or tax code in them is named.
pub fn what_was_done(mixups: [Mixup], methods: [List<Misstep>]) -> Text {
  missteps = methods.flat_map(method => method)
  deeds = mixups.map(mixup => {
    details = ways_to_make(mixup).filter(way => missteps.has(way)).filter_map(way => way.detail)
    deed(mixup, one_of(details.map(title)))
  })

  deeds.join(", and ")
}

fn one_of(names: [Text]) -> Text {
  if names.size <= 2 { names.join(" or ") } else { "{names[0]}, {one_of(names[1..])}" }
}

fn title(detail: Detail) -> Text {
  match detail {
    :day(day) => day.title
    :code(code) => code.title
  }
}

fn deed(mixup: Mixup, which: Str) -> Text {
  match mixup {
    :sunday_as_overtime => "paid Sunday at time and a half"
    :sunday_as_weekday => "paid Sunday like any other day"
    :breaks_paid => "counted break time as paid time"
    :minutes_as_decimals => "read minutes as hundredths of an hour"
    :raise_all_week => "applied the raise to the whole week"
    :raise_ignored => "kept to the old rate after the raise"
    :raise_a_day_late => "started the raise a day late"
    :overtime_by_week => "counted overtime only past 40 hours in the week"
    :overtime_at_plain_rate => "paid overtime at the plain rate"
    :overtime_doubled => "paid overtime at double time"
    :allowance_once => "paid the aloft allowance once for the week"
    :allowance_every_shift => "paid the aloft allowance for shifts on the ground"
    :pension_on_gross => "took pension from the aloft allowance too"
    :pension_on_basic => "took pension from basic pay alone"
    :pension_taxed => "left the pension in taxable pay"
    :allowance_untaxed => "treated the aloft allowance as free of tax"
    :pension_taken_twice => "took the pension off a second time"
    :top_rate_throughout => "charged the top rate on all the taxed pay"
    :low_rate_throughout => "charged the low rate on the overflow too"
    :nothing_tax_free => "taxed the pay from its very first dollar"
    :expenses_in_gross => "counted the refund as part of gross pay"
    :expenses_taxed => "took tax out of the refund"
    :expenses_deducted => "subtracted the refund instead of adding it"
    :expenses_left_out => "left the refund out of take-home pay"
    :holiday_in_basic => "paid a holiday in basic pay as well"
    :holiday_past_eight => "paid a holiday’s rostered hours past 8"
    :holiday_unpaid => "left holidays unpaid"
    :waiting_day_paid => "paid for a waiting day"
    :sick_at_full_rate => "paid sick days at the full rate"
    :spell_restarted => "started a new spell where the old one goes on"
    :pension_on_sick_pay => "took pension from sick pay too"
    :shift_left_out => "left the shift on {which} out of basic pay"
    :tax_on_gross => "worked out the tax on gross pay"
    :wrong_tax_code => "used the tax code {which}"
  }
}

pub table lesson(mixup: Mixup) -> Str {
  :sunday_as_overtime     => "Sunday isn’t overtime. It has its own rate, which is double."
  :sunday_as_weekday      => "Sunday is double time from its first hour."
  :breaks_paid            => "Breaks are unpaid, so take them off before you count the hours."
  :minutes_as_decimals    => "An hour has 60 minutes, so 7 h 30 min is 7.50 hours and not 7.30."
  :raise_all_week         => "A raise never reaches back. The days before it keep the old rate."
  :raise_ignored          => "A raise doesn’t wait for next week. It starts on the day that is named."
  :raise_a_day_late       => "The day that is named is already at the new rate."
  :overtime_by_week       => "Overtime goes by the day here. A short day never cancels a long one."
  :overtime_at_plain_rate => "Each hour of overtime earns half as much again."
  :overtime_doubled       => "Overtime is time and a half. Only Sunday is double."
  :allowance_once         => "The allowance goes by the shift, so each shift aloft earns it again."
  :allowance_every_shift  => "Only the shifts that are marked Aloft earn the allowance."
  :pension_on_gross       => "The allowance is a part of gross pay that the pension leaves out."
  :pension_on_basic       => "Overtime, Sunday pay and holiday pay count toward the pension, just as basic pay does."
  :pension_taxed          => "The pension comes off first, so nobody is taxed on what they save."
  :allowance_untaxed      => "The allowance escapes the pension, but it doesn’t escape tax."
  :pension_taken_twice    => "Start from gross pay. Taxable pay has already lost the pension."
  :top_rate_throughout    => "Only the overflow pays the top rate. The low tank keeps its own."
  :low_rate_throughout    => "The low tank holds only so much. What spills over pays the top rate."
  :nothing_tax_free       => "The free tank fills first, and the tax code says how big it is."
  :expenses_in_gross      => "A refund isn’t earnings. It joins at the end, after pension and tax."
  :expenses_taxed         => "A refund is the employee’s own money coming back, so it isn’t taxed."
  :expenses_deducted      => "Expenses are owed to the employee, so they add to take-home pay."
  :expenses_left_out      => "A refund isn’t in gross pay, so it has to be added at the end."
  :holiday_in_basic       => "A holiday is paid once, on its own line. Basic pay is for days worked."
  :holiday_past_eight     => "A holiday earns 8 hours at most, however many were rostered."
  :holiday_unpaid         => "A holiday is paid time off, at that day’s full rate."
  :waiting_day_paid       => "The first day of each spell is a waiting day, and earns nothing."
  :sick_at_full_rate      => "A sick day earns half that day’s rate."
  :spell_restarted        => "Only work or a holiday ends a spell. A day with no row doesn’t, and nor does a new week."
  :pension_on_sick_pay    => "Sick pay is taxed, but the pension leaves it out."
  :shift_left_out         => "Every shift worked from Monday to Saturday earns basic pay, so tick off each row."
  :tax_on_gross           => "Tax is worked out on taxable pay, which has already lost the pension."
  :wrong_tax_code         => "Use the code on the timesheet. Each code has a free tank of its own size."
}
