import ../rules/arithmetic { evaluate_money }
import ../rules/audit { Audit }
import ../rules/reasoning { fitting_methods }
import ../rules/samples { away_week, busy_week }
import ../rules/syllabus { Line }
import ../rules/week { Week }

// What she is told that she did, if she types this sum for a line of a correct payslip.
fn diagnose(week: Week, line: Line, sum: Str) -> Text? {
  (audit, amount) = (Audit(week, none), try evaluate_money(sum))
  :sound_line(:mixed_up(mixups)) = audit.judge(:correction(line, amount)) else return none
  what_was_done(mixups, fitting_methods(week, audit.printed, line, amount, mixups))
}

fn diagnosis(line: Line, sum: Str) -> Text? { diagnose(busy_week(), line, sum) }

fn away_diagnosis(line: Line, sum: Str) -> Text? { diagnose(away_week(), line, sum) }

test diagnosis {
  :sunday, "4.5 x 22 x 1.5"          => "paid Sunday at time and a half"
  :sunday, "4.5 x 22"                => "paid Sunday like any other day"
  :sunday, "5 x 22 x 2"              => "counted break time as paid time"
  :sunday, "4.30 x 22 x 2"           => "read minutes as hundredths of an hour"
  :basic, "29.75 x 22"               => "applied the raise to the whole week"
  :basic, "29.75 x 20"               => "kept to the old rate after the raise"
  :basic, "23.75 x 20 + 6 x 22"      => "started the raise a day late"
  :basic, "623 - 176"                => "left the shift on Thursday out of basic pay"
  :basic, "21.75 x 20"               => "kept to the old rate after the raise, and left the shift on Tuesday or Thursday out of basic pay"
  :overtime, "0"                     => "counted overtime only past 40 hours in the week"
  :overtime, "1.5 x 20 + 22"         => "paid overtime at the plain rate"
  :overtime, "(1.5 x 20 + 22) x 2"   => "paid overtime at double time"
  :allowance, "14.50"                => "paid the aloft allowance once for the week"
  :allowance, "5 x 14.50"            => "paid the aloft allowance for shifts on the ground"
  :pension, "5% x 928"               => "took pension from the aloft allowance too"
  :pension, "5% x 623"               => "took pension from basic pay alone"
  :taxable, "928"                    => "left the pension in taxable pay"
  :taxable, "928 - 44.95 - 29"       => "treated the aloft allowance as free of tax"
  :take_home, "761.73 - 44.95"       => "took the pension off a second time"
  :tax, "30% x (883.05 - 150)"       => "charged the top rate on all the taxed pay"
  :tax, "10% x (883.05 - 150)"       => "charged the low rate on the overflow too"
  :tax, "10% x 400 + 30% x 483.05"   => "taxed the pay from its very first dollar"
  :gross, "928 + 18.60"              => "counted the refund as part of gross pay"
  :expenses, "90% x 18.60"           => "took tax out of the refund"
  :take_home, "743.13 - 18.60"       => "subtracted the refund instead of adding it"
  :take_home, "928 - 44.95 - 139.92" => "left the refund out of take-home pay"
}

test away_diagnosis {
  :basic, "320.00"         => "paid a holiday in basic pay as well"
  :holiday, "190.00"       => "paid a holiday’s rostered hours past 8"
  :holiday, "0.00"         => "left holidays unpaid"
  :holiday, "176.00"       => "applied the raise to the whole week"
  :sick, "237.25"          => "paid for a waiting day"
  :sick, "324.50"          => "paid sick days at the full rate"
  :sick, "88.00"           => "started a new spell where the old one goes on"
  :sick, "147.50"          => "kept to the old rate after the raise"
  :sick, "167.75"          => "counted break time as paid time"
  :sick, "(6.45 + 8) x 11" => "read minutes as hundredths of an hour"
  :pension, "34.41"        => "took pension from sick pay too"
  :pension, "27.03"        => "took pension from the aloft allowance too"
  :pension, "5% x 702.75"  => "took pension from the aloft allowance too, and took pension from sick pay too"
  :tax, "85.83"            => "worked out the tax on gross pay"
  :tax, "92.94"            => "used the tax code Wren"
  :tax, "56.94"            => "used the tax code Albatross"
  :tax, "100.83"           => "worked out the tax on gross pay, and used the tax code Wren"
  :basic, "0.00"           => "left the shift on Monday out of basic pay"
}

// Each lesson was read against the manual's rule. If you reword one, you have to do that again.
test lesson {
  // Rule 3: every paid hour on a Sunday, at 2 × the rate.
  :sunday_as_overtime     => "Sunday isn’t overtime. It has its own rate, which is double."
  :sunday_as_weekday      => "Sunday is double time from its first hour."

  // Rule A: In to Out, less the break, and 30 min is 0.50 h.
  :breaks_paid            => "Breaks are unpaid, so take them off before you count the hours."
  :minutes_as_decimals    => "An hour has 60 minutes, so 7 h 30 min is 7.50 hours and not 7.30."

  // Rule 1: each day worked, Monday to Saturday.
  :shift_left_out         => "Every shift worked from Monday to Saturday earns basic pay, so tick off each row."

  // Rule B: the new rate covers the day that is named, and every day after it.
  :raise_all_week         => "A raise never reaches back. The days before it keep the old rate."
  :raise_ignored          => "A raise doesn’t wait for next week. It starts on the day that is named."
  :raise_a_day_late       => "The day that is named is already at the new rate."

  // Rule 2: hours past 8 in any one day, at 1.5 × the rate.
  :overtime_by_week       => "Overtime goes by the day here. A short day never cancels a long one."
  :overtime_at_plain_rate => "Each hour of overtime earns half as much again."
  :overtime_doubled       => "Overtime is time and a half. Only Sunday is double."

  // Rule 4: the allowance is for each shift worked aloft.
  :allowance_once         => "The allowance goes by the shift, so each shift aloft earns it again."
  :allowance_every_shift  => "Only the shifts that are marked Aloft earn the allowance."

  // Rule 8: the pension is on gross pay less the aloft allowance and sick pay.
  :pension_on_gross       => "The allowance is a part of gross pay that the pension leaves out."
  :pension_on_basic       => "Overtime, Sunday pay and holiday pay count toward the pension, just as basic pay does."

  // Rules 9 and 12: taxable pay and take-home pay each take the pension from gross pay.
  :pension_taxed          => "The pension comes off first, so nobody is taxed on what they save."
  :allowance_untaxed      => "The allowance escapes the pension, but it doesn’t escape tax."
  :pension_taken_twice    => "Start from gross pay. Taxable pay has already lost the pension."

  // Rule 10: taxable pay fills each tank before the next gets a cent.
  :top_rate_throughout    => "Only the overflow pays the top rate. The low tank keeps its own."
  :low_rate_throughout    => "The low tank holds only so much. What spills over pays the top rate."
  :nothing_tax_free       => "The free tank fills first, and the tax code says how big it is."
  :tax_on_gross           => "Tax is worked out on taxable pay, which has already lost the pension."
  :wrong_tax_code         => "Use the code on the timesheet. Each code has a free tank of its own size."

  // Rules 7, 11 and 12: receipts are refunded in full, and only added to take-home pay.
  :expenses_in_gross      => "A refund isn’t earnings. It joins at the end, after pension and tax."
  :expenses_taxed         => "A refund is the employee’s own money coming back, so it isn’t taxed."
  :expenses_deducted      => "Expenses are owed to the employee, so they add to take-home pay."
  :expenses_left_out      => "A refund isn’t in gross pay, so it has to be added at the end."

  // Rules D and 5: a holiday earns its first 8 rostered hours, and nothing on lines 1 to 4.
  :holiday_in_basic       => "A holiday is paid once, on its own line. Basic pay is for days worked."
  :holiday_past_eight     => "A holiday earns 8 hours at most, however many were rostered."
  :holiday_unpaid         => "A holiday is paid time off, at that day’s full rate."

  // Rules 6 and 8: half the rate after each spell's first day, with no pension taken.
  :waiting_day_paid       => "The first day of each spell is a waiting day, and earns nothing."
  :sick_at_full_rate      => "A sick day earns half that day’s rate."
  :spell_restarted        => "Only work or a holiday ends a spell. A day with no row doesn’t, and nor does a new week."
  :pension_on_sick_pay    => "Sick pay is taxed, but the pension leaves it out."
}
