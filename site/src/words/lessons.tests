import ../rules/arithmetic { evaluate_money }
import ../rules/audit { Audit }
import ../rules/samples { busy_week }
import ../rules/syllabus { Line }

// What she is told that she did, if she types this sum for a line of the busy week.
fn diagnosis(line: Line, sum: Str) -> Text? {
  verdict = Audit(busy_week(), none).judge(:correction(line, try evaluate_money(sum)))
  :sound_line(:mixed_up(method)) = verdict else return none
  method.map(what_was_done).join(", and ")
}

test diagnosis {
  :sunday, "4.5 x 22 x 1.5"          => "paid Sunday at time and a half"
  :sunday, "4.5 x 22"                => "paid Sunday like any other day"
  :sunday, "5 x 22 x 2"              => "counted break time as paid time"
  :sunday, "4.30 x 22 x 2"           => "read minutes as hundredths of an hour"
  :basic, "29.75 x 22"               => "applied the raise to the whole week"
  :basic, "29.75 x 20"               => "kept to the old rate after the raise"
  :basic, "23.75 x 20 + 6 x 22"      => "started the raise a day late"
  :overtime, "0"                     => "counted overtime only past 40 hours in the week"
  :overtime, "1.5 x 20 + 22"         => "paid overtime at the plain rate"
  :overtime, "(1.5 x 20 + 22) x 2"   => "paid overtime at double time"
  :allowance, "14.50"                => "paid the aloft allowance once for the week"
  :allowance, "5 x 14.50"            => "paid the aloft allowance for shifts on the ground"
  :pension, "5% x 928"               => "took pension from the aloft allowance too"
  :pension, "5% x 623"               => "took pension from basic pay alone"
  :taxable, "928"                    => "left the pension in taxable pay"
  :taxable, "928 - 44.95 - 29"       => "treated the aloft allowance as free of tax"
  :take_home, "761.73 - 44.95"       => "took the pension off a second time"
  :tax, "30% x (883.05 - 150)"       => "charged the top rate on all the taxed pay"
  :tax, "10% x (883.05 - 150)"       => "charged the low rate on the overflow too"
  :tax, "10% x 400 + 30% x 483.05"   => "taxed the pay from its very first dollar"
  :gross, "928 + 18.60"              => "counted the refund as part of gross pay"
  :expenses, "90% x 18.60"           => "took tax out of the refund"
  :take_home, "743.13 - 18.60"       => "subtracted the refund instead of adding it"
  :take_home, "928 - 44.95 - 139.92" => "left the refund out of take-home pay"
}
