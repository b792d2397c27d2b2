// The rulebook. Its numbers come from the constants that the payroll uses.
import icons { Icon }
import ./figures { QuarterHours, TaxTanks }
import ../rules/deductions { low_band, low_percent, top_percent }
import ../rules/earnings { aloft_allowance, standard_hours }
import ../rules/money { dollars }
import ../rules/syllabus { Line }
import ../rules/week { TaxCode }

pub view Manual(open_at: Line?) {
  <article class="manual">
    <header>
      <p>"Hob & Finch weekly payslip, all models"</p>
      <h2>"Clerk’s Workshop Manual"</h2>
    </header>
    <Groundwork/>
    <h3>"Line by line"</h3>
    for line in Line.all {
      <Rule
        id="rule-{line.name}"
        number="{line.number()}"
        title={line.title}
        aria-current={if line == open_at { "true" }}
      >
        <LineRule line={line}/>
      </Rule>
    }
    <footer>
      <Icon name={icons.triangle_alert}/>
      <p>
        <strong>"Fiction. "</strong>
        "Hob & Finch, the Isle of Nowhither and its taxes are invented. Never pay a real person with this manual."
      </p>
    </footer>
  </article>
}

view Groundwork() {
  <h3>"Before you start"</h3>
  <Rule number="A" title="Paid hours">
    "In to Out, less the break."
    <QuarterHours/>
  </Rule>
  <Rule number="B" title="Raises">
    "The new rate covers the day that is named and every day after it. Earlier days keep the old rate. The week runs Monday to Sunday."
  </Rule>
  <Rule number="C" title="Rounding">
    "Round each line to the nearest cent before you use it again. Half a cent goes up."
  </Rule>
  <Rule number="D" title="Days away">
    "A row that says Holiday or Sick wasn’t worked, and earns nothing on lines 1 to 4. Its rostered hours are In to Out, less the break."
  </Rule>
}

view LineRule(line: Line) {
  match line {
    :basic => "The first {standard_hours} paid hours of each day worked, Monday to Saturday, at that day’s rate."
    :overtime => "Paid hours past {standard_hours} in any one day worked, Monday to Saturday, at 1.5 × that day’s rate."
    :sunday => "Every paid hour on a Sunday, at 2 × that day’s rate."
    :allowance => "{dollars(aloft_allowance)} for each shift worked aloft."
    :holiday => "The first {standard_hours} rostered hours of each holiday, at that day’s rate."
    :sick => <SickRule/>
    :gross => "Lines 1 to 6, added up."
    :pension => "The employee’s pension rate, on gross pay less the aloft allowance and sick pay."
    :taxable => "Gross pay less the pension."
    :tax => <TaxRule/>
    :expenses => "Receipts are refunded in full."
    :take_home => "Gross pay, less pension and tax, plus expenses."
  }
}

view SickRule() {
  "The first {standard_hours} rostered hours of each sick day, at half that day’s rate. "
  "But the first day of each spell is an unpaid waiting day. "
  "A spell is a run of sick rows. Work or a holiday ends it, and a day with no row doesn’t. "
  "If the timesheet says “Off sick since last week”, its first spell has had its waiting day."
}

view TaxRule() {
  "On the imaginary Isle of Nowhither, taxable pay is free up to the amount for the tax code. "
  "The next {dollars(low_band)} is taxed at {low_percent}%, and any more at {top_percent}%."
  <dl class="codes" aria-label="Free of tax">
    for code in TaxCode.all {
      <div><dt>{code.title}</dt><dd class="figure">{dollars(code.tax_free)}</dd></div>
    }
  </dl>
  <TaxTanks/>
}

view Rule(number: Str, title: Str, children: view(), ...div) {
  <div class="rule" ...>
    <span class="rule-number">{number}</span>
    <div><strong>"{title}. "</strong> children()</div>
  </div>
}
