// How earnings become take-home pay, under the invented tax rules of the Isle of Nowhither.
//
// Each line is worked out from the amounts that are printed `above` it, right or wrong. That is how
// one fault flows down a payslip.
import ./misstep { Misstep, makes }
import ./money { Money, percent_of }
import ./rulebook
import ./syllabus { Line }
import ./week { TaxCode, Week }
import ./working { Step, total, total_cents }

pub const low_band: Money = 400.00
pub const low_percent = 10
pub const top_percent = 30

pub fn gross(week: Week, above: [Money], method: [Misstep]) -> List<Step> {
  claim if method.is_empty() { total_cents(result) == rulebook.gross(above) }

  var steps: List<Step> = [
    add(above, :basic),
    add(above, :overtime),
    add(above, :sunday),
    add(above, :allowance),
    add(above, :holiday),
    add(above, :sick),
  ]
  if makes(method, :expenses_in_gross) { steps.push(receipts(week)) }
  steps
}

pub fn pension(week: Week, above: [Money], method: [Misstep]) -> List<Step> {
  claim if method.is_empty() { total_cents(result) == rulebook.pension(week, above) }

  (label, pay) = pensionable_pay(above, method)
  [Step { label, sum: :share(week.pension_percent, pay) }]
}

fn pensionable_pay(above: [Money], method: [Misstep]) -> (Str, Money) {
  if makes(method, :pension_on_basic) { return ("Basic pay alone", amount_on(above, :basic)) }

  leaves_out_allowance = not makes(method, :pension_on_gross)
  leaves_out_sick_pay = not makes(method, :pension_on_sick_pay)
  var pay = amount_on(above, :gross)
  if leaves_out_allowance { pay -= amount_on(above, :allowance) }
  if leaves_out_sick_pay { pay -= amount_on(above, :sick) }
  (describe_gross(leaves_out_allowance, leaves_out_sick_pay), pay)
}

table describe_gross(leaves_out_allowance: Bool, leaves_out_sick_pay: Bool) -> Str {
  true  | true  => "Gross pay less aloft allowance and sick pay"
  true  | false => "Gross pay less aloft allowance"
  false | true  => "Gross pay less sick pay"
  false | false => "All of gross pay"
}

pub fn taxable(above: [Money], method: [Misstep]) -> List<Step> {
  claim if method.is_empty() { total_cents(result) == rulebook.taxable(above) }

  var steps: List<Step> = [add(above, :gross)]
  if not makes(method, :pension_taxed) { steps.push(subtract(above, :pension)) }
  if makes(method, :allowance_untaxed) { steps.push(subtract(above, :allowance)) }
  steps
}

pub fn tax(week: Week, above: [Money], method: [Misstep]) -> List<Step> {
  claim if method.is_empty() { total_cents(result) == rulebook.tax(week, above) }

  code = tax_code(week, method)
  tax_free: Money = if makes(method, :nothing_tax_free) { 0 } else { code.tax_free }
  taxed: Line = if makes(method, :tax_on_gross) { :gross } else { :taxable }
  var bands = fill_bands(amount_on(above, taxed), tax_free)
  if makes(method, :top_rate_throughout) {
    bands = Bands { ..bands, low: 0, top: bands.low + bands.top }
  } else if makes(method, :low_rate_throughout) {
    bands = Bands { ..bands, low: bands.low + bands.top, top: 0 }
  }

  [
    Step { label: "Free tank, code {code.title}", sum: :share(0, bands.free) },
    Step { label: "Low tank", sum: :share(low_percent, bands.low) },
    Step { label: "Overflow", sum: :share(top_percent, bands.top) },
  ]
}

pub fn expenses(week: Week, method: [Misstep]) -> List<Step> {
  claim if method.is_empty() { total_cents(result) == week.receipts.units }

  var steps: List<Step> = [receipts(week)]
  if makes(method, :expenses_taxed) {
    withheld = percent_of(low_percent, week.receipts)
    steps.push(Step { label: "Tax at {low_percent}%", sum: :minus(withheld) })
  }

  steps
}

pub fn take_home(above: [Money], method: [Misstep]) -> List<Step> {
  claim if method.is_empty() { total_cents(result) == rulebook.take_home(above) }

  start: Line = if makes(method, :pension_taken_twice) { :taxable } else { :gross }
  var steps: List<Step> = [add(above, start), subtract(above, :pension), subtract(above, :tax)]
  if makes(method, :expenses_deducted) {
    steps.push(subtract(above, :expenses))
  } else if not makes(method, :expenses_left_out) {
    steps.push(add(above, :expenses))
  }

  steps
}

fn tax_code(week: Week, method: [Misstep]) -> TaxCode {
  for misstep in method {
    if misstep.detail is some(:code(code)) { return code }
  }

  week.tax_code
}

// The manual draws these as tanks, each of which spills into the next.
type Bands { free: Money, low: Money, top: Money }

fn fill_bands(pay: Money, tax_free: Money) -> Bands {
  claim result.free + result.low + result.top == pay

  free = min(pay, tax_free)
  low = min(pay - free, low_band)
  Bands { free, low, top: pay - free - low }
}

fn amount_on(above: [Money], line: Line) -> Money { above[Int(line)] }

fn add(above: [Money], line: Line) -> Step {
  Step { label: line.title, sum: :plus(amount_on(above, line)) }
}

fn subtract(above: [Money], line: Line) -> Step {
  Step { label: line.title, sum: :minus(amount_on(above, line)) }
}

fn receipts(week: Week) -> Step { Step { label: "Receipts", sum: :plus(week.receipts) } }

// When these rules are followed, every cent that is earned or refunded goes to the employee, the
// pension fund or the tax office.
pub proof fn no_cent_goes_missing(week: Week, lines: [Money]) {
  require lines.size == Line.all.size
  require amount_on(lines, :gross) == total(gross(week, lines, []))
  require amount_on(lines, :taxable) == total(taxable(lines, []))
  require amount_on(lines, :expenses) == total(expenses(week, []))
  require amount_on(lines, :take_home) == total(take_home(lines, []))
  claim amount_on(lines, :take_home) + amount_on(lines, :pension) + amount_on(lines, :tax)
    == amount_on(lines, :basic)
      + amount_on(lines, :overtime)
      + amount_on(lines, :sunday)
      + amount_on(lines, :allowance)
      + amount_on(lines, :holiday)
      + amount_on(lines, :sick)
      + week.receipts
}
