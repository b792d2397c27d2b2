// A clerk who knows nothing but what is on screen, and works it out with rules/pencil.tests.
import test_tabs { BrowserTab, css, open_tab, wait }
import ./helpers { correct, shown }
import ./rules/money { Money }
import ./rules/pencil { by_pencil }
import ./rules/syllabus { Line }
import ./rules/week { Day, Place, Raise, Shift, TaxCode, Week }

with test_tabs

test "a clerk who only reads the screen solves a whole course unaided" {
  set_time_limit(120s)
  tab = open_tab("/")
  for _ in 0..22 {
    settle_case(tab)
    expect shown(tab, ".credit").starts_with("Unaided!")
    tab.click("Next case")
    wait(1s)  // Or her next press could be ignored as a double click.
  }

  expect shown(tab, ".tally p") == "11 of 11 mastered"
}

fn settle_case(tab: BrowserTab) {
  right = by_pencil(read_timesheet(tab))
  printed = read_payslip(tab)
  match Line.all.first_where(line => printed[Int(line)] != right[Int(line)]) {
    some(line) => correct(tab, line, right[Int(line)].text())
    none => tab.click("This payslip is correct")
  }

  expect read_payslip(tab) == right
}

fn read_payslip(tab: BrowserTab) -> List<Money> {
  tab.texts(css(".payslip .amount")).map(amount => read_money(amount))
}

fn read_timesheet(tab: BrowserTab) -> Week {
  [rate, pension, tax_code, receipts] = tab.texts(css(".terms dd")) else panic("no terms")
  memos = tab.texts(css(".memo"))
  Week {
    shifts: tab.texts(css(".timesheet td")).chunks(5).map(row => read_shift(row)),
    rate: read_money(rate),
    raise: memos.first_where(memo => memo.starts_with("Raised")).map(memo => read_raise(memo)),
    pension_percent: read_number(pension.replace("%", "")),
    tax_code: TaxCode.from_name(tax_code.lower_ascii()) else panic("not a tax code"),
    receipts: read_money(receipts),
    is_sick_since_last_week: memos.has("Off sick since last week"),
  }
}

fn read_shift(row: [Text]) -> Shift {
  Shift {
    day: read_day(row[0]),
    start: read_time(row[1]),
    end: read_time(row[2]),
    meal_break: read_number(row[3].replace(" min", "")),
    place: Place.from_name(row[4].lower_ascii()) else panic("not a place"),
  }
}

fn read_raise(memo: Str) -> Raise {
  ["Raised", "to", rate, "an", "hour", "from", day] =
    memo.split(' ').list() else panic("not a raise")
  Raise { from: read_day(day.replace(".", "")), rate: read_money(rate) }
}

// This goes by the days' names, so as not to trust the table that the page prints them from.
fn read_day(text: Str) -> Day {
  Day.all.first_where(day => day.name.starts_with(text.lower_ascii())) else panic("not a day")
}

fn read_time(text: Str) -> Int { read_number(text[..2]) * 60 + read_number(text[3..]) }

fn read_number(text: Str) -> Int { text.to_int() else panic("not a number") }

fn read_money(text: Str) -> Money {
  Money.read(text.replace("$", "").replace(",", "")) else panic("not an amount")
}
