// The week's facts: the employee's terms, and the shifts that they worked.
import fields
import extra/data_table
import ../rules/money { dollars }
import ../rules/week { Place, Shift, Week, clock_time }

data ShiftRow { day: Text, start: Text, end: Text, meal_break: Text, place: Place }
pub ShiftRow is fields.Fields

pub view Timesheet(week: Week) {
  <section class="paper timesheet" aria-label="Timesheet">
    <header><h2>"Timesheet"</h2><small>"Checked and always right"</small></header>
    <Terms week={week}/>
    <Shifts shifts={week.shifts}/>
  </section>
}

view Terms(week: Week) {
  <dl class="terms">
    <div><dt>"Hourly rate"</dt><dd>{dollars(week.rate)}</dd></div>
    <div><dt>"Pension rate"</dt><dd>"{week.pension_percent}%"</dd></div>
    <div><dt>"Tax code"</dt><dd>{week.tax_code.title}</dd></div>
    <div><dt>"Receipts"</dt><dd>{dollars(week.receipts)}</dd></div>
  </dl>
  if week.raise is some(raise) {
    <p class="memo">
      "Raised to "
      <strong>{dollars(raise.rate)}</strong>
      " an hour from "
      <strong>{raise.from.title}</strong> "."
    </p>
  }
  if week.is_sick_since_last_week { <p class="memo">"Off sick since last week"</p> }
}

view Shifts(shifts: List<Shift>) {
  live columns = [
    data_table.column("day", "Day", sortable: false),
    data_table.column("start", "In", sortable: false),
    data_table.column("end", "Out", sortable: false),
    data_table.column("meal_break", "Break", sortable: false),
    data_table.column("place", "Where", sortable: false),
  ]
  live table = data_table.table(shifts.map(to_row), row => row.day, @columns)

  <data_table.Table table={@table} label="Shifts" cards={false}>
    view cell(row, field) {
      match field {
        "day" => <strong>{row.day}</strong>
        "place" => <span class="place {row.place.name}">{row.place.title}</span>
        else => <span class="figure">{@table.cell_text(row, field)}</span>
      }
    }
  </data_table.Table>
}

fn to_row(shift: Shift) -> ShiftRow {
  ShiftRow {
    day: shift.day.short,
    start: clock_time(shift.start),
    end: clock_time(shift.end),
    meal_break: "{shift.meal_break} min",
    place: shift.place,
  }
}
