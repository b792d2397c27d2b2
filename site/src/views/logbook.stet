// The list of closed cases, and the way to wipe it.
import fields
import extra/data_table
import widgets/dialog
import ../rules/drill { Ending, Entry }
import ../words/lessons { lesson }

data LogRow { number: Int, employee: Text, fault: Text, ending: Text, lessons: Text }
pub LogRow is fields.Fields

table describe(ending: Ending) -> Str {
  :unaided => "Unaided"
  :helped  => "With help"
  :retried => "After a wrong answer"
}

pub view Logbook(log: List<Entry>, on.start_over) {
  live columns = [
    data_table.column("number", "Case"),
    data_table.column("employee", "Employee"),
    data_table.column("fault", "Fault"),
    data_table.column("ending", "Solved"),
    data_table.column("lessons", "To remember", sortable: false, cell_class: "wrap"),
  ]
  live rows = List.filled_by(log.size, at => to_row(at + 1, log[at]))
  live table = data_table.table(@rows, row => "{row.number}", @columns, default_sort: "-number")

  action ask_to_start_over() {
    skip if running

    detail = "This wipes your marks, your logbook and the case on your desk."
    if await dialog.confirm(
      "Start over?",
      detail: detail,
      accept: "Wipe everything",
      is_destructive: true,
    ) {
      await on.start_over()
    }
  }

  <section class="paper logbook">
    <header>
      <h2>"Logbook"</h2>
      <button class="ghost small" disabled={log.is_empty()} on.click={ask_to_start_over()}>
        "Start over"
      </button>
    </header>
    <div class="entries">
      <data_table.Table
        table={@table}
        label="Closed cases"
        empty="Each case that you close will be listed here."
      />
      if not log.is_empty() {
        <data_table.Footer table={@table}/>
      }
    </div>
    <dialog.ConfirmDialog/>
  </section>
}

fn to_row(number: Int, entry: Entry) -> LogRow {
  LogRow {
    number,
    employee: entry.employee.full_name,
    fault: if entry.plan.is_faulty { entry.plan.hinge.line.title } else { "None" },
    ending: describe(entry.ending),
    lessons: entry.mistakes.map(lesson).join(" "),
  }
}
