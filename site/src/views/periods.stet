// Every period that has been pasted, and whether it counts toward the stage that's running.
import fields
import extra/data_table
import ../desk
import ../rules/evidence { counts_toward }
import ../rules/period { Cell, Method, Period, all_cells }
import ../rules/rollout { Running }
import ../words

data Row { from: Moment, standing: Text, period: Period }
Row is fields.Fields

const counted = "Counted"
const missing_data = "Missing data"

fn standing(period: Period, running: Running?) -> Text {
  if not period.is_complete() { return missing_data }
  since = running?.since else return "No stage running"
  if period.span.from < since { return "Began before stage" }
  match Method.all.count(it => counts_toward(period, since, it)) {
    0 => "Not counted"
    1 | 2 => "Partly counted"
    else => counted
  }
}

fn heading(cell: Cell) -> Text { "{cell.0.label}, {cell.1.label}" }

fn columns() -> List<data_table.Column> {
  [data_table.column("from", "Period"), data_table.column("standing", "Status", filter: true)]
    + all_cells.map(cell => {
      data_table.column(
        heading(cell),
        heading(cell),
        sortable: false,
        numeric: true,
        has_data: false,
      )
    })
}

pub view Periods() {
  live rows = desk.periods.map(period => {
    Row { from: period.span.from, standing: standing(period, desk.rollout.running()), period }
  })

  live table =
    data_table.table(@rows, row => "{row.from}", columns(), default_sort: "-from", selectable: true)

  fn remove_selected() {
    spans = @table.selected_rows().map(row => row.period.span)
    desk.change(it => {
      for span in spans { it.ledger.remove(span) }
    })

    @table.clear_selection()
  }

  <div class="row">
    <p class="muted">"Each cell has successes / failures."</p>
    <div class="row end">
      <data_table.Filter table={@table} field="standing"/>
      <button disabled={@table.selected.size == 0} on.click={remove_selected()}>
        "Remove selected"
      </button>
    </div>
  </div>
  <data_table.Table table={@table} label="Periods" empty="No periods have been pasted yet.">
    // A row's label names its checkbox, and would otherwise be `from` in UTC.
    view row(index, row) {
      named = data_table.Row { ..row, label: words.span(row.record.period.span) }
      <data_table.TableRow table={@table} index={index} row={named} cell={PeriodCell}/>
    }
  </data_table.Table>
  <data_table.Footer table={@table}/>
}

view PeriodCell(row: Row, field: Text) {
  if all_cells.first_where(it => heading(it) == field) is some(wanted) {
    if row.period.cells.get(wanted) is some(counts) {
      "{counts.successes.with_commas()} / {counts.failures.with_commas()}"
    } else {
      <span class="warning">"missing"</span>
    }
  } else if field == "from" {
    {words.span(row.period.span)}
  } else {
    <span
      class="badge"
      class.success={row.standing == counted}
      class.warning={row.standing == missing_data}
    >
      {row.standing}
    </span>
    if not row.period.set_aside.is_empty() {
      <small class="set-aside muted">"Set aside for {words.methods(row.period.set_aside)}"</small>
    }
  }
}
