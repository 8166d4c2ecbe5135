// The objections and motions that the opponent won.
import extra/data_table
import ../session
import ../words/review { setbacks }
import ./reference { RuleLink }

pub view SetbackTable() {
  live rows = setbacks(session.entries)
  live columns = [
    data_table.column("line_number", "Line"),
    data_table.column("said", "What was said", sortable: false),
    data_table.column("reason", "Why it failed", sortable: false),
    data_table.column("rule", "Under", sortable: false),
  ]
  live table =
    data_table.table(@rows, row => "{row.line_number}", @columns, default_sort: "line_number")

  if @rows.is_empty() {
    <p class="muted">"He didn’t win a single objection or motion."</p>
  } else {
    <data_table.Table table={@table} label="Points lost" class="setbacks">
      view cell(row, field) {
        match field {
          "said" => <q>{row.said}</q>
          "reason" => <span>{row.reason}</span>
          "rule" => <RuleLink rule={row.rule}/>
          else => "{row.line_number}"
        }
      }
    </data_table.Table>
    if @table.page_count > 1 { <data_table.Footer table={@table}/> }
  }
}
