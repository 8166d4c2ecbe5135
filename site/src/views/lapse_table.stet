// The objections that the lawyer missed or lost, and the concessions that still need explaining.
import extra/data_table
import ../session
import ../words/lapses { lapses }
import ./reference { RuleLink }

pub view LapseTable() {
  live rows = lapses(session.entries)
  live columns = [
    data_table.column("line_number", "Line"),
    data_table.column("said", "What happened", sortable: false),
    data_table.column("remedy", "What you should have done", sortable: false),
    data_table.column("rule", "Under", sortable: false),
  ]
  live table =
    data_table.table(@rows, row => "{row.line_number}", @columns, default_sort: "line_number")

  if @rows.is_empty() {
    <p class="muted">"You missed no objection, lost none, and left no concession unexplained."</p>
  } else {
    <data_table.Table table={@table} label="Lapses on cross-examination" class="lapses">
      view cell(row, field) {
        match field {
          "said" => <span><b>"{row.kind} "</b><q>{row.said}</q></span>
          "remedy" => <span>{row.remedy}</span>
          "rule" => <RuleLink rule={row.rule}/>
          else => "{row.line_number}"
        }
      }
    </data_table.Table>
    if @table.page_count > 1 { <data_table.Footer table={@table}/> }
  }
}
