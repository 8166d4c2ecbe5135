// The debrief's tables: the points that the opponent won, and the lapses on cross-examination.
import extra/data_table
import ../session
import ../words/lapses { lapses }
import ../words/mistake { Mistake }
import ../words/setbacks { setbacks }
import ./reference { RuleLink }

pub view SetbackTable() {
  <MistakeTable
    name="setbacks"
    label="Points lost"
    rows={setbacks(session.entries)}
    said_heading="What was said"
    lesson_heading="Why it failed"
    all_clear="He didn’t win a single objection or motion."
  />
}

pub view LapseTable() {
  <MistakeTable
    name="lapses"
    label="Lapses on cross-examination"
    rows={lapses(session.entries)}
    said_heading="What happened"
    lesson_heading="What you should have done"
    all_clear="You missed no objection, lost none, and left no concession unexplained."
  />
}

view MistakeTable(
  name: Literal,
  label: Str,
  rows: List<Mistake>,
  said_heading: Str,
  lesson_heading: Str,
  all_clear: Str,
) {
  live columns = [
    data_table.column("line_number", "Line"),
    data_table.column("said", said_heading, sortable: false),
    data_table.column("lesson", lesson_heading, sortable: false),
    data_table.column("rule", "Under", sortable: false),
  ]
  live table =
    data_table.table(rows, row => "{row.line_number}", @columns, default_sort: "line_number")

  if rows.is_empty() {
    <p class="muted">{all_clear}</p>
  } else {
    <data_table.Table table={@table} label={label} class="mistakes {name}">
      view cell(row, field) {
        match field {
          "said" if row.kind is some(kind) => <span><b>"{kind} "</b><q>{row.said}</q></span>
          "said" => <q>{row.said}</q>
          "lesson" => <span>{row.lesson}</span>
          "rule" => <RuleLink rule={row.rule}/>
          else => "{row.line_number}"
        }
      }
    </data_table.Table>
    if @table.page_count > 1 { <data_table.Footer table={@table}/> }
  }
}
