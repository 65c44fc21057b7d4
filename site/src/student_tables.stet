// The teacher's tables, which have a row for each student.
import fields
import extra/data_table
import ../../src/excuses
import ../../src/scoring { Score }
import ./names { Name }
import ./scores { ScoreBar, percent }

// `scores` has one for each of its table's score columns. An excused student's aren't shown.
pub data StudentRow { id: Text, name: Text, email: Text, is_excused: Bool, scores: List<Score> }

// Each row has the score for answering, and then the one for writing.
pub view ScoreTable(rows: List<StudentRow>) {
  // Each student's answering is out of a different number, so its points can't be compared.
  live columns = [
    ScoreColumn { heading: "Answering", sorts_by: :percentage },
    ScoreColumn { heading: "Writing", sorts_by: :points },
  ]

  <StudentTable label="Scores" empty="There are no scores yet." columns={@columns} rows={rows}/>
}

// Each row has one score, which is how much of their work the student has done.
pub view ProgressTable(round_id: Text, heading: Str, rows: List<StudentRow>) {
  <StudentTable
    label="Progress"
    empty="This class has no students yet."
    columns={[ScoreColumn { heading, sorts_by: :points }]}
    rows={rows}
    excuses_from={round_id}
  />
}

type Measure = points | percentage
data ScoreColumn { heading: Text, sorts_by: Measure }

// A data table sorts a column by the field that has its name, and can't look inside a list. So
// `first` and `second` have what the score columns sort by. Students sort by their `position` in
// the server's list, which has namesakes in order of address. That's text, or the column would be
// aligned as numbers are.
data Sortable { position: Text, first: Int?, second: Int?, student: StudentRow }

Sortable is fields.Fields

const score_fields: List<Text> = ["first", "second"]

// None goes last, whichever way the column is sorted.
fn sort_value(student: StudentRow, columns: [ScoreColumn], at: Int) -> Int? {
  if student.is_excused { return none }
  match (try columns.get(at)).sorts_by {
    :points => student.scores[at].points
    :percentage => percent(student.scores[at])
  }
}

fn data_columns(columns: [ScoreColumn], can_excuse: Bool) -> List<data_table.Column> {
  var all: List<data_table.Column> = [data_table.column("position", "Student", cell_class: "wrap")]
  for i, column in columns { all.push(data_table.column(score_fields[i], column.heading)) }
  if can_excuse { all.push(data_table.actions_column("Excuse", width: 120)) }
  all
}

// If `excuses_from` has a round's id, each row ends with a button for that round.
view StudentTable(
  label: Str,
  empty: Str,
  columns: List<ScoreColumn>,
  rows: List<StudentRow>,
  excuses_from: Text? = none,
) {
  live sortable = List.filled_by(rows.size, i => Sortable {
    position: i.zero_pad(9),
    first: sort_value(rows[i], columns, 0),
    second: sort_value(rows[i], columns, 1),
    student: rows[i],
  })

  live all_columns = data_columns(columns, excuses_from is not none)
  var query = data_table.Query { page_size: 100 }
  live table = data_table.table(
    @sortable,
    row => row.student.id,
    @all_columns,
    @query,
    on.query: @query = value,
  )

  <data_table.Table table={@table} label={label} empty={empty} cards={false}>
    view cell(row, field) {
      if score_fields.find(field) is some(i) {
        if row.student.is_excused {
          <ExcusedCell/>
        } else {
          <ScoreCell score={row.student.scores[i]}/>
        }
      } else if field == "actions" and excuses_from is some(round_id) {
        <ExcuseButton round_id={round_id} student={row.student}/>
      } else {
        <StudentCell name={row.student.name} email={row.student.email}/>
      }
    }
  </data_table.Table>
  if @table.page_count > 1 { <data_table.Footer table={@table}/> }
}

view ExcuseButton(round_id: Text, student: StudentRow) {
  <button
    class="ghost small"
    aria-label={
      if student.is_excused {
        "Take back the excuse for {student.email}"
      } else {
        "Excuse {student.email}"
      }
    }
    on.click={await Server.excuses.set_excused(round_id, student.id, not student.is_excused)}
  >
    if student.is_excused { "Take back" } else { "Excuse" }
  </button>
}

view StudentCell(name: Str, email: Str) {
  <div class="name"><Name name={name}/></div>
  <small class="email muted">{email}</small>
}

view ExcusedCell() { <span class="badge score">"Excused"</span> }

view ScoreCell(score: Score) {
  <span class="score-cell">
    <span class="score">"{score.points} of {score.out_of}"</span>
    <span class="bar wide-only"><ScoreBar score={score}/></span>
    <span class="muted percent wide-only">
      if percent(score) is some(share) { "{share}%" } else { "–" }
    </span>
  </span>
}
