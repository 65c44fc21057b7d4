// The teacher's tables, which have a row for each student.
import fields
import extra/data_table
import ../../src/results { Score, StudentScores }
import ./scores { ScoreBar, percent }

const whole_class = data_table.Query { page_size: 100 }

// Answering sorts by percentage, since each student's is out of a different number. Writing sorts
// by points, since writing more is meant to earn more. Students sort by their `position` in the
// server's list, which has namesakes in order of address. That's text, or the column would be
// aligned as numbers are.
data ScoreRow { position: Text, answering: Int?, writing: Int, scores: StudentScores }

ScoreRow is fields.Fields

pub view ScoreTable(scores: List<StudentScores>) {
  live rows = List.filled_by(scores.size, i => ScoreRow {
    position: i.zero_pad(9),
    answering: percent(scores[i].answering),
    writing: scores[i].writing.points,
    scores: scores[i],
  })

  live columns = [
    data_table.column("position", "Student", cell_class: "wrap"),
    data_table.column("answering", "Answering"),
    data_table.column("writing", "Writing"),
  ]
  var query = whole_class
  live table =
    data_table.table(@rows, row => row.scores.id, @columns, @query, on.query: @query = value)

  <data_table.Table table={@table} label="Scores" empty="There are no scores yet." cards={false}>
    view cell(row, field) {
      match field {
        "answering" => <ScoreCell score={row.scores.answering}/>
        "writing" => <ScoreCell score={row.scores.writing}/>
        else => {
          <div class="name">{row.scores.name}</div>
          <small class="email muted">{row.scores.email}</small>
        }
      }
    }
  </data_table.Table>
  if @table.page_count > 1 { <data_table.Footer table={@table}/> }
}

pub data ProgressRow { id: Text, name: Text, done: Int, out_of: Int }

pub ProgressRow is fields.Fields

pub view ProgressTable(heading: Str, rows: List<ProgressRow>) {
  live columns = [
    data_table.column("name", "Student", cell_class: "wrap"),
    data_table.column("done", heading),
  ]
  var query = whole_class
  live table = data_table.table(rows, row => row.id, @columns, @query, on.query: @query = value)

  <data_table.Table
    table={@table}
    label="Progress"
    empty="This class has no students yet."
    cards={false}
  >
    view cell(row, field) {
      if field == "done" {
        <ScoreCell score={Score { points: row.done, out_of: row.out_of }}/>
      } else {
        {row.name}
      }
    }
  </data_table.Table>
  if @table.page_count > 1 { <data_table.Footer table={@table}/> }
}

view ScoreCell(score: Score) {
  <span class="score-cell">
    <span class="score">"{score.points} of {score.out_of}"</span>
    <span class="bar wide-only"><ScoreBar score={score}/></span>
    <span class="muted percent wide-only">
      if percent(score) is some(share) { "{share}%" } else { "–" }
    </span>
  </span>
}
