// The teacher's tables, which have a row for each student.
import fields
import extra/data_table
import ../../src/excuses
import ../../src/score_rows { StudentScores }
import ../../src/scoring { Score }
import ./names { Name }
import ./scores { ScoreBar, percent }

const whole_class = data_table.Query { page_size: 100 }

// Answering sorts by percentage, since each student's is out of a different number. Writing sorts
// by points, since writing more is meant to earn more. Students sort by their `position` in the
// server's list, which has namesakes in order of address. That's text, or the column would be
// aligned as numbers are.
data ScoreRow { position: Text, answering: Int?, writing: Int?, scores: StudentScores }

ScoreRow is fields.Fields

pub view ScoreTable(scores: List<StudentScores>) {
  live rows = List.filled_by(scores.size, i => ScoreRow {
    position: i.zero_pad(9),
    answering: percent(scores[i].answering),
    writing: if scores[i].is_excused { none } else { scores[i].writing.points },
    scores: scores[i],
  })

  live columns = [
    data_table.column("position", "Student", cell_class: "wrap"),
    data_table.column("answering", "Answering"),
    data_table.column("writing", "Writing"),
  ]
  var query = whole_class
  live table =
    data_table.table(@rows, row => row.scores.id, @columns, @query, on.query: @query = value)

  <data_table.Table table={@table} label="Scores" empty="There are no scores yet." cards={false}>
    view cell(row, field) {
      match field {
        "answering" | "writing" if row.scores.is_excused => <ExcusedCell/>
        "answering" => <ScoreCell score={row.scores.answering}/>
        "writing" => <ScoreCell score={row.scores.writing}/>
        else => <StudentCell name={row.scores.name} email={row.scores.email}/>
      }
    }
  </data_table.Table>
  if @table.page_count > 1 { <data_table.Footer table={@table}/> }
}

// `done` is none for someone who is excused.
pub data Progress { id: Text, name: Text, email: Text, done: Int?, out_of: Int }

// Students sort by their `position`, as in a ScoreRow.
data ProgressRow { position: Text, done: Int?, student: Progress }

ProgressRow is fields.Fields

pub view ProgressTable(round_id: Text, heading: Str, students: List<Progress>) {
  live rows = List.filled_by(students.size, i => ProgressRow {
    position: i.zero_pad(9),
    done: students[i].done,
    student: students[i],
  })

  live columns = [
    data_table.column("position", "Student", cell_class: "wrap"),
    data_table.column("done", heading),
    data_table.actions_column("Excuse", width: 120),
  ]
  var query = whole_class
  live table =
    data_table.table(@rows, row => row.student.id, @columns, @query, on.query: @query = value)

  <data_table.Table
    table={@table}
    label="Progress"
    empty="This class has no students yet."
    cards={false}
  >
    view cell(row, field) {
      match (field, row.done) {
        ("done", some(done)) => <ScoreCell
          score={Score { points: done, out_of: row.student.out_of }}
        />
        ("done", none) => <ExcusedCell/>
        ("actions", _) => <ExcuseButton round_id={round_id} student={row.student}/>
        else => <StudentCell name={row.student.name} email={row.student.email}/>
      }
    }
  </data_table.Table>
  if @table.page_count > 1 { <data_table.Footer table={@table}/> }
}

view ExcuseButton(round_id: Text, student: Progress) {
  live is_excused = student.done is none

  <button
    class="ghost small"
    aria-label={
      if @is_excused {
        "Take back the excuse for {student.email}"
      } else {
        "Excuse {student.email}"
      }
    }
    on.click={await Server.excuses.set_excused(round_id, student.id, not @is_excused)}
  >
    if @is_excused { "Take back" } else { "Excuse" }
  </button>
}

view StudentCell(name: Str, email: Str) {
  <div class="name"><Name name={name}/></div>
  <small class="email muted">{email}</small>
}

view ExcusedCell() { <span class="badge score">"Excused"</span> }

view ScoreCell(score: Score) {
  <span class="score-cell">
    <span class="score">"{score.points} of {score.out_of}"</span>
    <span class="bar wide-only"><ScoreBar score={score}/></span>
    <span class="muted percent wide-only">
      if percent(score) is some(share) { "{share}%" } else { "–" }
    </span>
  </span>
}
