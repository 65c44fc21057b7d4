// A class's scores over all of its closed rounds.
import browser
import calls { CallError }
import csv
import icons { Icon }
import ../../src/results { Gradebook, RoundScores }
import ./challenge_parts { count_open }
import ./layout { Loading }
import ./student_tables { ScoreTable, StudentRow }

pub view GradebookPanel(class_id: Text, class_name: Text, open_challenges: Int) {
  live revision = Server.results.gradebook_revision(class_id)
  var book: Gradebook? = none
  var failure: CallError? = none
  var download_failure: CallError? = none

  // This scores a whole year's rounds, so it isn't fetched again after everyone's saves.
  task load {
    run while @revision is not none
    restart on @revision

    loop {
      @book = await Server.results.gradebook(class_id) catch error {
        @book = none
        @failure = error
        await sleep(5s)
        continue
      }

      return
    }
  }

  // The table may be behind, so the file has scores of its own.
  fn download() {
    @download_failure = none
    latest = await Server.results.gradebook(class_id) catch error {
      @download_failure = error
      return
    }

    Files.download(File([spreadsheet(latest.rounds)], "{class_name}.csv"))
  }

  if @download_failure is some(error) {
    <p class="alert danger" role="alert">"The download failed. {error.message}"</p>
  }
  if @book is some(book) {
    if book.rounds.is_empty() {
      <p class="empty">"Scores appear here when you close a round."</p>
    } else {
      <div class="row">
        <h2>"Totals over {book.rounds.size.with_noun("closed round", "closed rounds")}"</h2>
        <button class="end" on.click={await download()}>
          <Icon name={icons.download}/>"Download for a spreadsheet"
        </button>
      </div>
      if open_challenges > 0 {
        <p class="alert warning">
          "These scores may change, since you have {count_open(open_challenges)} to settle."
        </p>
      }
      rows = book.totals.map(it => StudentRow {
        id: it.id,
        name: it.name,
        email: it.email,
        is_excused: false,
        scores: [it.answering, it.writing],
      })
      <ScoreTable rows={rows}/>
    }
  } else {
    <Loading failure={@revision.failure else @failure}/>
  }
}

// It has a row for each student in each round.
fn spreadsheet(rounds: [RoundScores]) -> Text {
  var sheet = csv.Writer.for_people(',', [:words, :words, :words])
  sheet.write_row([
    "Round", "Student", "Email", "Answering", "Answering out of", "Writing", "Writing out of",
  ])
  for round in rounds {
    for student in round.scores {
      sheet.write_cell(round.topic)
      sheet.write_cell(student.name)
      sheet.write_cell(student.email)
      for score in [student.answering, student.writing] {
        for figure in [score.points, score.out_of] {
          sheet.write_cell(if student.is_excused { "Excused" } else { "{figure}" })
        }
      }

      sheet.end_row()
    }
  }

  "\u{feff}{sheet.take_text()}"  // Excel needs this mark to read accented names.
}
