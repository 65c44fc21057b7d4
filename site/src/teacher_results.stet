// What the teacher sees once the quiz has opened. The first tab shows no keys, and no scores until
// the round closes. It does show whose question has just been voided (see NOTES.md).
import icons { Icon }
import widgets/tabs
import ../../src/disputes
import ../../src/results { QuestionResult, Results }
import ../../src/rounds { RoundCard }
import ./dispute_dialogs { CorrectionDialog }
import ./layout { Loading }
import ./result_card { ResultCard }
import ./student_tables { ProgressRow, ProgressTable, ScoreTable }
import ./verdicts { Spectrum }
import ./void_button { VoidButton }

table Tab   | label: Str {
  students  | "Students"
  questions | "Questions and keys"
}

pub view TeacherResults(round: RoundCard) {
  live found = Server.results.of_round(round.id)
  live disputed = Server.disputes.list(round.id)
  var tab = Tab.students
  var correcting: Int? = none

  <tabs.Tabs
    id="results"
    aria-label="Results"
    items={Tab.all}
    selected={@tab}
    on.select={@tab = value}
  >
    view label(item) { {item.label} }
  </tabs.Tabs>
  <tabs.Panel id="results" class="stack">
    if @found is some(found) {
      if @tab is :questions {
        <AllQuestions questions={found.questions} on.correct={@correcting = value}/>
      } else if round.stage is :closed {
        <FinalScores found={found}/>
      } else {
        <QuizProgress found={found}/>
      }
    } else {
      <Loading failure={@found.failure}/>
    }
  </tabs.Panel>
  if @correcting is some(number) and @found is some(found) and @disputed is some(disputed) {
    <CorrectionDialog
      question={found.questions[number - 1]}
      dispute={disputed[number - 1]}
      on.close={@correcting = none}
    />
  }
}

view QuizProgress(found: Results) {
  live rows = found.scores.map(it => ProgressRow {
    id: it.id,
    name: it.name,
    done: it.answered,
    out_of: it.answering.out_of,
  })

  <dl class="stats">
    <Stat
      label="Students finished"
      part={@rows.count(it => it.done == it.out_of)}
      whole={@rows.size}
    />
    <Stat label="Answers in" part={@rows.sum(it => it.done)} whole={@rows.sum(it => it.out_of)}/>
  </dl>
  <ProgressTable heading="Answered" rows={@rows}/>
}

view FinalScores(found: Results) {
  live tallies = found.questions.filter(it => it.submission.status is :approved).map(it => it.tally)

  <dl class="stats">
    <Stat
      label="In the sweet spot"
      part={@tallies.count(it => it.verdict() is :sweet_spot)}
      whole={@tallies.size}
    />
    <Stat
      label="Right answers"
      part={@tallies.sum(it => it.right)}
      whole={@tallies.sum(it => it.respondents)}
    />
  </dl>
  <ScoreTable scores={found.scores}/>
}

view Stat(label: Str, part: Int, whole: Int) {
  <div><dt>{label}</dt><dd>"{part} of {whole}"</dd></div>
}

view AllQuestions(questions: List<QuestionResult>, on.correct: Int) {
  <Spectrum questions={questions}/>
  <div class="question-grid">
    for question in questions {
      <ResultCard question={question}>
        view challenges() {}
        if question.submission.status is :approved {
          <button
            class="ghost end"
            aria-label="Correct question {question.number}"
            on.click={on.correct(question.number)}
          >
            <Icon name={icons.pencil}/>"Correct"
          </button>
          <VoidButton question={question}/>
        }
      </ResultCard>
    }
  </div>
}
