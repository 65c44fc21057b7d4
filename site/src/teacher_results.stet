// What the teacher sees once the quiz has opened. The first tab shows no keys, and no scores until
// the round closes. It does show whose question has just been voided (see README.md).
import widgets/tabs
import ../../src/disputes
import ../../src/results { Results }
import ../../src/rounds { RoundCard }
import ../../src/scoring { Score }
import ./layout { Loading }
import ./student_tables { ProgressTable, ScoreTable, StudentRow }
import ./teacher_questions { TeacherQuestions }
import ./verdicts { Spectrum }

table Tab    | label: Str {
  students   | "Students"
  questions  | "Questions and keys"
  challenges | "Challenges"
}

pub view TeacherResults(round: RoundCard) {
  live found = Server.results.of_round(round.id)
  live disputed = Server.disputes.list(round.id)
  live open_count = @disputed.map(all => all.sum(it => it.standing.open.size)) else 0
  var tab = Tab.students

  <tabs.Tabs
    id="results"
    aria-label="Results"
    items={Tab.all.filter(it => it is not :challenges or round.stage is :closed)}
    selected={@tab}
    on.select={@tab = value}
  >
    view label(item) {
      {item.label}
      if item is :challenges and @open_count > 0 {
        <span class="badge warning">"{@open_count}"</span>
      }
    }
  </tabs.Tabs>
  <tabs.Panel id="results" class="stack">
    if @found is some(found) and @disputed is some(disputed) {
      if @tab is :questions { <Spectrum questions={found.questions}/> }
      if @tab is not :students {
        <TeacherQuestions
          questions={found.questions}
          disputes={disputed}
          only_challenged={@tab is :challenges}
        />
      } else if round.stage is :closed {
        <FinalScores found={found}/>
      } else {
        <QuizProgress round_id={round.id} found={found}/>
      }
    } else {
      <Loading failure={@found.failure else @disputed.failure}/>
    }
  </tabs.Panel>
}

view QuizProgress(round_id: Text, found: Results) {
  live scored = found.scores.filter(it => not it.is_excused)
  live rows = found.scores.map(it => StudentRow {
    id: it.id,
    name: it.name,
    email: it.email,
    is_excused: it.is_excused,
    scores: [Score { points: it.answered, out_of: it.answering.out_of }],
  })

  <dl class="stats">
    <Stat
      label="Students finished"
      part={@scored.count(it => it.answered == it.answering.out_of)}
      whole={@scored.size}
    />
    <Stat
      label="Answers in"
      part={@scored.sum(it => it.answered)}
      whole={@scored.sum(it => it.answering.out_of)}
    />
  </dl>
  <ProgressTable round_id={round_id} heading="Answered" rows={@rows}/>
}

view FinalScores(found: Results) {
  live tallies = found.questions.filter(it => it.submission.status is :approved).map(it => it.tally)
  live rows = found.scores.map(it => StudentRow {
    id: it.id,
    name: it.name,
    email: it.email,
    is_excused: it.is_excused,
    scores: [it.answering, it.writing],
  })

  <dl class="stats">
    <Stat
      label="In the sweet spot"
      part={@tallies.count(it => it.verdict() is :sweet_spot)}
      whole={@tallies.size}
    />
    <Stat
      label="Right answers"
      part={@tallies.sum(it => it.right)}
      whole={@tallies.sum(it => it.respondents)}
    />
  </dl>
  <ScoreTable rows={@rows}/>
}

view Stat(label: Str, part: Int, whole: Int) {
  <div><dt>{label}</dt><dd>"{part} of {whole}"</dd></div>
}
