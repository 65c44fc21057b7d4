// How a round went. The teacher can watch this during the quiz, and students see it after closing.
import extra/text_order
import server/backend { User }
import ../share/sweet_spot { Tally }
import ./access
import ./account
import ./rounds { check_stage }
import ./scoring { Outcome }
import ./state { Question, Round, State }
import ./writing { Submission }

pub type Score = scoring.Score

// `picks` counts those who picked each choice, and `chosen` is the viewer's own answer. Only the
// teacher gets `author`.
pub data QuestionResult {
  key number: Int,
  submission: Submission,
  author: Text?,
  is_own: Bool,
  chosen: Int?,
  picks: List<Int>,
  tally: Tally,
}

pub data StudentScores { key id: Text, name: Text, answered: Int, answering: Score, writing: Score }

// A student gets only their own row of `scores`, if they have one.
pub data Results { questions: List<QuestionResult>, scores: List<StudentScores> }

export query of_round(user: User, db: State, round_id: Text) -> Results {
  round = access.round(db, user, round_id)
  if not access.may_see_results(db, user, round) { check_stage(round, :closed) }

  var questions = List<QuestionResult>(), outcomes = List<Outcome>()
  for i, (id, question) in access.quiz_questions(db, user, round_id) {
    outcome = outcome_of(db, user, id, question)
    questions.push(QuestionResult {
      number: i + 1,
      submission: writing.submission(db, user, id, question),
      author: access.author_name(db, user, round, question),
      is_own: question.author_id == user.id,
      chosen: outcome.answer_by.get(user.id),
      picks: List.filled_by(
        question.choices.size,
        choice => outcome.answers.count(it => it == choice),
      ),
      tally: outcome.tally(),
    })

    outcomes.push(outcome)
  }

  Results { questions, scores: scores_for(db, user, round, outcomes) }
}

pub data RoundScores { topic: Text, scores: List<StudentScores> }
pub data Gradebook { rounds: List<RoundScores>, totals: List<StudentScores> }

export query gradebook(user: User, db: State, class_id: Text) -> Gradebook {
  _ = access.class_as_teacher(db, user, class_id)
  var closed = List<RoundScores>()
  for (round_id, round) in access.rounds_of(db, user, class_id) {
    if round.stage is not :closed { continue }
    questions = access.quiz_questions(db, user, round_id)
    outcomes = questions.map(((id, question)) => outcome_of(db, user, id, question))
    closed.push(RoundScores {
      topic: round.plan.topic,
      scores: scores_for(db, user, round, outcomes),
    })
  }

  Gradebook { totals: add_up(closed.flat_map(it => it.scores)), rounds: closed }
}

fn add_up(rows: [StudentScores]) -> List<StudentScores> {
  var by_student = Map<Text, StudentScores>()
  for row in rows {
    if edit by_student.get(row.id) is some(total) {
      total.answered += row.answered
      total.answering.add(row.answering)
      total.writing.add(row.writing)
    } else {
      by_student[row.id] = row
    }
  }

  var totals = by_student.values()
  text_order.sort_by(edit totals, row => row.name)
  totals
}

fn outcome_of(db: State, user: User, id: Str, question: Question) -> Outcome {
  key = access.key(db, user, id) else panic("whoever sees the results can see the keys")
  answers = access.answers(db, user, id) else panic("whoever sees the results can see the answers")
  Outcome {
    author_id: question.author_id,
    status: question.status,
    right_choice: key.choice,
    answers: answers.all,
    answer_by: answers.by_student,
  }
}

fn scores_for(db: State, user: User, round: Round, outcomes: [Outcome]) -> List<StudentScores> {
  var scores = access.students_with_visible_scores(db, user, round).map(id => StudentScores {
    id,
    name: account.name_of(db, id),
    answered: outcomes.count(it => it.status is :approved and it.answer_by.has(id)),
    answering: scoring.answering(outcomes, id),
    writing: scoring.writing(outcomes, id),
  })

  text_order.sort_by(edit scores, row => row.name)
  scores
}
