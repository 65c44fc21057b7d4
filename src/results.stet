// How a round went. The teacher can watch this during the quiz, and students see it after closing.
part gradebook, proofs/gradebook, proofs/results

import server/backend { User }
import ../share/sweet_spot { Tally }
import ./access
import ./account
import ./outcomes { is_outcome_of, outcomes_alike, outcomes_of }
import ./privacy
import ./records
import ./rounds { check_stage }
import ./score_rows { StudentScores, are_fair, rows_alike, scores_for }
import ./scoring { Outcome, Score }
import ./state { Question, Round, State }
import ./writing { Submission }

// `picks` counts those who picked each choice, and `chosen` is the viewer's own answer. Only the
// teacher gets `author`. `submission` has the author's own key, whatever `right_choices` now are.
pub data QuestionResult {
  key number: Int,
  submission: Submission,
  right_choices: List<Int>,
  correction_reason: Text?,
  author: Text?,
  is_own: Bool,
  chosen: Int?,
  picks: List<Int>,
  tally: Tally,
}

// A student gets only their own row of `scores`, if they have one.
pub data Results { questions: List<QuestionResult>, scores: List<StudentScores> }

export query of_round(user: User, db: State, round_id: Text) -> Results {
  claim succeeds == records.may_get_results(db, user, round_id)
  claim if succeeds { are_fair(result.scores, db, user, round_id) }
  claim if succeeds {
    show_how_they_went(result.questions, db, user, records.quiz(db, round_id))
  }

  round = access.round(db, user, round_id)
  if not access.may_see_results(db, user, round) { check_stage(round, :closed) }

  quiz = access.quiz_questions(db, user, round_id)
  outcomes = outcomes_of(db, user, quiz)

  // An answer that's neither scored nor for practice would look as if it had counted.
  shows_own_answers = access.is_scored_or_excused(db, user, round_id, round)
  Results {
    questions: List.filled_by(
      quiz.size,
      i => result_of(db, user, round, i + 1, quiz[i], outcomes[i], shows_own_answers),
    ),
    scores: scores_for(db, user, round_id, outcomes),
  }
}

fn result_of(
  db: State,
  user: User,
  round: Round,
  number: Int,
  row: (Text, Question),
  outcome: Outcome,
  shows_own_answer: Bool,
) -> QuestionResult {
  claim result.number == number
  claim if db.rounds.row(row.1.round_id) == round
      and db.questions.row(row.0) == row.1
      and records.may_get_results(db, user, row.1.round_id)
      and is_outcome_of(outcome, db, user, row.1.round_id, row)
      and shows_own_answer == is_scored_or_excused(db, user, row.1.round_id) {
    shows_how_it_went(result, db, user, row)
  }

  (id, question) = row
  QuestionResult {
    number,
    submission: writing.submission(db, user, id, question),
    right_choices: outcome.right_choices,
    correction_reason: access.correction(db, user, id)?.reason,
    author: access.author_name(db, user, round, question),
    is_own: question.author_id == user.id,
    chosen: if shows_own_answer { access.own_answer(db, user, id) } else { none },
    picks: List.filled_by(
      question.choices.size,
      choice => outcome.answers.count(it => it == choice),
    ),
    tally: outcome.tally(),
  }
}

// ## What the claims mean

spec fn show_how_they_went(
  shown: [QuestionResult],
  db: State,
  user: User,
  quiz: [(Text, Question)],
) -> Bool {
  shown.size == quiz.size and every i, row in quiz {
    shown[i].number == i + 1 and shows_how_it_went(shown[i], db, user, row)
  }
}

spec fn shows_how_it_went(
  shown: QuestionResult,
  db: State,
  user: User,
  row: (Text, Question),
) -> Bool {
  (id, question) = row
  round = db.rounds.row(question.round_id) else return false
  key = records.key(db, id) else return false
  roster = records.roster(db, question.round_id)
  shows_own_answer = is_scored_or_excused(db, user, question.round_id)
  shown.submission.id == id
    and shown.submission.status == question.status
    and shown.submission.wording.prompt == question.prompt
    and shown.submission.wording.choices == question.choices
    and shown.submission.wording.right_choice == key.choice
    and shown.submission.wording.explanation == key.explanation
    and records.are_right_choices(shown.right_choices, db, id)
    and shown.correction_reason == records.correction(db, id)?.reason
    and (shown.author is none or records.teaches(db, user, round.class_id))
    and shown.is_own == (question.author_id == user.id)
    and shown.chosen == (if shows_own_answer { records.answer(db, id, user.id) } else { none })
    and shown.tally.respondents == records.respondents(db, id, roster)
    and shown.tally.right == records.right_answers(db, id, roster)
    and shown.picks.size == question.choices.size
    and every choice, count in shown.picks { count == records.picks(db, id, roster, choice) }
}

spec fn is_scored_or_excused(db: State, user: User, round_id: Str) -> Bool {
  records.roster(db, round_id).has(user.id) or records.is_excused(db, round_id, user.id)
}
