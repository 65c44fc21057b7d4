// How each question of a quiz went, as far as the viewer may see. scoring.stet adds these up.
part proofs/outcomes

import server/backend { User }
import ./access
import ./privacy
import ./records
import ./scoring { Outcome }
import ./state { Question, State }

pub fn outcomes_of(db: State, user: User, questions: [(Text, Question)]) -> List<Outcome> {
  proved require every (id, question) in questions { db.questions.row(id) == question }
  claim result.size == questions.size
  claim every i, (id, question) in questions {
    outcome_of(db, user, id, question) returns _
      and identical(result[i], outcome_of(db, user, id, question))
  }

  claim every i, row in questions { is_outcome_of(result[i], db, user, row.1.round_id, row) }

  questions.map(((id, question)) => outcome_of(db, user, id, question))
}

fn outcome_of(db: State, user: User, id: Str, question: Question) -> Outcome {
  proved require db.questions.row(id) == question
  claim is_outcome_of(result, db, user, question.round_id, (id, question))

  answers = access.answers(db, user, id) else panic("whoever sees the results can see the answers")
  Outcome {
    author_id: question.author_id,
    status: question.status,
    right_choices: access.right_choices(db, user, id),
    answers: answers.all,
    answer_by: answers.by_student,
  }
}

// ## What the claims mean

pub spec fn is_outcome_of(
  outcome: Outcome,
  db: State,
  user: User,
  round_id: Str,
  row: (Text, Question),
) -> Bool {
  opaque

  (id, question) = row
  outcome.author_id == question.author_id
    and outcome.status == question.status
    and records.are_right_choices(outcome.right_choices, db, id)
    and access.are_all_answers(outcome.answers, db, id, records.roster(db, round_id))
    and every student_id: Text {
      outcome.answer_by.get(student_id)
        == if records.may_see_scores(db, user, round_id, student_id) {
          records.answer(db, id, student_id)
        } else {
          none
        }
    }
}

pub spec fn are_outcomes_of(
  outcomes: [Outcome],
  db: State,
  user: User,
  round_id: Str,
  rows: [(Text, Question)],
) -> Bool {
  outcomes.size == rows.size
    and every i in 0..rows.size { is_outcome_of(outcomes[i], db, user, round_id, rows[i]) }
}
