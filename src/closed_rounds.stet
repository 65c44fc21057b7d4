// Rule 11 of NOTES.md: once a round has closed, only voiding a question or correcting its key can
// change its scores. `State.rules` proves `stay_as_they_were` of every change, and this goes from
// there to the scores.
part proofs/closed_rounds

import ./fair_scores
import ./records
import ./state { Question, State }

pub spec fn stay_as_they_were(before: State, after: State) -> Bool {
  rounds_stay(before, after)
    and questions_stay(before, after)
    and keys_stay(before, after)
    and answers_stay(before, after)
    and excuses_stay(before, after)
}

spec fn rounds_stay(before: State, after: State) -> Bool {
  every id: Text {
    if is_closed(before, id) { identical(after.rounds.row(id), before.rounds.row(id)) }
  }
}

spec fn questions_stay(before: State, after: State) -> Bool {
  every id: Text {
    question_stays(before, before.questions.row(id), after.questions.row(id))
  }
}

spec fn question_stays(before: State, was: Question?, now: Question?) -> Bool {
  if not is_in_closed(before, was) and not is_in_closed(before, now) { return true }
  is_voided = was?.status == :approved and now?.status == :voided
  identical(was, now)
    or (is_voided and now?.round_id == was?.round_id and now?.author_id == was?.author_id)
}

spec fn keys_stay(before: State, after: State) -> Bool {
  every id: Text {
    if is_in_closed(before, before.questions.row(id)) {
      identical(after.keys.row(id), before.keys.row(id))
    }
  }
}

spec fn answers_stay(before: State, after: State) -> Bool {
  every id: (Text, Text) {
    if is_in_closed(before, before.questions.row(id.0)) {
      identical(after.answers.row(id), before.answers.row(id))
    }
  }
}

spec fn excuses_stay(before: State, after: State) -> Bool {
  every id: (Text, Text) {
    if is_closed(before, id.0) { identical(after.excuses.row(id), before.excuses.row(id)) }
  }
}

spec fn is_closed(db: State, round_id: Str) -> Bool { db.rounds.row(round_id)?.stage == :closed }

spec fn is_in_closed(db: State, question: Question?) -> Bool {
  question is some(asked) and is_closed(db, asked.round_id)
}

// The quiz as it was, without the questions that are now voided.
spec fn still_standing(before: State, after: State, round_id: Str) -> [(Text, Question)] {
  records.quiz(before, round_id).filter(((id, _)) => after.questions.row(id)?.status != :voided)
}

// The old rows, with only the corrections brought up to date.
spec fn corrected(before: State, after: State) -> State {
  State { ..before, corrections: after.corrections }
}

// The same students are scored, on the old keys and answers of the questions that still stand, with
// their latest corrections and with as many missing. So if none was voided or corrected, every
// score is just what it was.
pub proof fn only_voiding_and_correcting_change_scores(
  before: State,
  after: State,
  round_id: Text,
  student_id: Text,
) {
  require stay_as_they_were(before, after) and is_closed(before, round_id)

  spec roster = records.roster(before, round_id)
  spec standing = still_standing(before, after, round_id)
  spec missing = fair_scores.missing(before, round_id, student_id)
  claim identical(records.roster(after, round_id), roster)
  claim fair_scores.of(after, round_id, student_id)
    == fair_scores.over(corrected(before, after), standing, roster, student_id, missing)
  claim if (every (id, question) in records.quiz(before, round_id) {
    after.questions.row(id)?.status == question.status
      and identical(after.corrections.row(id), before.corrections.row(id))
  }) {
    fair_scores.of(after, round_id, student_id) == fair_scores.of(before, round_id, student_id)
  }

  records.same_roster(before, after, round_id)
  as_many_are_missing(before, after, round_id, student_id)
  lists_the_quiz(before, round_id)
  same_questions_stand(before, after, round_id)
  they_score_the_same(corrected(before, after), after, standing, roster, student_id, missing)
  if (every (id, _) in standing {
    identical(after.corrections.row(id), before.corrections.row(id))
  }) {
    they_score_the_same(before, after, standing, roster, student_id, missing)
  }

  fair_scores.voided_questions_drop_out(
    after,
    records.quiz(after, round_id),
    roster,
    student_id,
    missing,
  )
  fair_scores.voided_questions_drop_out(
    before,
    records.quiz(before, round_id),
    roster,
    student_id,
    missing,
  )
}
