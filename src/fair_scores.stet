// Rules 7 to 10 and 12 of NOTES.md, in terms of the saved questions, keys, corrections, answers and
// excuses. score_rows.stet claims that these are the scores that it sends.
part proofs/fair_scores

import ./records
import ./state { Question, State }

pub spec data Scores {
  answered: Int,
  right: Int,
  could_take: Int,
  writing_points: Int,
  writing_out_of: Int,
  missing: Int = 0,
}

pub spec fn of(db: State, round_id: Str, student_id: Str) -> Scores {
  opaque

  over(
    db,
    records.quiz(db, round_id),
    records.roster(db, round_id),
    student_id,
    missing(db, round_id, student_id),
  )
}

pub spec fn missing(db: State, round_id: Str, student_id: Str) -> Int {
  written = records.written(db, round_id, student_id)
  never_written = max(0, records.quota(db, round_id) - written.size)
  never_written + written.count(row => row.1.status is :sent_back)
}

pub spec fn over(
  db: State,
  questions: [(Text, Question)],
  roster: [Text],
  student_id: Str,
  missing_count: Int,
) -> Scores {
  Scores {
    answered: questions.sum(row => from_one(db, row, roster, student_id).answered),
    right: questions.sum(row => from_one(db, row, roster, student_id).right),
    could_take: questions.sum(row => from_one(db, row, roster, student_id).could_take),
    writing_points: questions.sum(row => from_one(db, row, roster, student_id).writing_points),
    writing_out_of: 3 * missing_count
      + questions.sum(row => from_one(db, row, roster, student_id).writing_out_of),
    missing: missing_count,
  }
}

// What one question adds to a student's scores.
pub spec fn from_one(db: State, row: (Text, Question), roster: [Text], student_id: Str) -> Scores {
  (id, question) = row
  choice = records.answer(db, id, student_id)
  is_right = choice is some(picked) and records.is_right(db, id, picked)
  counts = question.status is :approved
  could_take = counts and question.author_id != student_id
  is_judged =
    counts and question.author_id == student_id and records.respondents(db, id, roster) > 0
  Scores {
    answered: if counts and choice is not none { 1 } else { 0 },
    right: if could_take and is_right { 1 } else { 0 },
    could_take: if could_take { 1 } else { 0 },
    writing_points: if is_judged { worth(db, id, roster) } else { 0 },
    writing_out_of: if is_judged { 3 } else { 0 },
  }
}

spec fn worth(db: State, question_id: Str, roster: [Text]) -> Int {
  respondents = records.respondents(db, question_id, roster)
  right = records.right_answers(db, question_id, roster)
  if respondents <= 3 * right <= 2 * respondents { 3 } else { 1 }
}

// Rule 8 in its own words. Rule 6 keeps what they wrote within the quota.
pub proof fn writing_is_out_of_what_was_asked(db: State, round_id: Str, student_id: Str) {
  spec written = records.written(db, round_id, student_id)
  spec quota = records.quota(db, round_id)

  require db.rounds.row(round_id)?.stage != :writing and written.size <= quota

  spec roster = records.roster(db, round_id)
  claim of(db, round_id, student_id).writing_out_of
    == 3 * quota - 3 * written.count(row => drops_out(db, row, roster))

  drafts_add_nothing(db, records.questions(db, round_id), roster, student_id)
  each_has_one_fate(db, records.questions(db, round_id), roster, student_id)
}

spec fn drops_out(db: State, row: (Text, Question), roster: [Text]) -> Bool {
  match row.1.status {
    :voided | :waiting => true
    :approved => records.respondents(db, row.0, roster) == 0
    :sent_back => false
  }
}

// Rule 7. `other` may have any challenges, and may have come to the same right choices by any keys
// and corrections, as by having had them from the start.
pub proof fn only_present_right_choices_count(
  db: State,
  other: State,
  round_id: Str,
  student_id: Str,
) {
  require identical(other, State {
    ..db,
    keys: other.keys,
    corrections: other.corrections,
    challenges: other.challenges,
  })

  require every (id, _) in records.quiz(db, round_id) {
    every choice: Int {
      records.is_right(other, id, choice) == records.is_right(db, id, choice)
    }
  }

  claim of(other, round_id, student_id) == of(db, round_id, student_id)

  spec roster = records.roster(db, round_id)
  spec quiz = records.quiz(db, round_id)
  scores_the_same_quiz(db, other, round_id, student_id)
  prove every row in quiz {
    from_one(other, row, roster, student_id) == from_one(db, row, roster, student_id)
  } by {
    prove records.respondents(other, row.0, roster) == records.respondents(db, row.0, roster)
    prove records.right_answers(other, row.0, roster) == records.right_answers(db, row.0, roster)
  }

  add_up_the_same(db, other, quiz, roster, student_id, missing(db, round_id, student_id))
}

// Rule 12. `other` may have any answers from those who are excused from the round, or none.
pub proof fn practice_changes_no_score(db: State, other: State, round_id: Text, student_id: Text) {
  require identical(other, State { ..db, answers: other.answers })
  require every id: (Text, Text) {
    records.is_excused(db, round_id, id.1) or identical(other.answers.row(id), db.answers.row(id))
  }

  require not records.is_excused(db, round_id, student_id)
  claim of(other, round_id, student_id) == of(db, round_id, student_id)

  spec roster = records.roster(db, round_id)
  spec quiz = records.quiz(db, round_id)
  scores_the_same_quiz(db, other, round_id, student_id)
  prove every id in roster { not records.is_excused(db, round_id, id) }
  prove every row in quiz {
    from_one(other, row, roster, student_id) == from_one(db, row, roster, student_id)
  } by {
    prove every id in roster {
      records.answer(other, row.0, id) == records.answer(db, row.0, id)
    }

    prove records.respondents(other, row.0, roster) == records.respondents(db, row.0, roster)
    prove records.right_answers(other, row.0, roster) == records.right_answers(db, row.0, roster)
  }

  add_up_the_same(db, other, quiz, roster, student_id, missing(db, round_id, student_id))
}

// Rule 12 again. `other` may have any excuses from other rounds.
pub proof fn excuses_keep_to_their_round(
  db: State,
  other: State,
  round_id: Text,
  student_id: Text,
) {
  require identical(other, State { ..db, excuses: other.excuses })
  require every id: Text {
    records.is_excused(other, round_id, id) == records.is_excused(db, round_id, id)
  }

  claim identical(records.roster(other, round_id), records.roster(db, round_id))
  claim of(other, round_id, student_id) == of(db, round_id, student_id)
}

// ## Harm that the rules mustn't do

// Whoever else is excused, a student keeps every mark for answering, out of the same questions.
pub proof fn excuses_cost_no_classmate_a_mark(
  db: State,
  other: State,
  round_id: Text,
  student_id: Text,
) {
  require identical(other, State { ..db, excuses: other.excuses })

  spec was = of(db, round_id, student_id)
  spec now = of(other, round_id, student_id)
  claim now.right == was.right and now.could_take == was.could_take

  spec quiz = records.quiz(db, round_id)
  prove identical(records.quiz(other, round_id), quiz)
  answering_ignores_the_roster(
    db,
    other,
    quiz,
    records.roster(db, round_id),
    records.roster(other, round_id),
    student_id,
  )
}

pub proof fn nobody_gets_over_full_marks(db: State, round_id: Str, student_id: Str) {
  spec scores = of(db, round_id, student_id)
  claim 0 <= scores.right <= scores.could_take
  claim 0 <= scores.writing_points <= scores.writing_out_of
}

// No correction changes what a score is out of.
pub proof fn corrections_keep_what_scores_are_out_of(
  db: State,
  other: State,
  round_id: Str,
  student_id: Str,
) {
  require identical(other, State { ..db, corrections: other.corrections })

  spec was = of(db, round_id, student_id)
  spec now = of(other, round_id, student_id)
  claim now.could_take == was.could_take and now.writing_out_of == was.writing_out_of

  spec roster = records.roster(db, round_id)
  spec quiz = records.quiz(db, round_id)
  scores_the_same_quiz(db, other, round_id, student_id)
  prove every row in quiz {
    from_one(other, row, roster, student_id).writing_out_of
      == from_one(db, row, roster, student_id).writing_out_of
  }

  prove every row in quiz {
    from_one(other, row, roster, student_id).could_take
      == from_one(db, row, roster, student_id).could_take
  }
}

// Everyone's scores are what they'd be if the voided questions had never been asked for.
pub proof fn voided_questions_drop_out(
  db: State,
  questions: [(Text, Question)],
  roster: [Text],
  student_id: Str,
  missing_count: Int,
) {
  spec rest = questions.filter(row => row.1.status is not :voided)
  claim over(db, questions, roster, student_id, missing_count)
    == over(db, rest, roster, student_id, missing_count)

  if questions.size > 0 {
    voided_questions_drop_out(
      db,
      questions[..questions.size - 1],
      roster,
      student_id,
      missing_count,
    )
  }
}

// `without` lacks one of the student's questions. Whatever became of that, leaving it unwritten
// gives them no more points, out of no fewer, and so no higher a percentage.
pub proof fn not_writing_never_pays(
  db: State,
  without: State,
  round_id: Str,
  student_id: Str,
  at: Size,
) {
  spec all = records.questions(db, round_id)

  require at < all.size and all[at].1.author_id == student_id
  require records.written(db, round_id, student_id).size <= records.quota(db, round_id)
  require identical(without, State { ..db, questions: without.questions })
  require identical(records.questions(without, round_id), all[..at] + all[at + 1..])

  spec written = of(db, round_id, student_id)
  spec unwritten = of(without, round_id, student_id)
  claim unwritten.writing_points <= written.writing_points
  claim unwritten.writing_out_of >= written.writing_out_of

  spec roster = records.roster(db, round_id)
  spec rest = records.questions(without, round_id)
  prove identical(records.roster(without, round_id), roster)
  one_fewer(db, all, at, roster, student_id)
  drafts_add_nothing(db, all, roster, student_id)
  drafts_add_nothing(without, rest, roster, student_id)
  prove every row in rest {
    from_one(without, row, roster, student_id) == from_one(db, row, roster, student_id)
  }
}
