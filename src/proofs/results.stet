// The steps from the saved rows to the outcomes that scoring.stet adds up.
part of results

spec fn is_outcome_of(
  outcome: Outcome,
  db: State,
  user: User,
  round_id: Str,
  row: (Text, Question),
) -> Bool {
  opaque

  (id, question) = row
  outcome.author_id == question.author_id
    and outcome.status == question.status
    and records.are_right_choices(outcome.right_choices, db, id)
    and access.are_all_answers(outcome.answers, db, id, records.roster(db, round_id))
    and every student_id: Text {
      outcome.answer_by.get(student_id)
        == if records.may_see_scores(db, user, round_id, student_id) {
          records.answer(db, id, student_id)
        } else {
          none
        }
    }
}

spec fn are_outcomes_of(
  outcomes: [Outcome],
  db: State,
  user: User,
  round_id: Str,
  rows: [(Text, Question)],
) -> Bool {
  outcomes.size == rows.size
    and every i in 0..rows.size { is_outcome_of(outcomes[i], db, user, round_id, rows[i]) }
}

spec fn added_up(outcomes: [Outcome], id: Str, missing: Int) -> fair_scores.Scores {
  opaque

  fair_scores.Scores {
    answered: outcomes.count(it => it.status is :approved and it.answer_by.has(id)),
    right: outcomes.count(it => scoring.could_take(it, id) and scoring.got_right(it, id)),
    could_take: outcomes.count(it => scoring.could_take(it, id)),
    writing_points: outcomes.sum(it => if scoring.is_judged(it, id) {
      scoring.worth(it)
    } else {
      0
    }),
    writing_out_of: 3 * missing + outcomes.sum(it => if scoring.is_judged(it, id) { 3 } else { 0 }),
    missing,
  }
}

proof fn one_outcome_is_fair(
  outcome: Outcome,
  db: State,
  user: User,
  round_id: Str,
  row: (Text, Question),
  id: Text,
) {
  require is_outcome_of(outcome, db, user, round_id, row)
  require records.may_see_scores(db, user, round_id, id)

  spec fair = fair_scores.from_one(db, row, records.roster(db, round_id), id)
  claim fair.answered
    == if outcome.status is :approved and outcome.answer_by.has(id) { 1 } else { 0 }
  claim fair.right
    == if scoring.could_take(outcome, id) and scoring.got_right(outcome, id) { 1 } else { 0 }
  claim fair.could_take == if scoring.could_take(outcome, id) { 1 } else { 0 }
  claim fair.writing_points
    == if scoring.is_judged(outcome, id) { scoring.worth(outcome) } else { 0 }
  claim fair.writing_out_of == if scoring.is_judged(outcome, id) { 3 } else { 0 }
}

proof fn outcomes_are_fair(
  outcomes: [Outcome],
  db: State,
  user: User,
  round_id: Str,
  rows: [(Text, Question)],
  id: Text,
  missing: Int,
) {
  require are_outcomes_of(outcomes, db, user, round_id, rows)
  require records.may_see_scores(db, user, round_id, id)
  claim added_up(outcomes, id, missing)
    == fair_scores.over(db, rows, records.roster(db, round_id), id, missing)

  if rows.size > 0 {
    last = rows.size - 1
    outcomes_are_fair(outcomes[..last], db, user, round_id, rows[..last], id, missing)
    one_outcome_is_fair(outcomes[last], db, user, round_id, rows[last], id)
  }
}

proof fn is_all_they_wrote(rows: [(Text, Question)], db: State, round_id: Str, author_id: Str) {
  require rows.strictly_sorted((a, b) => a.0 < b.0)
  require every (id, question) in rows {
    identical(db.questions.row(id), some(question))
      and question.round_id == round_id
      and question.author_id == author_id
  }

  require every id: Text {
    if db.questions.row(id) is some(it) and it.round_id == round_id and it.author_id == author_id {
      any row in rows { row.0 == id }
    }
  }

  spec written = records.written(db, round_id, author_id)
  claim identical(rows, written)

  prove every row in rows {
    any other in records.questions(db, round_id) { identical(other, row) }
  }

  prove every row in written {
    any other in rows { identical(other, row) }
  } by {
    prove identical(db.questions.row(row.0), some(row.1))
    prove any other in rows { other.0 == row.0 }
  }

  same_members_sorted(rows, written, (a, b) => a.0 < b.0)
}

// ## The gradebook's totals

spec fn is_sum(sum: StudentScores, total: StudentScores, row: StudentScores) -> Bool {
  sum.id == total.id
    and sum.name == total.name
    and sum.email == total.email
    and sum.is_excused == total.is_excused
    and sum.answered == total.answered + row.answered
    and sum.answering.points == total.answering.points + row.answering.points
    and sum.answering.out_of == total.answering.out_of + row.answering.out_of
    and sum.writing.points == total.writing.points + row.writing.points
    and sum.writing.out_of == total.writing.out_of + row.writing.out_of
    and sum.missing == total.missing + row.missing
}

// A row starts its student's total or adds to it, and leaves everyone else's alone.
proof fn one_more_row(rows: [StudentScores], at: Size) {
  require at < rows.size

  spec row = rows[at]
  claim if (every earlier in rows[..at] { earlier.id != row.id }) {
    is_total_of(StudentScores { ..row, is_excused: false }, rows[..at + 1])
  }

  claim every total: StudentScores {
    if is_total_of(total, rows[..at]) and total.id != row.id { is_total_of(total, rows[..at + 1]) }
  }

  claim every total: StudentScores {
    every sum: StudentScores {
      if is_total_of(total, rows[..at]) and total.id == row.id and is_sum(sum, total, row) {
        is_total_of(sum, rows[..at + 1])
      }
    }
  }
}

// ## The steps that privacy.stet needs

pub proof fn answers_alike(a: State, b: State, user: User, id: Text) {
  require privacy.look_alike(a, b, user)
  claim if access.answers(a, user, id) returns x and access.answers(b, user, id) returns y {
    identical(x, y)
  }

  if access.answers(a, user, id) returns some(_)
      and access.answers(b, user, id) returns some(_)
      and a.questions.row(id) is some(question)
      and records.round_of(a, id) is some(round)
      and a.students_to_score(question.round_id, round) returns roster
      and b.students_to_score(question.round_id, round) returns other_roster {
    records.same_roster(a, b, question.round_id)
    prove identical(roster, other_roster)
    prove every student_id: Text {
      identical(a.answers.row((id, student_id)), b.answers.row((id, student_id)))
    }

    prove access.answers.given(a, user, id).passes() == roster.size
    prove access.answers.given(b, user, id).passes() == roster.size
    prove every n in 0..access.answers.given(a, user, id).passes() + 1 {
      identical(
        access.answers.given(a, user, id).after(n).found,
        access.answers.given(b, user, id).after(n).found,
      )
    }
  }
}

proof fn outcome_alike(a: State, b: State, user: User, id: Text, q: Question) {
  require privacy.look_alike(a, b, user) and a.questions.row(id) == q
  claim if outcome_of(a, user, id, q) returns x and outcome_of(b, user, id, q) returns y {
    identical(x, y)
  }

  answers_alike(a, b, user, id)
}

proof fn outcomes_alike(a: State, b: State, user: User, rows: [(Text, Question)]) {
  require privacy.look_alike(a, b, user) and every (id, q) in rows { a.questions.row(id) == q }
  claim if outcomes_of(a, user, rows) returns x and outcomes_of(b, user, rows) returns y {
    identical(x, y)
  }

  if outcomes_of(a, user, rows) returns x and outcomes_of(b, user, rows) returns y {
    prove every i, (id, q) in rows { identical(x[i], y[i]) } by {
      outcome_alike(a, b, user, id, q)
      prove outcome_of(a, user, id, q) returns _ and identical(outcome_of(a, user, id, q), x[i])
      prove outcome_of(b, user, id, q) returns _ and identical(outcome_of(b, user, id, q), y[i])
    }
  }
}

proof fn result_alike(
  a: State,
  b: State,
  user: User,
  round: Round,
  number: Int,
  row: (Text, Question),
  outcome: Outcome,
) {
  require privacy.look_alike(a, b, user)
  claim if result_of(a, user, round, number, row, outcome) returns x
      and result_of(b, user, round, number, row, outcome) returns y {
    identical(x, y)
  }
}

// Whoever is sent a student's row may know whether they're excused.
proof fn rows_alike(a: State, b: State, user: User, round_id: Text, outcomes: [Outcome]) {
  require privacy.look_alike(a, b, user)
  claim if access.students_with_visible_rows(a, user, round_id) returns ids {
    every id in ids {
      if scores_of(a, round_id, outcomes, id) returns x
          and scores_of(b, round_id, outcomes, id) returns y {
        identical(x, y)
      }
    }
  }

  if access.students_with_visible_rows(a, user, round_id) returns ids {
    prove every id in ids { a.is_excused(round_id, id) == b.is_excused(round_id, id) }
  }
}

proof fn scores_alike(a: State, b: State, user: User, id: Text, round: Round) {
  require privacy.look_alike(a, b, user)
  claim if scores_in(a, user, id, round) returns x and scores_in(b, user, id, round) returns y {
    identical(x, y)
  }

  if access.quiz_questions(a, user, id) returns rows {
    outcomes_alike(a, b, user, rows)
    if outcomes_of(a, user, rows) returns outcomes { rows_alike(a, b, user, id, outcomes) }
  }
}

pub proof fn gradebooks_alike(a: State, b: State, user: User, class_id: Text) {
  require privacy.look_alike(a, b, user)
  claim if gradebook(user, a, class_id) returns x and gradebook(user, b, class_id) returns y {
    identical(x, y)
  }

  if access.rounds_of(a, user, class_id) returns rows {
    prove every (id, round) in rows {
      if scores_in(a, user, id, round) returns x and scores_in(b, user, id, round) returns y {
        identical(x, y)
      }
    } by {
      scores_alike(a, b, user, id, round)
    }
  }
}

proof fn amendments_alike(a: State, b: State, user: User, id: Text) {
  require privacy.look_alike(a, b, user)
  claim if count_amendments(a, user, id) returns x and count_amendments(b, user, id) returns y {
    x == y
  }

  if access.quiz_questions(a, user, id) returns rows {
    prove identical(
      rows.map(((question_id, _)) => access.correction(a, user, question_id)?.revision else 0),
      rows.map(((question_id, _)) => access.correction(b, user, question_id)?.revision else 0),
    )
  }
}

pub proof fn revisions_alike(a: State, b: State, user: User, class_id: Text) {
  require privacy.look_alike(a, b, user)
  claim if gradebook_revision(user, a, class_id) returns x
      and gradebook_revision(user, b, class_id) returns y {
    x == y
  }

  if access.rounds_of(a, user, class_id) returns rows {
    prove every (id, _) in rows {
      if count_amendments(a, user, id) returns x and count_amendments(b, user, id) returns y {
        x == y
      }
    } by {
      amendments_alike(a, b, user, id)
    }
  }
}

pub proof fn results_alike(a: State, b: State, user: User, id: Text) {
  require privacy.look_alike(a, b, user)
  claim if of_round(user, a, id) returns x and of_round(user, b, id) returns y { identical(x, y) }

  if of_round(user, a, id) returns x
      and of_round(user, b, id) returns y
      and access.round(a, user, id) returns round
      and access.quiz_questions(a, user, id) returns rows
      and outcomes_of(a, user, rows) returns outcomes {
    outcomes_alike(a, b, user, rows)
    rows_alike(a, b, user, id, outcomes)
    prove identical(x.scores, y.scores)
    prove x.questions.size == rows.size and y.questions.size == rows.size
    prove every i, row in rows { identical(x.questions[i], y.questions[i]) } by {
      result_alike(a, b, user, round, i + 1, row, outcomes[i])
    }
  }
}
