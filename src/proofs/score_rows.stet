// The steps from a quiz's outcomes to the scores that fair_scores.stet defines.
part of score_rows

spec fn added_up(outcomes: [Outcome], id: Str, missing: Int) -> fair_scores.Scores {
  opaque

  fair_scores.Scores {
    answered: outcomes.count(it => it.status is :approved and it.answer_by.has(id)),
    right: outcomes.count(it => scoring.could_take(it, id) and scoring.got_right(it, id)),
    could_take: outcomes.count(it => scoring.could_take(it, id)),
    writing_points: outcomes.sum(it => if scoring.is_judged(it, id) {
      scoring.worth(it)
    } else {
      0
    }),
    writing_out_of: 3 * missing + outcomes.sum(it => if scoring.is_judged(it, id) { 3 } else { 0 }),
    missing,
  }
}

proof fn one_outcome_is_fair(
  outcome: Outcome,
  db: State,
  user: User,
  round_id: Str,
  row: (Text, Question),
  id: Text,
) {
  require is_outcome_of(outcome, db, user, round_id, row)
  require records.may_see_scores(db, user, round_id, id)

  spec fair = fair_scores.from_one(db, row, records.roster(db, round_id), id)
  claim fair.answered
    == if outcome.status is :approved and outcome.answer_by.has(id) { 1 } else { 0 }
  claim fair.right
    == if scoring.could_take(outcome, id) and scoring.got_right(outcome, id) { 1 } else { 0 }
  claim fair.could_take == if scoring.could_take(outcome, id) { 1 } else { 0 }
  claim fair.writing_points
    == if scoring.is_judged(outcome, id) { scoring.worth(outcome) } else { 0 }
  claim fair.writing_out_of == if scoring.is_judged(outcome, id) { 3 } else { 0 }
}

proof fn outcomes_are_fair(
  outcomes: [Outcome],
  db: State,
  user: User,
  round_id: Str,
  rows: [(Text, Question)],
  id: Text,
  missing: Int,
) {
  require are_outcomes_of(outcomes, db, user, round_id, rows)
  require records.may_see_scores(db, user, round_id, id)
  claim added_up(outcomes, id, missing)
    == fair_scores.over(db, rows, records.roster(db, round_id), id, missing)

  if rows.size > 0 {
    last = rows.size - 1
    outcomes_are_fair(outcomes[..last], db, user, round_id, rows[..last], id, missing)
    one_outcome_is_fair(outcomes[last], db, user, round_id, rows[last], id)
  }
}

proof fn is_all_they_wrote(rows: [(Text, Question)], db: State, round_id: Str, author_id: Str) {
  require rows.strictly_sorted((a, b) => a.0 < b.0)
  require every (id, question) in rows {
    identical(db.questions.row(id), some(question))
      and question.round_id == round_id
      and question.author_id == author_id
  }

  require every id: Text {
    if db.questions.row(id) is some(it) and it.round_id == round_id and it.author_id == author_id {
      any row in rows { row.0 == id }
    }
  }

  spec written = records.written(db, round_id, author_id)
  claim identical(rows, written)

  prove every row in rows {
    any other in records.questions(db, round_id) { identical(other, row) }
  }

  prove every row in written {
    any other in rows { identical(other, row) }
  } by {
    prove identical(db.questions.row(row.0), some(row.1))
    prove any other in rows { other.0 == row.0 }
  }

  same_members_sorted(rows, written, (a, b) => a.0 < b.0)
}

// ## The step that privacy.stet needs

// Whoever is sent a student's row may know whether they're excused.
pub proof fn rows_alike(a: State, b: State, user: User, round_id: Text, outcomes: [Outcome]) {
  require privacy.look_alike(a, b, user)
  claim if access.students_with_visible_rows(a, user, round_id) returns ids {
    every id in ids {
      if scores_of(a, round_id, outcomes, id) returns x
          and scores_of(b, round_id, outcomes, id) returns y {
        identical(x, y)
      }
    }
  }

  if access.students_with_visible_rows(a, user, round_id) returns ids {
    prove every id in ids { a.is_excused(round_id, id) == b.is_excused(round_id, id) }
  }
}
