// The steps from the saved rows to the outcomes that scoring.stet adds up.
part of results

spec fn is_outcome_of(
  outcome: Outcome,
  db: State,
  user: User,
  round_id: Str,
  row: (Text, Question),
) -> Bool {
  (id, question) = row
  outcome.author_id == question.author_id
    and outcome.status == question.status
    and records.key(db, id)?.choice == outcome.right_choice
    and access.are_all_answers(outcome.answers, db, id, records.roster(db, round_id))
    and every student_id: Text {
      outcome.answer_by.get(student_id)
        == if records.may_see_scores(db, user, round_id, student_id) {
          records.answer(db, id, student_id)
        } else {
          none
        }
    }
}

spec fn are_outcomes_of(
  outcomes: [Outcome],
  db: State,
  user: User,
  round_id: Str,
  rows: [(Text, Question)],
) -> Bool {
  outcomes.size == rows.size
    and every i in 0..rows.size { is_outcome_of(outcomes[i], db, user, round_id, rows[i]) }
}

spec fn added_up(outcomes: [Outcome], id: Str) -> fair_scores.Scores {
  opaque

  fair_scores.Scores {
    answered: outcomes.count(it => it.status is :approved and it.answer_by.has(id)),
    right: outcomes.count(it => scoring.could_take(it, id) and scoring.got_right(it, id)),
    could_take: outcomes.count(it => scoring.could_take(it, id)),
    writing_points: outcomes.sum(it => if scoring.is_judged(it, id) {
      scoring.worth(it)
    } else {
      0
    }),
    writing_out_of: outcomes.sum(it => if scoring.is_judged(it, id) { 3 } else { 0 }),
  }
}

proof fn one_outcome_is_fair(
  outcome: Outcome,
  db: State,
  user: User,
  round_id: Str,
  row: (Text, Question),
  id: Text,
) {
  require is_outcome_of(outcome, db, user, round_id, row)
  require records.may_see_scores(db, user, round_id, id)

  spec fair = fair_scores.from_one(db, row, records.roster(db, round_id), id)
  claim fair.answered
    == if outcome.status is :approved and outcome.answer_by.has(id) { 1 } else { 0 }
  claim fair.right
    == if scoring.could_take(outcome, id) and scoring.got_right(outcome, id) { 1 } else { 0 }
  claim fair.could_take == if scoring.could_take(outcome, id) { 1 } else { 0 }
  claim fair.writing_points
    == if scoring.is_judged(outcome, id) { scoring.worth(outcome) } else { 0 }
  claim fair.writing_out_of == if scoring.is_judged(outcome, id) { 3 } else { 0 }
}

proof fn outcomes_are_fair(
  outcomes: [Outcome],
  db: State,
  user: User,
  round_id: Str,
  rows: [(Text, Question)],
  id: Text,
) {
  require are_outcomes_of(outcomes, db, user, round_id, rows)
  require records.may_see_scores(db, user, round_id, id)
  claim added_up(outcomes, id) == fair_scores.over(db, rows, records.roster(db, round_id), id)

  if rows.size > 0 {
    last = rows.size - 1
    outcomes_are_fair(outcomes[..last], db, user, round_id, rows[..last], id)
    one_outcome_is_fair(outcomes[last], db, user, round_id, rows[last], id)
  }
}

// ## The gradebook's totals

spec fn is_sum(sum: StudentScores, total: StudentScores, row: StudentScores) -> Bool {
  sum.id == total.id
    and sum.name == total.name
    and sum.answered == total.answered + row.answered
    and sum.answering.points == total.answering.points + row.answering.points
    and sum.answering.out_of == total.answering.out_of + row.answering.out_of
    and sum.writing.points == total.writing.points + row.writing.points
    and sum.writing.out_of == total.writing.out_of + row.writing.out_of
}

// A row starts its student's total or adds to it, and leaves everyone else's alone.
proof fn one_more_row(rows: [StudentScores], at: Size) {
  require at < rows.size

  spec row = rows[at]
  claim if (every earlier in rows[..at] { earlier.id != row.id }) {
    is_total_of(row, rows[..at + 1])
  }

  claim every total: StudentScores {
    if is_total_of(total, rows[..at]) and total.id != row.id { is_total_of(total, rows[..at + 1]) }
  }

  claim every total: StudentScores {
    every sum: StudentScores {
      if is_total_of(total, rows[..at]) and total.id == row.id and is_sum(sum, total, row) {
        is_total_of(sum, rows[..at + 1])
      }
    }
  }
}
