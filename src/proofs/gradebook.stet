// The steps that the gradebook's totals need.
part of results

spec fn is_sum(sum: Total, total: Total, row: StudentScores) -> Bool {
  sum.id == total.id
    and sum.name == total.name
    and sum.email == total.email
    and sum.is_excused == total.is_excused
    and sum.answered == total.answered + row.answered
    and sum.answering.points == total.answering.points + row.answering.points
    and sum.answering.out_of == total.answering.out_of + row.answering.out_of
    and sum.writing.points == total.writing.points + row.writing.points
    and sum.writing.out_of == total.writing.out_of + row.writing.out_of
    and sum.missing == total.missing + row.missing
}

// A row starts its student's total or adds to it, and leaves everyone else's alone.
proof fn one_more_row(rows: [StudentScores], at: Size) {
  require at < rows.size

  spec row = rows[at]
  claim if (every earlier in rows[..at] { earlier.id != row.id }) {
    is_total_of(Total.starting_with(row), rows[..at + 1])
  }

  claim every total: Total {
    if is_total_of(total, rows[..at]) and total.id != row.id { is_total_of(total, rows[..at + 1]) }
  }

  claim every total: Total {
    every sum: Total {
      if is_total_of(total, rows[..at]) and total.id == row.id and is_sum(sum, total, row) {
        is_total_of(sum, rows[..at + 1])
      }
    }
  }
}

// ## The steps that privacy.stet needs

proof fn scores_alike(a: State, b: State, user: User, id: Text, round: Round) {
  require privacy.look_alike(a, b, user)
  claim if scores_in(a, user, id, round) returns x and scores_in(b, user, id, round) returns y {
    identical(x, y)
  }

  if access.quiz_questions(a, user, id) returns rows {
    outcomes_alike(a, b, user, rows)
    if outcomes_of(a, user, rows) returns outcomes { rows_alike(a, b, user, id, outcomes) }
  }
}

pub proof fn gradebooks_alike(a: State, b: State, user: User, class_id: Text) {
  require privacy.look_alike(a, b, user)
  claim if gradebook(user, a, class_id) returns x and gradebook(user, b, class_id) returns y {
    identical(x, y)
  }

  if access.rounds_of(a, user, class_id) returns rows {
    prove every (id, round) in rows {
      if scores_in(a, user, id, round) returns x and scores_in(b, user, id, round) returns y {
        identical(x, y)
      }
    } by {
      scores_alike(a, b, user, id, round)
    }
  }
}

proof fn amendments_alike(a: State, b: State, user: User, id: Text) {
  require privacy.look_alike(a, b, user)
  claim if count_amendments(a, user, id) returns x and count_amendments(b, user, id) returns y {
    x == y
  }

  if access.quiz_questions(a, user, id) returns rows {
    prove identical(
      rows.map(((question_id, _)) => access.correction(a, user, question_id)?.revision else 0),
      rows.map(((question_id, _)) => access.correction(b, user, question_id)?.revision else 0),
    )
  }
}

pub proof fn revisions_alike(a: State, b: State, user: User, class_id: Text) {
  require privacy.look_alike(a, b, user)
  claim if gradebook_revision(user, a, class_id) returns x
      and gradebook_revision(user, b, class_id) returns y {
    x == y
  }

  if access.rounds_of(a, user, class_id) returns rows {
    prove every (id, _) in rows {
      if count_amendments(a, user, id) returns x and count_amendments(b, user, id) returns y {
        x == y
      }
    } by {
      amendments_alike(a, b, user, id)
    }
  }
}
