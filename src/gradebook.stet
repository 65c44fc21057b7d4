// A class's scores over all of its closed rounds. This is a part of results.stet only so that its
// queries have addresses under /_calls/results.
part of results

pub data RoundScores { topic: Text, scores: List<StudentScores> }

// The sums of a student's rows. A round that they were excused from adds nothing, so `is_excused`
// is always false. It's only here because the reply has always had it.
pub data Total {
  key id: Text,
  name: Text,
  email: Text,
  is_excused: Bool = false,
  answered: Int,
  answering: Score,
  writing: Score,
  missing: Int,
}

pub data Gradebook { rounds: List<RoundScores>, totals: List<Total> }

export query gradebook(user: User, db: State, class_id: Text) -> Gradebook {
  claim succeeds == records.teaches(db, user, class_id)
  claim if succeeds { cover_closed_rounds(result.rounds, db, user, class_id) }
  claim if succeeds {
    are_totals_of(result.totals, result.rounds.flat_map(it => it.scores))
  }

  _ = access.class_as_teacher(db, user, class_id)
  closed = access.rounds_of(db, user, class_id).filter(((_, round)) => round.stage is :closed)
  scored = closed.map(((id, round)) => scores_in(db, user, id, round))
  Gradebook { totals: add_up(scored.flat_map(it => it.scores)), rounds: scored }
}

fn scores_in(db: State, user: User, round_id: Str, round: Round) -> RoundScores {
  claim if records.may_get_results(db, user, round_id) { succeeds }
  claim if succeeds {
    result.topic == round.plan.topic and are_fair(result.scores, db, user, round_id)
  }

  outcomes = outcomes_of(db, user, access.quiz_questions(db, user, round_id))
  RoundScores { topic: round.plan.topic, scores: scores_for(db, user, round_id, outcomes) }
}

fn add_up(rows: [StudentScores]) -> List<Total> {
  claim are_totals_of(result, rows)

  by_student = totals_by_student(rows)
  var totals = by_student.values()
  prove identical(totals.map(it => it.id), by_student.keys())
  prove are_totals_of(totals, rows)
  totals.sort_by(it => account.sort_key(it.name, it.email))
  totals
}

fn totals_by_student(rows: [StudentScores]) -> Map<Text, Total> {
  claim every row in rows { result.has(row.id) }
  claim every id, total in result { total.id == id and is_total_of(total, rows) }

  var by_student = Map<Text, Total>()
  for at, row in rows {
    invariant every earlier in rows[..at] { by_student.has(earlier.id) }
    invariant every id, total in by_student { total.id == id and is_total_of(total, rows[..at]) }

    proof one_more_row(rows, at)
    if edit by_student.get(row.id) is some(total) {
      total.answered += row.answered
      total.answering.add(row.answering)
      total.writing.add(row.writing)
      total.missing += row.missing
    } else {
      by_student[row.id] = Total.starting_with(row)
    }
  }

  by_student
}

fn Total.starting_with(row: StudentScores) -> Total {
  StudentScores { id, name, email, answered, answering, writing, missing, .. } = row
  Total { id, name, email, answered, answering, writing, missing }
}

// ## Following its changes

// Counts the closings, voidings and corrections that are in the gradebook, since nothing else
// changes its scores. It reads no answers, so a page can follow it while a class is answering.
export query gradebook_revision(user: User, db: State, class_id: Text) -> Int {
  claim succeeds == records.teaches(db, user, class_id)

  _ = access.class_as_teacher(db, user, class_id)
  closed = access.rounds_of(db, user, class_id).filter(((_, round)) => round.stage is :closed)
  closed.size + closed.map(((id, _)) => count_amendments(db, user, id)).sum()
}

// How many times a round's questions have been voided or corrected.
fn count_amendments(db: State, user: User, round_id: Str) -> Int {
  claim if records.may_get_results(db, user, round_id) { succeeds }

  quiz = access.quiz_questions(db, user, round_id)
  corrections = quiz.map(((id, _)) => access.correction(db, user, id)?.revision else 0)
  quiz.count(((_, question)) => question.status is :voided) + corrections.sum()
}

// ## What the claims mean

spec fn cover_closed_rounds(scored: [RoundScores], db: State, user: User, class_id: Str) -> Bool {
  closed = records.rounds(db, class_id).filter(((_, round)) => round.stage is :closed)
  scored.size == closed.size and every i, (id, round) in closed {
    scored[i].topic == round.plan.topic and are_fair(scored[i].scores, db, user, id)
  }
}

// Each student who has a row has one total.
spec fn are_totals_of(totals: [Total], rows: [StudentScores]) -> Bool {
  ids = totals.map(total => total.id)
  ids.all_distinct(id => id)
    and (every row in rows { ids.has(row.id) })
    and every total in totals { is_total_of(total, rows) }
}

spec fn is_total_of(total: Total, rows: [StudentScores]) -> Bool {
  opaque

  own = rows.filter(row => row.id == total.id)
  own.size > 0
    and not total.is_excused
    and total.name == own[0].name
    and total.email == own[0].email
    and total.answered == own.sum(row => row.answered)
    and total.answering.points == own.sum(row => row.answering.points)
    and total.answering.out_of == own.sum(row => row.answering.out_of)
    and total.writing.points == own.sum(row => row.writing.points)
    and total.writing.out_of == own.sum(row => row.writing.out_of)
    and total.missing == own.sum(row => row.missing)
}
