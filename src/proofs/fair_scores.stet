// The steps from a round's quiz to all of its questions.
part of fair_scores

proof fn drafts_add_nothing(db: State, questions: [(Text, Question)], roster: [Text], id: Str) {
  spec quiz = questions.filter(((_, question)) => question.status is :approved | :voided)
  claim quiz.sum(row => from_one(db, row, roster, id).writing_points)
    == questions.sum(row => from_one(db, row, roster, id).writing_points)
  claim quiz.sum(row => from_one(db, row, roster, id).writing_out_of)
    == questions.sum(row => from_one(db, row, roster, id).writing_out_of)

  if questions.size > 0 {
    drafts_add_nothing(db, questions[..questions.size - 1], roster, id)
  }
}

// Each of a student's questions is judged, is left sent back, or drops out.
proof fn each_has_one_fate(db: State, questions: [(Text, Question)], roster: [Text], id: Str) {
  spec own = questions.filter(((_, question)) => question.author_id == id)
  claim 3 * own.size
    == questions.sum(row => from_one(db, row, roster, id).writing_out_of)
      + 3 * own.count(row => row.1.status is :sent_back)
      + 3 * own.count(row => drops_out(db, row, roster))

  if questions.size > 0 {
    each_has_one_fate(db, questions[..questions.size - 1], roster, id)
  }
}

// What's lost when one of a student's own questions is taken away.
proof fn one_fewer(db: State, all: [(Text, Question)], at: Size, roster: [Text], id: Str) {
  require at < all.size and all[at].1.author_id == id

  spec rest = all[..at] + all[at + 1..]
  spec had = all.filter(((_, question)) => question.author_id == id)
  spec left = rest.filter(((_, question)) => question.author_id == id)
  claim had.size == left.size + 1
  claim had.count(row => row.1.status is :sent_back) - left.count(row => row.1.status is :sent_back)
    == if all[at].1.status is :sent_back { 1 } else { 0 }
  claim all.sum(row => from_one(db, row, roster, id).writing_out_of)
    == rest.sum(row => from_one(db, row, roster, id).writing_out_of)
      + from_one(db, all[at], roster, id).writing_out_of
}

// Keys, corrections, answers and challenges don't decide who is scored, or on which questions.
proof fn scores_the_same_quiz(db: State, other: State, round_id: Str, id: Str) {
  require identical(other, State {
    ..db,
    keys: other.keys,
    corrections: other.corrections,
    answers: other.answers,
    challenges: other.challenges,
  })

  spec quiz = records.quiz(db, round_id)
  spec roster = records.roster(db, round_id)
  claim of(db, round_id, id) == over(db, quiz, roster, id, missing(db, round_id, id))
  claim of(other, round_id, id) == over(other, quiz, roster, id, missing(db, round_id, id))

  prove identical(records.quiz(other, round_id), quiz)
  prove identical(records.roster(other, round_id), roster)
  prove missing(other, round_id, id) == missing(db, round_id, id)
}

proof fn add_up_the_same(
  db: State,
  other: State,
  questions: [(Text, Question)],
  roster: [Text],
  id: Str,
  missing_count: Int,
) {
  require every row in questions {
    from_one(other, row, roster, id) == from_one(db, row, roster, id)
  }

  claim over(other, questions, roster, id, missing_count)
    == over(db, questions, roster, id, missing_count)
}

proof fn answering_ignores_the_roster(
  db: State,
  other: State,
  questions: [(Text, Question)],
  roster: [Text],
  other_roster: [Text],
  id: Str,
) {
  require identical(other, State { ..db, excuses: other.excuses })
  claim questions.sum(row => from_one(other, row, other_roster, id).right)
    == questions.sum(row => from_one(db, row, roster, id).right)
  claim questions.sum(row => from_one(other, row, other_roster, id).could_take)
    == questions.sum(row => from_one(db, row, roster, id).could_take)

  if questions.size > 0 {
    answering_ignores_the_roster(
      db,
      other,
      questions[..questions.size - 1],
      roster,
      other_roster,
      id,
    )
  }
}
