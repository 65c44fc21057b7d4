// The steps from a closed round's rows to its scores.
part of closed_rounds

spec fn not_voided(db: State, round_id: Str) -> [(Text, Question)] {
  records.quiz(db, round_id).filter(row => row.1.status is not :voided)
}

// Two lists in the order of their ids are the same if they have the same rows.
proof fn same_questions_stand(before: State, after: State, round_id: Text) {
  require rounds_stay(before, after)
    and questions_stay(before, after)
    and is_closed(before, round_id)
  claim identical(not_voided(after, round_id), still_standing(before, after, round_id))

  are_in_order(before, after, round_id)
  none_is_gained(before, after, round_id)
  none_is_lost(before, after, round_id)
  same_members_sorted(
    not_voided(after, round_id),
    still_standing(before, after, round_id),
    (a, b) => a.0 < b.0,
  )
}

proof fn are_in_order(before: State, after: State, round_id: Text) {
  claim not_voided(after, round_id).strictly_sorted((a, b) => a.0 < b.0)
  claim still_standing(before, after, round_id).strictly_sorted((a, b) => a.0 < b.0)

  lists_the_quiz(after, round_id)
  filter_keeps_order(records.quiz(after, round_id), row => row.1.status is not :voided)
  lists_the_quiz(before, round_id)
  filter_keeps_order(
    records.quiz(before, round_id),
    ((id, _)) => after.questions.row(id)?.status != :voided,
  )
}

proof fn none_is_gained(before: State, after: State, round_id: Text) {
  require questions_stay(before, after) and is_closed(before, round_id)
  claim every row in not_voided(after, round_id) {
    any other in still_standing(before, after, round_id) { identical(other, row) }
  } by {
    lists_the_quiz(after, round_id)
    prove identical(after.questions.row(row.0), some(row.1))
      and row.1.round_id == round_id
      and row.1.status is :approved
    is_in_the_quiz(before, round_id, row)
    still_stands(before, after, round_id, row)
  }
}

proof fn none_is_lost(before: State, after: State, round_id: Text) {
  require rounds_stay(before, after)
    and questions_stay(before, after)
    and is_closed(before, round_id)
  claim every row in still_standing(before, after, round_id) {
    any other in not_voided(after, round_id) { identical(other, row) }
  } by {
    lists_the_quiz(before, round_id)
    prove identical(after.questions.row(row.0), some(row.1))
      and row.1.round_id == round_id
      and row.1.status is :approved
    is_in_the_quiz(after, round_id, row)
  }
}

proof fn they_score_the_same(
  before: State,
  after: State,
  questions: [(Text, Question)],
  roster: [Text],
  student_id: Text,
  missing: Int,
) {
  require keys_stay(before, after) and answers_stay(before, after)
  require every (id, _) in questions { is_in_closed(before, before.questions.row(id)) }
  require every (id, _) in questions {
    identical(after.corrections.row(id), before.corrections.row(id))
  }

  claim fair_scores.over(after, questions, roster, student_id, missing)
    == fair_scores.over(before, questions, roster, student_id, missing)

  prove every row in questions {
    fair_scores.from_one(after, row, roster, student_id)
      == fair_scores.from_one(before, row, roster, student_id)
  }
}

proof fn lists_the_quiz(db: State, round_id: Text) {
  spec quiz = records.quiz(db, round_id)
  claim quiz.strictly_sorted((a, b) => a.0 < b.0)
  claim every (id, _) in quiz { id.size <= Size.max_items() }
  claim every (id, question) in quiz {
    identical(db.questions.row(id), some(question))
      and question.round_id == round_id
      and question.status is :approved | :voided
  }
}

proof fn filter_keeps_order(rows: [(Text, Question)], keeps: fn((Text, Question)) -> Bool) {
  require rows.strictly_sorted((a, b) => a.0 < b.0)
  claim rows.filter(keeps).strictly_sorted((a, b) => a.0 < b.0)
}

proof fn is_in_the_quiz(db: State, round_id: Text, row: (Text, Question)) {
  require is_closed(db, round_id) and identical(db.questions.row(row.0), some(row.1))
  require row.1.round_id == round_id and row.1.status is :approved
  claim any other in records.quiz(db, round_id) { identical(other, row) }

  prove any other in db.questions.entries() { identical(other, row) }
  prove any other in records.questions(db, round_id) { identical(other, row) }
}

proof fn still_stands(before: State, after: State, round_id: Text, row: (Text, Question)) {
  require any other in records.quiz(before, round_id) { identical(other, row) }
  require after.questions.row(row.0)?.status != :voided
  claim any other in still_standing(before, after, round_id) { identical(other, row) }

  lists_the_quiz(before, round_id)
}

// ## Missing questions

// The student has the same ids as before, and the same ones were sent back.
proof fn as_many_are_missing(before: State, after: State, round_id: Text, student_id: Text) {
  require rounds_stay(before, after)
    and questions_stay(before, after)
    and is_closed(before, round_id)
  claim fair_scores.missing(after, round_id, student_id)
    == fair_scores.missing(before, round_id, student_id)

  spec was = records.written(before, round_id, student_id)
  spec now = records.written(after, round_id, student_id)
  lists_what_they_wrote(before, round_id, student_id)
  lists_what_they_wrote(after, round_id, student_id)
  same_members_sorted(was.map(row => row.0), now.map(row => row.0), (a, b) => a < b)
  prove was.size == now.size
  prove every i in 0..was.size { was[i].0 == now[i].0 }
  prove every i in 0..was.size {
    (was[i].1.status is :sent_back) == (now[i].1.status is :sent_back)
  }
}

proof fn lists_what_they_wrote(db: State, round_id: Text, student_id: Text) {
  spec written = records.written(db, round_id, student_id)
  spec ids = written.map(row => row.0)
  claim ids.strictly_sorted((a, b) => a < b)
  claim every (id, question) in written { identical(db.questions.row(id), some(question)) }
  claim every id: Text {
    ids.has(id)
      == (db.questions.row(id) is some(it)
        and it.round_id == round_id
        and it.author_id == student_id)
  }
}
