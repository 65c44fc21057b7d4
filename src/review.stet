// The teacher's decisions about questions.
import calls { Seen }
import server/backend { User }
import ./access
import ./account
import ./records
import ./rounds { check_stage }
import ./rulings { are_settled, check_is_in_quiz, settle }
import ./state { Question, Reason, Settlement, State }
import ./writing { Submission }

pub data Authored { submission: Submission, author: Text }

export query list(user: User, db: State, round_id: Text) -> List<Authored> {
  access.questions_as_teacher(db, user, round_id).map(((id, question)) => Authored {
    submission: writing.submission(db, user, id, question),
    author: account.name_of(db, question.author_id),
  })
}

export mutation approve(user: User, edit db: State, seen: Seen<Submission>) {
  // What's approved is what the teacher read, with the key that they saw.
  claim if succeeds {
    db.questions.row(seen.value.id)?.status == :approved
      and writing.is_saved_as(db, seen.value.id, seen.value.wording)
  }

  // The results show the class a question's note, so the reason that it was sent back has to go.
  claim if succeeds { db.questions.row(seen.value.id)?.teacher_note == "" }

  question = under_review(db, user, seen)
  db.questions.put(seen.value.id, Question { ..question, status: :approved, teacher_note: "" })
}

export mutation send_back(user: User, edit db: State, seen: Seen<Submission>, reason: Reason) {
  claim if succeeds {
    db.questions.row(seen.value.id) is some(saved)
      and saved.status is :sent_back
      and saved.teacher_note == reason
  }

  question = under_review(db, user, seen)
  db.questions.put(seen.value.id, Question { ..question, status: :sent_back, teacher_note: reason })
}

// An id is enough here, since a question can't be reworded once the quiz has opened, and no
// new challenge or correction stops it from being voided.
export mutation void_question(user: User, edit db: State, question_id: Text, reason: Reason) {
  claim succeeds == may_void(old db, user, question_id)
  claim if succeeds { db.questions.row(question_id)?.status == :voided }
  claim if succeeds {
    are_settled(old db, db, question_id, Settlement { ruling: :voided, reason })
  }

  claim every id: Text {
    id == question_id or db.questions.row(id) == (old db).questions.row(id)
  }

  (question, round) = access.question_as_teacher(db, user, question_id)
  if round.stage is :writing {
    fail calls.invalid("The quiz hasn't opened, so send it back instead.")
  }

  check_is_in_quiz(question)
  db.questions.put(question_id, Question { ..question, status: :voided, teacher_note: reason })
  settle(edit db, user, question_id, Settlement { ruling: :voided, reason })
}

// This refuses a question that has changed since the teacher saw it, so none is approved unread.
fn under_review(db: State, user: User, seen: Seen<Submission>) -> Question {
  (question, round) = access.question_as_teacher(db, user, seen.value.id)
  check_stage(round, :writing)
  seen.check_unchanged(writing.submission(db, user, seen.value.id, question))
  question
}

spec fn may_void(db: State, user: User, question_id: Str) -> Bool {
  round = records.round_of(db, question_id) else return false
  records.teaches(db, user, round.class_id)
    and round.stage is not :writing
    and db.questions.row(question_id)?.status == :approved
}
