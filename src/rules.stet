// How saved rows may change. Each function compares the State before a change with the State after
// it, and `State.rules` holds every change to all of them.
import ./state { Challenge, Question, Stage, State }

// A closed round's scores show the addresses of students who have since left.
pub fn emails_are_kept(before: State, after: State) -> Bool {
  after.emails.all_old_rows(before.emails, _ => false)
    and after.enrollments.all_changes(before.enrollments, ((_, student_id), was, _) => {
      was is not none or after.emails.has(student_id)
    })
}

pub fn teachers_own_classes(before: State, after: State, user_id: Str) -> Bool {
  after.classes.all_changes(before.classes, (_, was, now) => {
    now?.teacher_id == user_id and (was is none or was?.teacher_id == user_id)
  })
}

pub fn teachers_keep_rosters(before: State, after: State, user_id: Str) -> Bool {
  after.enrollments.all_changes(before.enrollments, ((class_id, student_id), was, now) => {
    is_asking = student_id == user_id and was?.is_admitted != true and now?.is_admitted == false
    is_asking or before.is_teacher_of(class_id, user_id)
  })
}

// Otherwise they could answer questions whose keys they can see.
pub fn teachers_never_enroll(before: State, after: State) -> Bool {
  after.enrollments.all_changes(before.enrollments, ((class_id, student_id), was, _) => {
    was is not none or not after.is_teacher_of(class_id, student_id)
  })
}

pub fn rounds_move_forward(before: State, after: State, user_id: Str) -> Bool {
  after.rounds.all_changes(before.rounds, (_, was, now) => match (was, now) {
    (some(earlier), some(later)) => before.is_teacher_of(earlier.class_id, user_id)
      and later.class_id == earlier.class_id
      and may_follow(earlier.stage, later.stage)
    (some(round), none) | (none, some(round)) =>
      before.is_teacher_of(round.class_id, user_id) and round.stage is :writing
    (none, none) => true
  })
}

// Nothing follows `closed`, so a closed round can't be edited at all.
table may_follow(earlier: Stage, later: Stage) -> Bool {
  :writing   | :writing or :answering => true
  :answering | :closed                => true
  _          | _                      => false
}

pub fn closes_with_whole_class(before: State, after: State) -> Bool {
  after.rounds.all_changes(before.rounds, (_, _, now) => {
    round = now else return true
    round.stage is not :closed or round.closing_roster == before.student_ids(round.class_id)
  })
}

pub fn authors_write_drafts(before: State, after: State, user_id: Str) -> Bool {
  only_own_questions = after.questions.all_changes(
    before.questions,
    (_, was, now) => match (was, now) {
      (some(earlier), some(later)) => asks_the_same(earlier, later)
        or (may_write(before, earlier, user_id) and may_write(before, later, user_id))
      (some(question), none) | (none, some(question)) => may_write(before, question, user_id)
      (none, none) => true
    },
  )

  only_own_keys = after.keys.all_changes(before.keys, (id, _, _) => {
    if before.questions.get(id) is some(existing) { return may_write(before, existing, user_id) }
    after.questions.get(id) is some(added) and may_write(before, added, user_id)
  })

  only_own_questions and only_own_keys
}

fn asks_the_same(earlier: Question, later: Question) -> Bool {
  later == Question { ..earlier, status: later.status, teacher_note: later.teacher_note }
}

fn may_write(db: State, question: Question, user_id: Str) -> Bool {
  round = db.rounds.get(question.round_id) else return false
  question.author_id == user_id
    and question.status is :waiting | :sent_back
    and round.stage is :writing
    and db.is_student_of(round.class_id, user_id)
}

pub fn teachers_decide(before: State, after: State, user_id: Str) -> Bool {
  after.questions.all_changes(before.questions, (_, was, now) => {
    later = now else return true
    earlier = was else return later.status is :waiting
    if later.status == earlier.status { return true }

    round = before.rounds.get(earlier.round_id) else return false
    is_teacher = before.is_teacher_of(round.class_id, user_id)
    match later.status {
      :waiting => may_write(before, earlier, user_id)
      :approved | :sent_back => is_teacher and round.stage is :writing
      :voided => is_teacher and round.stage is not :writing and earlier.status is :approved
    }
  })
}

pub fn teachers_write_notes(before: State, after: State, user_id: Str) -> Bool {
  after.questions.all_changes(before.questions, (_, was, now) => {
    later = now else return true
    earlier = was else return later.teacher_note.is_empty()
    if later.teacher_note == earlier.teacher_note { return true }

    round = before.rounds.get(earlier.round_id) else return false
    is_deciding = match later.status {
      :waiting => false
      :approved | :sent_back => round.stage is :writing
      :voided => earlier.status is :approved
    }

    is_deciding and before.is_teacher_of(round.class_id, user_id)
  })
}

pub fn authors_never_answer(before: State, after: State) -> Bool {
  after.answers.all_changes(before.answers, ((question_id, student_id), _, _) => {
    after.questions.get(question_id) is some(question) and question.author_id != student_id
  })
}

pub fn students_answer_open_quizzes(before: State, after: State, user_id: Str) -> Bool {
  after.answers.all_changes(before.answers, ((question_id, student_id), _, _) => {
    question = before.questions.get(question_id) else return false
    round = before.rounds.get(question.round_id) else return false
    student_id == user_id
      and before.is_student_of(round.class_id, user_id)
      and question.status is :approved
      and round.stage is :answering
  })
}

pub fn teachers_correct_keys(before: State, after: State, user_id: Str) -> Bool {
  after.corrections.all_changes(before.corrections, (id, _, now) => {
    question = before.questions.get(id) else return false
    round = before.rounds.get(question.round_id) else return false
    now is not none
      and before.is_teacher_of(round.class_id, user_id)
      and question.status is :approved
      and round.stage is not :writing
  })
}

pub fn challenges_are_settled_once(before: State, after: State, user_id: Str) -> Bool {
  after.challenges.all_changes(
    before.challenges,
    ((round_id, question_id, student_id), was, now) => {
      question = before.questions.get(question_id) else return false
      round = before.rounds.get(round_id) else return false
      is_own = student_id == user_id and before.is_student_of(round.class_id, user_id)
      match (was, now) {
        (none, some(made)) => is_own
          and made.settlement is none
          and round.stage is :closed
          and round.closing_roster.has(student_id)
          and not before.is_excused(round_id, student_id)
          and question.round_id == round_id
          and question.status is :approved
        (some(withdrawn), none) => is_own and withdrawn.settlement is none
        (some(earlier), some(later)) => before.is_teacher_of(round.class_id, user_id)
          and earlier == Challenge { ..later, settlement: none }
        (none, none) => true
      }
    },
  )
}

pub fn teachers_excuse_students(before: State, after: State, user_id: Str) -> Bool {
  after.excuses.all_changes(before.excuses, ((round_id, student_id), _, now) => {
    round = before.rounds.get(round_id) else return false
    before.is_teacher_of(round.class_id, user_id)
      and round.stage is not :closed
      and (now is none or before.is_student_of(round.class_id, student_id))
  })
}
