// What the tables hold, for claims to read. The code uses none of this, so that a slip in one of
// its helpers can't change a claim too.
import server/backend { User }
import server/private_rows
import ./state { Challenge, ChallengeKey, Correction, Key, Question, Round, State }

// Rank 1 is a teacher's.
pub spec fn teaches(db: State, user: User, class_id: Str) -> Bool {
  user.role >= 1 and db.classes.row(class_id)?.teacher_id == user.id
}

pub spec fn is_student(db: State, user_id: Str, class_id: Str) -> Bool {
  db.enrollments.row((class_id, user_id))?.is_admitted == true
}

pub spec fn is_excused(db: State, round_id: Str, student_id: Str) -> Bool {
  db.excuses.row((round_id, student_id)) is not none
}

// The students who have a row in a round. The claims on `student_ids` say just who it lists.
pub spec fn students(db: State, round_id: Str) -> [Text] {
  round = db.rounds.row(round_id) else return []
  if round.stage is :closed { round.closing_roster } else { db.student_ids(round.class_id) }
}

// Those whom it scores.
pub spec fn roster(db: State, round_id: Str) -> [Text] {
  students(db, round_id).filter(id => not is_excused(db, round_id, id))
}

pub proof fn same_roster(a: State, b: State, round_id: Text) {
  require identical(students(a, round_id), students(b, round_id))
  require every id: Text { is_excused(a, round_id, id) == is_excused(b, round_id, id) }
  claim identical(roster(a, round_id), roster(b, round_id))
}

pub spec fn may_get_results(db: State, user: User, round_id: Str) -> Bool {
  round = db.rounds.row(round_id) else return false
  teaches(db, user, round.class_id)
    or (is_student(db, user.id, round.class_id) and round.stage is :closed)
}

pub spec fn may_see_scores(db: State, user: User, round_id: Str, student_id: Str) -> Bool {
  round = db.rounds.row(round_id) else return false
  roster(db, round_id).has(student_id)
    and (student_id == user.id or teaches(db, user, round.class_id))
}

pub spec fn visible_students(db: State, user: User, round_id: Str) -> [Text] {
  is_teacher = db.rounds.row(round_id) is some(round) and teaches(db, user, round.class_id)
  students(db, round_id).filter(id => is_teacher or id == user.id)
}

// A class's rounds, with their ids.
pub spec fn rounds(db: State, class_id: Str) -> [(Text, Round)] {
  db.rounds.entries().filter(((_, round)) => round.class_id == class_id)
}

// A round's questions, with their ids.
pub spec fn questions(db: State, round_id: Str) -> [(Text, Question)] {
  db.questions.entries().filter(((_, question)) => question.round_id == round_id)
}

// Those that one student wrote.
pub spec fn written(db: State, round_id: Str, author_id: Str) -> [(Text, Question)] {
  questions(db, round_id).filter(((_, question)) => question.author_id == author_id)
}

// How many it asks each student for.
pub spec fn quota(db: State, round_id: Str) -> Int { db.rounds.row(round_id)?.plan.quota else 0 }

// Those that its quiz opened with.
pub spec fn quiz(db: State, round_id: Str) -> [(Text, Question)] {
  if db.rounds.row(round_id)?.stage == :writing { return [] }
  questions(db, round_id).filter(((_, question)) => question.status is :approved | :voided)
}

pub spec fn round_of(db: State, question_id: Str) -> Round? {
  db.rounds.row((try db.questions.row(question_id)).round_id)
}

pub spec fn key(db: State, question_id: Str) -> Key? {
  stored = try db.keys.row(question_id)
  stored.read(private_rows.read_as(stored.owner))
}

pub spec fn correction(db: State, question_id: Str) -> Correction? {
  stored = try db.corrections.row(question_id)
  stored.read(private_rows.read_as(stored.owner))
}

// Rule 7 of NOTES.md.
pub spec fn is_right(db: State, question_id: Str, choice: Int) -> Bool {
  if correction(db, question_id) is some(latest) { return latest.right_choices.has(choice) }
  key(db, question_id)?.choice == choice
}

pub spec fn are_right_choices(choices: [Int], db: State, question_id: Str) -> Bool {
  opaque

  every choice: Int { choices.has(choice) == is_right(db, question_id, choice) }
}

pub spec fn answer(db: State, question_id: Str, student_id: Str) -> Int? {
  stored = try db.answers.row((question_id, student_id))
  stored.read(private_rows.read_as(student_id))
}

// How many of these students answered the question.
pub spec fn respondents(db: State, question_id: Str, student_ids: [Text]) -> Int {
  student_ids.count(id => answer(db, question_id, id) is not none)
}

// How many of these students picked `choice`.
pub spec fn picks(db: State, question_id: Str, student_ids: [Text], choice: Int) -> Int {
  student_ids.count(id => answer(db, question_id, id) is some(picked) and picked == choice)
}

// How many of these students picked any of the right choices.
pub spec fn right_answers(db: State, question_id: Str, student_ids: [Text]) -> Int {
  student_ids.count(id => {
    answer(db, question_id, id) is some(picked) and is_right(db, question_id, picked)
  })
}

// The challenges to a question, open or settled.
pub spec fn challenges(db: State, question_id: Str) -> [(ChallengeKey, Challenge)] {
  question = db.questions.row(question_id) else return []
  db.challenges.entries().filter(((key, _)) => key.0 == question.round_id and key.1 == question_id)
}

// The keys of a round's open challenges.
pub spec fn open_challenges(db: State, round_id: Str) -> [ChallengeKey] {
  db.challenges.entries()
    .filter(((key, it)) => key.0 == round_id and it.settlement is none)
    .map(((key, _)) => key)
}
