// Who may see and do what. Queries and mutations get their rows from these functions, and don't
// test the user themselves.
import calls
import server/backend { User }
import server/private_rows
import ./roles { Role }
import ./state { Class, Key, Question, Round, State }

// ## Classes

pub fn classes_taught(db: State, user: User) -> List<(Text, Class)> {
  created = db.classes.all_with_key(it => it.teacher, user.id).to_list()
  created.filter(((id, _)) => teaches(db, user, id))
}

pub fn check_may_create_class(user: User) {
  if user.role < Role.teacher.rank() { fail calls.forbidden("Only a teacher can create a class.") }
}

// The classes that the user is in, or has asked to join.
pub fn classes_joined(db: State, user: User) -> List<(Text, Class)> {
  keys = db.enrollments.all_with_key(it => it.student, user.id).keys()
  db.classes.get_all(keys.map(((class_id, _)) => class_id))
}

// Someone who is no longer a teacher has lost their classes.
pub fn teaches(db: State, user: User, class_id: Str) -> Bool {
  user.role >= Role.teacher.rank() and db.is_teacher_of(class_id, user.id)
}

pub fn is_in_class(db: State, user: User, class_id: Str) -> Bool {
  teaches(db, user, class_id) or db.is_student_of(class_id, user.id)
}

// A stranger can't tell whether the class exists.
pub fn class(db: State, user: User, id: Str) -> Class {
  if db.classes.get(id) is some(found) and is_in_class(db, user, id) { return found }
  fail calls.not_found("That isn't one of your classes.")
}

pub fn class_as_teacher(db: State, user: User, id: Str) -> Class {
  found = class(db, user, id)
  check_teaches(db, user, id)
  found
}

fn check_teaches(db: State, user: User, class_id: Str) {
  if not teaches(db, user, class_id) { fail calls.forbidden("Only the teacher can do that.") }
}

fn check_is_student(db: State, user: User, class_id: Str) {
  if not db.is_student_of(class_id, user.id) {
    fail calls.forbidden("Only the class's students write and answer questions.")
  }
}

// ## Rounds

// Gives the oldest first.
pub fn rounds_of(db: State, user: User, class_id: Str) -> List<(Text, Round)> {
  _ = class(db, user, class_id)
  db.rounds.all_with_key(it => it.class, class_id).to_list()
}

pub fn round(db: State, user: User, id: Str) -> Round {
  if db.rounds.get(id) is some(found) and is_in_class(db, user, found.class_id) { return found }
  fail calls.not_found("That round isn't in any of your classes.")
}

pub fn round_as_teacher(db: State, user: User, id: Str) -> Round {
  found = round(db, user, id)
  check_teaches(db, user, found.class_id)
  found
}

pub fn round_as_student(db: State, user: User, id: Str) -> Round {
  found = round(db, user, id)
  check_is_student(db, user, found.class_id)
  found
}

// ## Questions

pub fn questions_as_teacher(db: State, user: User, round_id: Str) -> List<(Text, Question)> {
  _ = round_as_teacher(db, user, round_id)
  db.questions.all_with_key(it => it.round, round_id).to_list()
}

pub fn own_questions(db: State, user: User, round_id: Str) -> List<(Text, Question)> {
  _ = round(db, user, round_id)
  db.questions.all_with_key(it => it.author, (round_id, user.id)).to_list()
}

// A student sees none of their classmates' questions until the quiz opens.
pub fn questions_to_answer(db: State, user: User, round_id: Str) -> List<(Text, Question)> {
  if round_as_student(db, user, round_id).stage is :writing { return [] }
  all = db.questions.all_with_key(it => it.round, round_id).to_list()
  all.filter(((_, found)) => found.status is :approved and found.author_id != user.id)
}

fn question(db: State, user: User, id: Str) -> (Question, Round) {
  if db.questions.get(id) is some(found)
      and db.rounds.get(found.round_id) is some(its_round)
      and is_in_class(db, user, its_round.class_id) {
    return (found, its_round)
  }

  fail calls.not_found("That question was withdrawn, or isn't in any of your classes.")
}

pub fn question_as_author(db: State, user: User, id: Str) -> (Question, Round) {
  (found, its_round) = question(db, user, id)
  if found.author_id != user.id or not db.is_student_of(its_round.class_id, user.id) {
    fail calls.forbidden("That isn't your question.")
  }

  (found, its_round)
}

pub fn question_as_teacher(db: State, user: User, id: Str) -> (Question, Round) {
  (found, its_round) = question(db, user, id)
  check_teaches(db, user, its_round.class_id)
  (found, its_round)
}

pub fn question_as_respondent(db: State, user: User, id: Str) -> (Question, Round) {
  (found, its_round) = question(db, user, id)
  check_is_student(db, user, its_round.class_id)
  if found.author_id == user.id { fail calls.forbidden("You can't answer your own question.") }
  (found, its_round)
}

// ## Secrets

// This is the only way to see a key.
pub fn key(db: State, user: User, question_id: Str) -> Key? {
  claim if result is not none {
    db.questions.row(question_id) is some(asked)
      and db.rounds.row(asked.round_id) is some(held)
      and (asked.author_id == user.id
        or db.classes.row(held.class_id)?.teacher_id == user.id
        or (held.stage is :closed
          and db.enrollments.row((held.class_id, user.id))?.is_admitted == true))
  }

  (found, its_round) = question(db, user, question_id) catch _ { return none }
  if found.author_id != user.id and not may_see_results(db, user, its_round) { return none }
  stored = try db.keys.get(question_id)
  stored.read(private_rows.read_as(stored.owner))
}

pub fn own_answer(db: State, user: User, question_id: Str) -> Int? {
  stored = try db.answers.get((question_id, user.id))
  stored.read(private_rows.read_as(user.id))
}

fn may_see_results(db: State, user: User, its_round: Round) -> Bool {
  its_round.stage is :closed or teaches(db, user, its_round.class_id)
}
