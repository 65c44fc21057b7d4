// Who may see and do what. Queries and mutations get their rows from these functions, and don't
// test the user themselves.
import calls
import server/backend { User }
import ./roles { Role }
import ./state { Class, Round, State }

// ## Classes

pub fn classes_taught(db: State, user: User) -> List<(Text, Class)> {
  created = db.classes.all_with_key(it => it.teacher, user.id).to_list()
  created.filter(((id, _)) => teaches(db, user, id))
}

pub fn check_may_create_class(user: User) {
  if user.role < Role.teacher.rank() { fail calls.forbidden("Only a teacher can create a class.") }
}

// The classes that the user is in, or has asked to join.
pub fn classes_joined(db: State, user: User) -> List<(Text, Class)> {
  keys = db.enrollments.all_with_key(it => it.student, user.id).keys()
  db.classes.get_all(keys.map(((class_id, _)) => class_id))
}

// Someone who is no longer a teacher has lost their classes.
pub fn teaches(db: State, user: User, class_id: Str) -> Bool {
  user.role >= Role.teacher.rank() and db.is_teacher_of(class_id, user.id)
}

pub fn is_in_class(db: State, user: User, class_id: Str) -> Bool {
  teaches(db, user, class_id) or db.is_student_of(class_id, user.id)
}

// A stranger can't tell whether the class exists.
pub fn class(db: State, user: User, id: Str) -> Class {
  if db.classes.get(id) is some(found) and is_in_class(db, user, id) { return found }
  fail calls.not_found("That isn't one of your classes.")
}

pub fn class_as_teacher(db: State, user: User, id: Str) -> Class {
  found = class(db, user, id)
  check_teaches(db, user, id)
  found
}

fn check_teaches(db: State, user: User, class_id: Str) {
  if not teaches(db, user, class_id) { fail calls.forbidden("Only the teacher can do that.") }
}

// ## Rounds

// Gives the oldest first.
pub fn rounds_of(db: State, user: User, class_id: Str) -> List<(Text, Round)> {
  _ = class(db, user, class_id)
  db.rounds.all_with_key(it => it.class, class_id).to_list()
}

pub fn round(db: State, user: User, id: Str) -> Round {
  if db.rounds.get(id) is some(found) and is_in_class(db, user, found.class_id) { return found }
  fail calls.not_found("That round isn't in any of your classes.")
}

pub fn round_as_teacher(db: State, user: User, id: Str) -> Round {
  found = round(db, user, id)
  check_teaches(db, user, found.class_id)
  found
}
