// Who may see and do what. Queries and mutations get their rows from these functions, and don't
// test the user themselves.
import calls
import server/backend { User }
import ./roles { Role }
import ./state { Class, State }

// ## Classes

// Someone who is no longer a teacher has lost their classes.
pub fn classes_taught(db: State, user: User) -> List<(Text, Class)> {
  if user.role < Role.teacher.rank() { return [] }
  db.classes.all_with_key(it => it.teacher, user.id).to_list()
}

pub fn check_may_create_class(user: User) {
  if user.role < Role.teacher.rank() { fail calls.forbidden("Only a teacher can create a class.") }
}
