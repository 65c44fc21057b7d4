// Who is in a class. A student asks with its code, and the teacher lets them in.
import calls
import server/backend { After, Tx, User }
import server/rules
import ./access
import ./account
import ./class_codes
import ./state { database, Enrollment, State }

pub data Student { key id: Text, name: Text, email: Text }
pub data Roster { code: Text, students: List<Student> = [], waiting: List<Student> = [] }

export query list(user: User, db: State, class_id: Text) -> Roster {
  var roster = Roster { code: access.class_as_teacher(db, user, class_id).code }
  for row in db.enrollments.all().under(class_id) {
    ((_, id), enrollment) = (row.key(), row.value())
    student = Student { id, name: account.name_of(db, id), email: account.email_of(db, id) }
    if enrollment.is_admitted {
      roster.students.push(student)
    } else {
      roster.waiting.push(student)
    }
  }

  roster.students.sort_by(it => account.sort_key(it.name, it.email))
  roster
}

export mutation ask_to_join(user: User, edit db: State, edit tx: Tx, code: Text) {
  (class_id, class) = db.classes.find(it => it.code, class_codes.from_typed(code))
    else fail calls.invalid("No class has that code. Check it with your teacher.", field: "code")

  if class.teacher_id == user.id { fail calls.invalid("That's your own class.", field: "code") }
  if db.is_student_of(class_id, user.id) {
    fail calls.invalid("You're already in that class.", field: "code")
  }

  email = tx.members.get(user.id)?.name else panic("a caller has an account")
  if not db.emails.has(user.id) { db.emails.insert(user.id, email) }
  db.enrollments.put((class_id, user.id), Enrollment { is_admitted: false })
}

// Earlier releases had no `emails`, so each start fills any gaps from the accounts.
pub fn add_missing_emails() {
  database.change(rules.no_caller(), (db, tx) => {
    enrolled = db.enrollments.all().keys().map(((_, id)) => id)
    scored = db.rounds.all().values().flat_map(round => round.closing_roster)
    for id in enrolled + scored {
      if db.emails.has(id) { continue }
      db.emails.insert(id, tx.members.get(id)?.name else panic("a student has an account"))
    }
  })
}

export mutation let_in(user: User, edit db: State, class_id: Text, student_id: Text) {
  _ = access.class_as_teacher(db, user, class_id)
  request = db.enrollments.get((class_id, student_id))
    else fail calls.not_found("They're no longer asking to join.")

  db.enrollments.put((class_id, student_id), Enrollment { ..request, is_admitted: true })
}

// Takes a student out of the class, or turns down their request.
export mutation remove(user: User, edit db: State, class_id: Text, student_id: Text) {
  _ = access.class_as_teacher(db, user, class_id)
  db.enrollments.remove((class_id, student_id))
}

export mutation replace_code(_user: User, class_id: Text) -> After<NewCode, ()> {
  After(NewCode { class_id, code: class_codes.random() })
}

data NewCode { class_id: Text, code: Text }

NewCode is backend.Change {
  fn save(self, user: User, edit db: State, edit _tx: Tx) {
    var class = access.class_as_teacher(db, user, @class_id)
    class.code = @code
    db.classes.put(@class_id, class)
  }
}
