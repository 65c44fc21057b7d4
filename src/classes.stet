// The classes that someone teaches or is in.
import calls { Edit }
import server/backend { After, Tx, User }
import ./access
import ./account
import ./class_codes
import ./state { Class, ClassName, State }

pub type Place = teacher | student | waiting

// Someone who is waiting gets no counts, and only the teacher gets `waiting_count`.
pub data ClassCard {
  key id: Text,
  name: ClassName,
  teacher: Text,
  place: Place = :waiting,
  student_count: Int = 0,
  waiting_count: Int = 0,
}

export query mine(user: User, db: State) -> List<ClassCard> {
  access.classes_of(db, user).map(((id, class)) => card_for(db, user, id, class))
}

export query one(user: User, db: State, class_id: Text) -> ClassCard {
  card_for(db, user, class_id, access.class(db, user, class_id))
}

fn card_for(db: State, user: User, id: Str, class: Class) -> ClassCard {
  var card = ClassCard { id, name: class.name, teacher: account.name_of(db, class.teacher_id) }
  if not access.is_in_class(db, user, id) { return card }

  card.place = :student
  card.student_count = db.student_ids(id).size
  if access.teaches(db, user, id) {
    card.place = :teacher
    card.waiting_count = db.enrollments.count_under(id) - card.student_count
  }

  card
}

export mutation rename(
  user: User,
  edit db: State,
  class_id: Text,
  change: Edit<ClassName>,
) -> ClassName {
  class = access.class_as_teacher(db, user, class_id)
  name = change.over(class.name)
  db.classes.put(class_id, Class { ..class, name })
  name
}

// Returns the new class's id.
export mutation create(_user: User, name: ClassName) -> After<NewClass, Text> {
  After(NewClass { name, code: class_codes.random() })
}

data NewClass { name: ClassName, code: Text }

NewClass is backend.Change {
  fn save(self, user: User, edit db: State, edit tx: Tx) -> Text {
    access.check_may_create_class(user)
    id = tx.new_id()
    db.classes.insert(id, Class { name: @name, teacher_id: user.id, code: @code })
    id
  }
}
