// A teacher's classes.
import server/backend { After, Tx, User }
import ./access
import ./account
import ./class_codes
import ./state { Class, ClassName, State }

pub data ClassCard { key id: Text, name: Text, teacher: Text }

export query mine(user: User, db: State) -> List<ClassCard> {
  access.classes_taught(db, user).map(((id, class)) => ClassCard {
    id,
    name: class.name,
    teacher: account.name_of(db, class.teacher_id),
  })
}

// Returns the new class's id.
export mutation create(_user: User, name: ClassName) -> After<NewClass, Text> {
  After(NewClass { name, code: class_codes.random() })
}

data NewClass { name: ClassName, code: Text }

NewClass is backend.Change {
  fn save(self, user: User, edit db: State, edit tx: Tx) -> Text {
    access.check_may_create_class(user)
    id = tx.new_id()
    db.classes.insert(id, Class { name: @name, teacher_id: user.id, code: @code })
    id
  }
}
