// What the tables hold, for claims to read. The code uses none of this, so that a slip in one of
// its helpers can't change a claim too.
import server/private_rows
import ./state { Key, State }

pub spec fn key(db: State, question_id: Str) -> Key? {
  stored = try db.keys.row(question_id)
  stored.read(private_rows.read_as(stored.owner))
}

pub spec fn answer(db: State, question_id: Str, student_id: Str) -> Int? {
  stored = try db.answers.row((question_id, student_id))
  stored.read(private_rows.read_as(student_id))
}
