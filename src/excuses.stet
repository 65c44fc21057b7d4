// Excusing a student from a round, so that it doesn't score them.
import calls
import server/backend { User }
import ./access
import ./records
import ./state { State }

export mutation set_excused(
  user: User,
  edit db: State,
  round_id: Text,
  student_id: Text,
  is_excused: Bool,
) {
  claim succeeds == may_set(old db, user, round_id, student_id, is_excused)
  claim if succeeds { records.is_excused(db, round_id, student_id) == is_excused }

  // The excuse is all that's saved, so taking it back leaves no trace.
  claim identical(db, State { ..old db, excuses: db.excuses })
  claim db.excuses.differs_only_at((old db).excuses, (round_id, student_id))

  round = access.round_as_teacher(db, user, round_id)
  if not db.is_student_of(round.class_id, student_id) {
    fail calls.invalid("That student isn't in the class.")
  }

  if db.is_excused(round_id, student_id) == is_excused { return }

  // It would change a closed round's scores, which only voiding and correcting may do.
  if round.stage is :closed {
    fail calls.invalid("This round has closed, so it's too late to change who is excused.")
  }

  if is_excused {
    db.excuses.insert((round_id, student_id), ())
  } else {
    db.excuses.remove((round_id, student_id))
  }
}

spec fn may_set(db: State, user: User, round_id: Str, student_id: Str, is_excused: Bool) -> Bool {
  round = db.rounds.row(round_id) else return false
  records.teaches(db, user, round.class_id)
    and records.is_student(db, student_id, round.class_id)
    and (round.stage is not :closed or records.is_excused(db, round_id, student_id) == is_excused)
}
