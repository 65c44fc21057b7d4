// How saved rows may change. Each function compares the State before a change with the State after
// it, and `State.rules` holds every change to all of them.
import ./state { Stage, State }

pub fn teachers_own_classes(before: State, after: State, user_id: Str) -> Bool {
  after.classes.all_changes(before.classes, (_, was, now) => {
    now?.teacher_id == user_id and (was is none or was?.teacher_id == user_id)
  })
}

pub fn teachers_keep_rosters(before: State, after: State, user_id: Str) -> Bool {
  after.enrollments.all_changes(before.enrollments, ((class_id, student_id), _, now) => {
    is_asking = student_id == user_id and now?.is_admitted == false
    is_asking or before.is_teacher_of(class_id, user_id)
  })
}

pub fn rounds_move_forward(before: State, after: State, user_id: Str) -> Bool {
  after.rounds.all_changes(before.rounds, (_, was, now) => match (was, now) {
    (some(earlier), some(later)) => before.is_teacher_of(earlier.class_id, user_id)
      and later.class_id == earlier.class_id
      and may_follow(earlier.stage, later.stage)
    (some(round), none) | (none, some(round)) =>
      before.is_teacher_of(round.class_id, user_id) and round.stage is :writing
    (none, none) => true
  })
}

// Nothing follows `closed`, so a closed round can't be edited at all.
table may_follow(earlier: Stage, later: Stage) -> Bool {
  :writing   | :writing or :answering => true
  :answering | :closed                => true
  _          | _                      => false
}
