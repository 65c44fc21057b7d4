// How saved rows may change. Each function compares the State before a change with the State after
// it, and `State.rules` holds every change to all of them.
import ./state { State }

pub fn teachers_own_classes(before: State, after: State, user_id: Str) -> Bool {
  after.classes.all_changes(before.classes, (_, was, now) => {
    now?.teacher_id == user_id and (was is none or was?.teacher_id == user_id)
  })
}

pub fn teachers_keep_rosters(before: State, after: State, user_id: Str) -> Bool {
  after.enrollments.all_changes(before.enrollments, ((class_id, student_id), _, now) => {
    is_asking = student_id == user_id and now?.is_admitted == false
    is_asking or before.is_teacher_of(class_id, user_id)
  })
}
