// How saved rows may change. Each function compares the State before a change with the State after
// it, and `State.rules` holds every change to all of them.
import ./state { State }

pub fn teachers_own_classes(before: State, after: State, user_id: Str) -> Bool {
  after.classes.all_changes(before.classes, (_, was, now) => {
    now?.teacher_id == user_id and (was is none or was?.teacher_id == user_id)
  })
}
