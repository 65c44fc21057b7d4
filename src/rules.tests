// These tests break each rule on purpose. The mutations never do, so nothing else would notice if a
// rule were weakened or removed.
import server/saved_state
import ./roles { Role }
import ./state { Class, Enrollment, Plan, Round }

fn class_of(teacher_id: Str) -> Class { Class { name: "Biology", teacher_id, code: "BCDFGH" } }

const asking = Enrollment { email: "", is_admitted: false }
const admitted = Enrollment { email: "", is_admitted: true }

fn round_at(stage: Stage) -> Round {
  Round { class_id: "bio", plan: Plan { topic: "Cells", instructions: "" }, stage }
}

// Tess teaches Ann and Bo, and Cy has asked to join them.
fn school(stage: Stage = :writing) -> State {
  var db = State {}
  db.classes.insert("bio", class_of("tess"))
  for id in ["ann", "bo"] { db.enrollments.insert(("bio", id), admitted) }
  db.enrollments.insert(("bio", "cy"), asking)
  db.rounds.insert("cells", round_at(stage))
  db
}

fn may(user_id: Str, before: State, role: Role = :student, change: fn(edit State)) -> Bool {
  var after = copy before, tx = saved_state.fake_tx(user_id, Moment.epoch(), role.rank())
  change(edit after)
  saved_state.run_rules(before, after, edit tx)
  tx.broken_rule is none
}

test "only a teacher can set someone else's name" {
  expect may("ann", school(), db => db.names.put("ann", "Ann"))
  expect not may("bo", school(), db => db.names.put("ann", "Ann"))
  expect may("tess", school(), :teacher, db => db.names.put("ann", "Ann"))
}

test "only its teacher changes a class" {
  renamed = Class { ..class_of("tess"), name: "Botany" }
  expect may("tess", school(), db => db.classes.put("bio", renamed))
  expect not may("ann", school(), db => db.classes.put("bio", renamed))
  expect not may(each("ann", "tess"), school(), db => db.classes.put("bio", class_of("ann")))
}

test "only its teacher lets someone into a class, or removes them" {
  expect may("di", school(), db => db.enrollments.put(("bio", "di"), asking))
  expect not may("ann", school(), db => db.enrollments.put(("bio", "di"), asking))

  user = each("tess", "ann", "cy")
  expect may(user, school(), db => db.enrollments.put(("bio", "cy"), admitted)) == (user == "tess")
  expect may(user, school(), db => db.enrollments.remove(("bio", "bo"))) == (user == "tess")
}

test "only its teacher changes a round, and it never goes back" {
  (user, from, to) = (each("tess", "ann"), each(Stage.all), each(Stage.all))
  is_a_step = Int(to) == Int(from) + 1
  expect may(user, school(from), db => db.rounds.put("cells", round_at(to)))
    == (from == to or (user == "tess" and is_a_step))
  expect may(user, school(from), db => db.rounds.remove("cells"))
    == (user == "tess" and from is :writing)
  expect may(user, school(), db => db.rounds.put("new", round_at(to)))
    == (user == "tess" and to is :writing)
}
