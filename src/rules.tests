// These tests break each rule on purpose. The mutations never do, so nothing else would notice if a
// rule were weakened or removed.
import server/private_rows { Private }
import server/saved_state
import ./roles { Role }
import ./state { Class, Correction, Enrollment, Key, Plan, Round, Settlement, Status }

fn class_of(teacher_id: Str) -> Class { Class { name: "Biology", teacher_id, code: "BCDFGH" } }

const asking = Enrollment { is_admitted: false }
const admitted = Enrollment { is_admitted: true }

fn round_at(stage: Stage) -> Round {
  closing_roster: List<Text> = if stage is :closed { ["ann", "bo"] } else { [] }
  Round { class_id: "bio", plan: Plan { topic: "Cells", instructions: "" }, stage, closing_roster }
}

fn question_by(author_id: Str, status: Status = :waiting) -> Question {
  Question { round_id: "cells", author_id, prompt: "Which?", choices: ["a", "b"], status }
}

fn key_of(choice: Int) -> Private<Key> { Private("ann", Key { choice, explanation: "" }) }

fn add(edit db: State, id: Str, question: Question) {
  db.questions.insert(id, question)
  db.keys.insert(id, key_of(0))
}

fn withdraw(edit db: State, id: Str) {
  db.questions.remove(id)
  db.keys.remove(id)
}

// Tess teaches Ann and Bo, and Cy has asked to join them. Ann has written one question.
fn school(stage: Stage = :writing, status: Status = :waiting) -> State {
  var db = State {}
  db.classes.insert("bio", class_of("tess"))
  for id in ["tess", "ann", "bo", "cy", "di"] { db.emails.insert(id, "{id}@example.com") }
  for id in ["ann", "bo"] { db.enrollments.insert(("bio", id), admitted) }
  db.enrollments.insert(("bio", "cy"), asking)
  db.rounds.insert("cells", round_at(stage))
  add(edit db, "q", question_by("ann", status))
  db
}

fn may(user_id: Str, before: State, role: Role = :student, change: fn(edit State)) -> Bool {
  var after = copy before, tx = saved_state.fake_tx(user_id, Moment.epoch(), role.rank())
  change(edit after)
  saved_state.run_rules(before, after, edit tx)
  tx.broken_rule is none
}

test "only a teacher can set someone else's name" {
  expect may("ann", school(), db => db.names.put("ann", "Ann"))
  expect not may("bo", school(), db => db.names.put("ann", "Ann"))
  expect may("tess", school(), :teacher, db => db.names.put("ann", "Ann"))
}

test "a student's address is saved as they ask to join, and is kept" {
  expect not may("ed", school(), db => db.enrollments.put(("bio", "ed"), asking))
  expect may("ed", school(), db => {
    db.emails.insert("ed", "ed@example.com")
    db.enrollments.put(("bio", "ed"), asking)
  })

  user = each("ann", "tess")
  expect not may(user, school(), db => db.emails.put("ann", "bo@example.com"))
  expect not may(user, school(), db => { db.emails.remove("ann") })
}

test "only its teacher changes a class" {
  renamed = Class { ..class_of("tess"), name: "Botany" }
  expect may("tess", school(), db => db.classes.put("bio", renamed))
  expect not may("ann", school(), db => db.classes.put("bio", renamed))
  expect not may(each("ann", "tess"), school(), db => db.classes.put("bio", class_of("ann")))
}

test "only its teacher lets someone into a class, or removes them" {
  expect may("di", school(), db => db.enrollments.put(("bio", "di"), asking))
  expect not may("ann", school(), db => db.enrollments.put(("bio", "di"), asking))

  user = each("tess", "ann", "cy")
  expect may(user, school(), db => db.enrollments.put(("bio", "cy"), admitted)) == (user == "tess")
  expect may(user, school(), db => db.enrollments.remove(("bio", "bo"))) == (user == "tess")
}

// They'd escape a bad score, and take their answers out of the authors' scores too.
test "a student can't take themselves out of a class" {
  expect not may("ann", school(), db => db.enrollments.put(("bio", "ann"), asking))
  expect not may("ann", school(), db => db.enrollments.remove(("bio", "ann")))
}

test "a teacher doesn't join their own class" {
  enrollment = each(asking, admitted)
  expect not may("tess", school(), db => db.enrollments.put(("bio", "tess"), enrollment))
}

test "only its teacher changes a round, and it never goes back" {
  (user, from, to) = (each("tess", "ann"), each(Stage.all), each(Stage.all))
  is_a_step = Int(to) == Int(from) + 1
  expect may(user, school(from), db => db.rounds.put("cells", round_at(to)))
    == (from == to or (user == "tess" and is_a_step))
  expect may(user, school(), db => db.rounds.put("new", round_at(to)))
    == (user == "tess" and to is :writing)

  var with_empty_round = school()
  with_empty_round.rounds.put("empty", round_at(from))
  expect may(user, with_empty_round, db => db.rounds.remove("empty"))
    == (user == "tess" and from is :writing)
}

test "a round isn't deleted from under its questions" {
  (user, stage, status) = (each("tess", "ann"), each(Stage.all), each(Status.all))
  expect not may(user, school(stage, status), db => db.rounds.remove("cells"))
}

fn may_close_with(before: State, closing_roster: List<Text>) -> Bool {
  may("tess", before, db => db.rounds.put("cells", Round { ..round_at(:closed), closing_roster }))
}

test "a round closes with each of the class's students once, and nobody else" {
  open = school(:answering)
  expect may_close_with(open, ["ann", "bo"])
  expect not may_close_with(open, [])
  expect not may_close_with(open, ["ann"])
  expect not may_close_with(open, ["ann", "bo", "bo"])
  expect not may_close_with(open, ["ann", "bo", "cy"])
}

test "a closed round's roster doesn't follow the class" {
  var closed = school(:closed)
  closed.enrollments.remove(("bio", "bo"))
  expect not may_close_with(closed, ["ann"])
}

test "only its author changes a question or its key, and only while it's a draft" {
  (user, stage, status) = (each("tess", "ann", "bo"), each(Stage.all), each(Status.all))
  is_allowed = user == "ann" and stage is :writing and status is :waiting | :sent_back
  reworded = Question { ..question_by("ann", status), prompt: "Why?" }
  expect may(user, school(stage, status), db => db.questions.put("q", reworded)) == is_allowed
  expect may(user, school(stage, status), db => withdraw(edit db, "q")) == is_allowed
  expect may(user, school(stage, status), db => db.keys.put("q", key_of(1))) == is_allowed
  expect not may(
    user,
    school(stage, status),
    db => db.questions.put("q", question_by("bo", status)),
  )
}

test "only a student of the class adds a question, in their own name, during the writing" {
  (user, author, stage) = (each("tess", "bo", "cy"), each("tess", "bo", "cy"), each(Stage.all))
  expect may(user, school(stage), db => add(edit db, "new", question_by(author)))
    == (user == "bo" and author == "bo" and stage is :writing)
  expect not may(user, school(stage), db => add(edit db, "new", question_by(author, :approved)))
}

test "nobody hands in more questions than the round asks for" {
  var full = school()
  expect may("ann", full, db => add(edit db, "second", question_by("ann")))
  add(edit full, "second", question_by("ann"))
  expect not may("ann", full, db => add(edit db, "third", question_by("ann")))
}

test "a round can't ask for fewer questions than someone has handed in" {
  var asks_for_one = round_at(:writing), written = school()
  asks_for_one.plan.quota = 1
  author = each("ann", "bo")
  add(edit written, "second", question_by(author))
  expect may("tess", written, db => db.rounds.put("cells", asks_for_one)) == (author == "bo")
}

test "a question and its key come and go together" {
  expect not may("ann", school(), db => db.questions.put("new", question_by("ann")))
  expect not may("ann", school(), db => db.questions.remove("q"))
  expect not may("ann", school(), db => db.keys.remove("q"))
}

test "a key is one of its question's choices, even when those change" {
  choice = each(-1, 0, 1, 2)
  expect may("ann", school(), db => db.keys.put("q", key_of(choice))) == (choice is 0 | 1)

  var longer = school()
  longer.questions.put("q", Question { ..question_by("ann"), choices: ["a", "b", "c"] })
  longer.keys.put("q", key_of(choice))
  expect may("ann", longer, db => db.questions.put("q", question_by("ann"))) == (choice is 0 | 1)
}

table is_a_fair_move(user: Str, stage: Stage, from: Status, to: Status) -> Bool {
  "ann"  | :writing              | :sent_back | :waiting                => true
  "tess" | :writing              | _          | :approved or :sent_back => true
  "tess" | :answering or :closed | :approved  | :voided                 => true
  _      | _                     | _          | _                       => false
}

test "only the teacher decides on a question, and once the quiz opens can only void one" {
  (user, stage) = (each("tess", "ann", "bo"), each(Stage.all))
  (from, to) = (each(Status.all), each(Status.all))
  expect may(user, school(stage, from), db => db.questions.put("q", question_by("ann", to)))
    == (from == to or is_a_fair_move(user, stage, from, to))
}

fn noted(status: Status) -> Question {
  Question { ..question_by("ann", status), teacher_note: "Too vague." }
}

test "only the teacher changes a question's note, and only as they decide on it" {
  (user, stage) = (each("tess", "ann", "bo"), each(Stage.all))
  (from, to) = (each(Status.all), each(Status.waiting, :sent_back, :voided))
  expect may(user, school(stage, from), db => db.questions.put("q", noted(to)))
    == (user == "tess" and is_a_fair_move(user, stage, from, to))
}

test "an author can't make up a note or wipe one" {
  var sent_back = school()
  sent_back.questions.put("q", noted(:sent_back))
  expect may("ann", sent_back, db => db.questions.put("q", noted(:waiting)))
  expect not may("ann", sent_back, db => db.questions.put("q", question_by("ann")))
  expect not may("ann", school(), db => add(edit db, "new", noted(:waiting)))
}

test "only a classmate of its author answers a question, if it's in an open quiz" {
  (user, stage, status) = (each("tess", "ann", "bo", "cy"), each(Stage.all), each(Status.all))
  expect may(user, school(stage, status), db => db.answers.put(("q", user), Private(user, 0)))
    == (user == "bo" and stage is :answering and status is :approved)
}

test "nobody answers for someone else" {
  var open = school(:answering, :approved)
  open.enrollments.put(("bio", "cy"), admitted)
  expect not may(each("tess", "cy"), open, db => db.answers.put(("q", "bo"), Private("bo", 0)))
}

test "an answer is one of its question's choices, and belongs to whoever gave it" {
  (open, owner, choice) = (school(:answering, :approved), each("ann", "bo"), each(-1, 0, 1, 2))
  expect may("bo", open, db => db.answers.put(("q", "bo"), Private(owner, choice)))
    == (owner == "bo" and choice is 0 | 1)
}

fn correct(edit db: State, right_choices: List<Int>) {
  db.corrections.put("q", Private("tess", Correction {
    right_choices,
    reason: "Typo.",
    revision: 1,
  }))
}

test "only the teacher corrects a key, and only of a question that counts in a quiz" {
  (user, stage, status) = (each("tess", "ann", "bo"), each(Stage.all), each(Status.all))
  var before = school(stage, status)
  expect may(user, before, db => correct(edit db, [1]))
    == (user == "tess" and stage is not :writing and status is :approved)

  correct(edit before, [1])
  expect not may(user, before, db => db.corrections.remove("q"))
}

test "a correction makes some of its question's choices right, and not all" {
  choices = each<List<Int>>([], [0], [1], [0, 1], [2], [-1])
  expect may("tess", school(:closed, :approved), db => correct(edit db, choices))
    == (choices is [0] | [1])
}

const open_challenge = Challenge { id: "1", reason: "B is right." }

const settled_challenge = Challenge {
  ..open_challenge,
  settlement: Settlement { ruling: :kept, reason: "No." },
}

test "only a student whom a closed round scored challenges its questions, in their own name" {
  (user, student) = (each("tess", "ann", "bo", "cy"), each("tess", "ann", "bo", "cy"))
  (stage, status) = (each(Stage.all), each(Status.all))
  var before = school(stage, status)
  before.enrollments.put(("bio", "cy"), admitted)  // Cy came after the closing, and Bo has left.
  before.enrollments.remove(("bio", "bo"))
  before.rounds.put("genes", round_at(stage))
  expect may(user, before, db => db.challenges.put(("cells", "q", student), open_challenge))
    == (user == "ann" and student == "ann" and stage is :closed and status is :approved)
  expect not may(user, before, db => db.challenges.put(("cells", "q", student), settled_challenge))
  expect not may(user, before, db => db.challenges.put(("genes", "q", student), open_challenge))
}

test "a student who was excused from a round can't challenge its questions" {
  var before = school(:closed, :approved)
  round_id = each("cells", "genes")
  before.excuses.put((round_id, "bo"), ())
  expect may("bo", before, db => db.challenges.put(("cells", "q", "bo"), open_challenge))
    == (round_id == "genes")
}

test "an open challenge is withdrawn by its student or settled by the teacher, and is then final" {
  user = each("tess", "ann", "bo")
  key: (Text, Text, Text) = ("cells", "q", "bo")
  var before = school(:closed, :approved)
  before.challenges.put(key, open_challenge)
  expect may(user, before, db => db.challenges.remove(key)) == (user == "bo")
  expect may(user, before, db => db.challenges.put(key, settled_challenge)) == (user == "tess")
  reworded = Challenge { ..each(open_challenge, settled_challenge), reason: "Sorry." }
  expect not may(user, before, db => db.challenges.put(key, reworded))

  before.challenges.put(key, settled_challenge)
  rewritten = Challenge {
    ..open_challenge,
    settlement: Settlement { ruling: :kept, reason: "Yes." },
  }

  expect not may(user, before, db => db.challenges.remove(key))
  expect not may(user, before, db => db.challenges.put(key, open_challenge))
  expect not may(user, before, db => db.challenges.put(key, rewritten))
}

test "only the teacher excuses a student of the class or takes that back, until the round closes" {
  (user, student) = (each("tess", "ann", "bo"), each("tess", "bo", "cy", "di"))
  stage = each(Stage.all)
  is_allowed = user == "tess" and stage is not :closed
  var before = school(stage)
  expect may(user, before, db => db.excuses.put(("cells", student), ()))
    == (is_allowed and student == "bo")
  expect not may(user, before, db => db.excuses.put(("no such round", student), ()))

  before.excuses.put(("cells", "bo"), ())
  expect may(user, before, db => db.excuses.remove(("cells", "bo"))) == is_allowed
}
