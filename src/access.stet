// Who may see and do what. Queries and mutations get their rows from these functions, and don't
// test the user themselves.
import calls
import server/backend { User }
import server/private_rows { Private }
import ./records
import ./roles { Role }
import ./state { Challenge, ChallengeKey, Class, Correction, Key, Question, Round, State }

// ## Classes

// The classes that the user teaches, is in, or has asked to join.
pub fn classes_of(db: State, user: User) -> List<(Text, Class)> {
  created = db.classes.all_with_key(it => it.teacher, user.id).keys()
  joined = db.enrollments.all_with_key(it => it.student, user.id).keys().map(((id, _)) => id)
  db.classes.get_all(created.filter(id => teaches(db, user, id)) + joined)
}

pub fn check_may_create_class(user: User) {
  if user.role < Role.teacher.rank() { fail calls.forbidden("Only a teacher can create a class.") }
}

// Someone who is no longer a teacher has lost their classes.
pub fn teaches(db: State, user: User, class_id: Str) -> Bool {
  user.role >= Role.teacher.rank() and db.is_teacher_of(class_id, user.id)
}

pub fn is_in_class(db: State, user: User, class_id: Str) -> Bool {
  teaches(db, user, class_id) or db.is_student_of(class_id, user.id)
}

// A stranger can't tell whether the class exists.
pub fn class(db: State, user: User, id: Str) -> Class {
  if db.classes.get(id) is some(found) and is_in_class(db, user, id) { return found }
  fail calls.not_found("That isn't one of your classes.")
}

pub fn class_as_teacher(db: State, user: User, id: Str) -> Class {
  found = class(db, user, id)
  check_teaches(db, user, id)
  found
}

fn check_teaches(db: State, user: User, class_id: Str) {
  if not teaches(db, user, class_id) { fail calls.forbidden("Only the teacher can do that.") }
}

fn check_is_student(db: State, user: User, class_id: Str) {
  if not db.is_student_of(class_id, user.id) {
    fail calls.forbidden("Only the class's students write and answer questions.")
  }
}

// ## Rounds

// Gives the oldest first.
pub fn rounds_of(db: State, user: User, class_id: Str) -> List<(Text, Round)> {
  claim if succeeds { identical(result, records.rounds(db, class_id)) }

  _ = class(db, user, class_id)
  all = db.rounds.all_with_key(it => it.class, class_id).to_list()
  proof same_members_sorted(all, records.rounds(db, class_id), (a, b) => a.0 < b.0)
  all
}

pub fn round(db: State, user: User, id: Str) -> Round {
  if db.rounds.get(id) is some(found) and is_in_class(db, user, found.class_id) { return found }
  fail calls.not_found("That round isn't in any of your classes.")
}

pub fn round_as_teacher(db: State, user: User, id: Str) -> Round {
  found = round(db, user, id)
  check_teaches(db, user, found.class_id)
  found
}

pub fn round_as_student(db: State, user: User, id: Str) -> Round {
  found = round(db, user, id)
  check_is_student(db, user, found.class_id)
  found
}

// Whether the user is excused from a round.
pub fn is_excused(db: State, user: User, round_id: Str) -> Bool { db.is_excused(round_id, user.id) }

pub fn is_scored_or_excused(db: State, user: User, round_id: Str, its_round: Round) -> Bool {
  is_excused(db, user, round_id) or db.students_in(its_round).has(user.id)
}

// ## Questions

pub fn questions_as_teacher(db: State, user: User, round_id: Str) -> List<(Text, Question)> {
  _ = round_as_teacher(db, user, round_id)
  oldest_first(db.questions.all_with_key(it => it.round, round_id).to_list())
}

pub fn own_questions(db: State, user: User, round_id: Str) -> List<(Text, Question)> {
  _ = round(db, user, round_id)
  oldest_first(db.questions.all_with_key(it => it.author, (round_id, user.id)).to_list())
}

fn oldest_first(questions: [(Text, Question)]) -> List<(Text, Question)> {
  questions.sorted_by(((_, found)) => found.handed_in_at)
}

// The questions that the quiz opened with, in the order of their ids, including any that were
// voided since. Until it opens, students see none of each other's.
pub fn quiz_questions(db: State, user: User, round_id: Str) -> List<(Text, Question)> {
  claim if succeeds { identical(result, records.quiz(db, round_id)) }

  if round(db, user, round_id).stage is :writing { return [] }
  all = db.questions.all_with_key(it => it.round, round_id).to_list()
  proof same_members_sorted(all, records.questions(db, round_id), (a, b) => a.0 < b.0)
  all.filter(((_, found)) => not found.is_draft())
}

// If students knew who wrote a question, they could answer it so as to help or hurt them.
pub fn author_name(db: State, user: User, its_round: Round, written: Question) -> Text? {
  if teaches(db, user, its_round.class_id) { db.names.get(written.author_id) } else { none }
}

fn question(db: State, user: User, id: Str) -> (Question, Round) {
  if db.questions.get(id) is some(found)
      and db.rounds.get(found.round_id) is some(its_round)
      and is_in_class(db, user, its_round.class_id) {
    return (found, its_round)
  }

  fail calls.not_found("That question was withdrawn, or isn't in any of your classes.")
}

pub fn question_as_author(db: State, user: User, id: Str) -> (Question, Round) {
  (found, its_round) = question(db, user, id)
  if found.author_id != user.id or not db.is_student_of(its_round.class_id, user.id) {
    fail calls.forbidden("That isn't your question.")
  }

  (found, its_round)
}

pub fn question_as_teacher(db: State, user: User, id: Str) -> (Question, Round) {
  (found, its_round) = question(db, user, id)
  check_teaches(db, user, its_round.class_id)
  (found, its_round)
}

pub fn question_as_respondent(db: State, user: User, id: Str) -> (Question, Round) {
  (found, its_round) = question(db, user, id)
  check_is_student(db, user, its_round.class_id)
  if found.author_id == user.id { fail calls.forbidden("You can't answer your own question.") }
  (found, its_round)
}

// A student may challenge any question, so no refusal says who wrote it.
pub fn question_as_challenger(db: State, user: User, id: Str) -> (Question, Round) {
  (found, its_round) = question(db, user, id)
  if not db.is_student_of(its_round.class_id, user.id) {
    fail calls.forbidden("Only the class's students challenge questions.")
  }

  if its_round.stage is not :closed {
    fail calls.invalid("A question can't be challenged until the round has closed.")
  }

  if not its_round.closing_roster.has(user.id) or is_excused(db, user, found.round_id) {
    fail calls.forbidden("You have no scores in this round, so you can't challenge its questions.")
  }

  (found, its_round)
}

// ## Challenges

pub fn own_challenge(db: State, user: User, round_id: Str, question_id: Str) -> Challenge? {
  db.challenges.get((round_id, question_id, user.id))
}

// Everyone's challenges to a question. Only the teacher gets any.
pub fn challenges(db: State, user: User, question_id: Str) -> List<(ChallengeKey, Challenge)> {
  claim if is_taught_by(db, user, question_id) {
    identical(result, records.challenges(db, question_id))
  } else {
    result.is_empty()
  }

  (found, _) = question_as_teacher(db, user, question_id) catch _ { return [] }
  all = db.challenges.all().under((found.round_id, question_id)).to_list()
  prove every (key, _) in all {
    db.questions.row(question_id)?.round_id == key.0 and key.1 == question_id
  }

  prove every row in all {
    any other in db.challenges.entries() { identical(other, row) }
  }

  proof same_members_sorted(all, records.challenges(db, question_id), (a, b) => a.0 < b.0)
  all
}

// Only the teacher is told of any.
pub fn count_open_challenges(db: State, user: User, round_id: Str, its_round: Round) -> Int {
  claim result
    == if records.teaches(db, user, its_round.class_id) {
      records.open_challenges(db, round_id).size
    } else {
      0
    }

  if not teaches(db, user, its_round.class_id) { return 0 }
  keys = db.challenges.all_with_key(it => it.open_in_round, round_id).keys()
  proof same_members_sorted(keys, records.open_challenges(db, round_id), (a, b) => a < b)
  keys.size
}

// ## Secrets

// This is the only way to see a key.
pub fn key(db: State, user: User, question_id: Str) -> Key? {
  spec may_see = is_author_in_class(db, user, question_id) or is_revealed_to(db, user, question_id)
  claim result == if may_see { records.key(db, question_id) } else { none }

  (found, its_round) = question(db, user, question_id) catch _ { return none }
  if found.author_id != user.id and not may_see_results(db, user, its_round) { return none }
  stored = try db.keys.get(question_id)
  stored.read(private_rows.read_as(stored.owner))
}

// This is the only way to see a correction. Unlike a key, it's kept from the question's author too.
pub fn correction(db: State, user: User, question_id: Str) -> Correction? {
  claim result
    == if is_revealed_to(db, user, question_id) {
      records.correction(db, question_id)
    } else {
      none
    }

  (_, its_round) = question(db, user, question_id) catch _ { return none }
  if not may_see_results(db, user, its_round) { return none }
  stored = try db.corrections.get(question_id)
  stored.read(private_rows.read_as(stored.owner))
}

// The choices that count as right, for those who can see the results.
pub fn right_choices(db: State, user: User, question_id: Str) -> List<Int> {
  claim if is_revealed_to(db, user, question_id) {
    records.are_right_choices(result, db, question_id)
  }

  if correction(db, user, question_id) is some(latest) { return latest.right_choices }
  written = key(db, user, question_id) else panic("whoever sees the results can see the keys")
  [written.choice]
}

pub fn own_answer(db: State, user: User, question_id: Str) -> Int? {
  claim result == records.answer(db, question_id, user.id)

  read_own(user, try db.answers.get((question_id, user.id)))
}

pub fn read_own(user: User, stored: Private<Int>) -> Int? {
  claim if result is not none { stored.owner == user.id }

  stored.read(private_rows.read_as(user.id))
}

// `all` is sorted, so that its order doesn't say who gave which.
pub data Answers { all: List<Int> = [], by_student: Map<Text, Int> = Map() }

// The answers that count for a question. This is the only way to see someone else's, and a student
// gets no name with them but their own.
pub fn answers(db: State, user: User, question_id: Str) -> Answers? {
  claim (result is not none) == is_revealed_to(db, user, question_id)

  // Only the teacher gets a name that isn't their own, and the order of `all` gives none away.
  claim if result is some(given) and not is_taught_by(db, user, question_id) {
    every id, _ in given.by_student { id == user.id }
  }

  claim if result is some(given) {
    every i in 1..given.all.size { given.all[i - 1] <= given.all[i] }
  }

  // They're the saved answers of the students whom the round scores.
  claim if result is some(given) and db.questions.row(question_id) is some(asked) {
    are_all_answers(given.all, db, question_id, records.roster(db, asked.round_id))
  }

  claim if result is some(given) and db.questions.row(question_id) is some(asked) {
    every id: Text {
      given.by_student.get(id)
        == if records.may_see_scores(db, user, asked.round_id, id) {
          records.answer(db, question_id, id)
        } else {
          none
        }
    }
  }

  (its_question, its_round) = question(db, user, question_id) catch _ { return none }
  if not may_see_results(db, user, its_round) { return none }
  is_teacher = teaches(db, user, its_round.class_id)
  var found = Answers {}
  roster = db.students_to_score(its_question.round_id, its_round)
  for at, id in roster {
    invariant are_all_answers(found.all, db, question_id, roster[..at])
    invariant every other: Text {
      found.by_student.get(other)
        == if roster[..at].has(other) and (is_teacher or other == user.id) {
          records.answer(db, question_id, other)
        } else {
          none
        }
    }

    stored = db.answers.get((question_id, id)) else continue
    choice = stored.read(private_rows.read_as(id)) else panic("a student owns their answer")
    found.all.push(choice)
    if is_teacher or id == user.id { found.by_student[id] = choice }
  }

  found.all.sort()
  found
}

pub fn students_with_visible_rows(db: State, user: User, round_id: Str) -> List<Text> {
  claim if succeeds {
    identical(result, records.visible_students(db, user, round_id))
  }

  claim if succeeds {
    every id in result {
      records.is_excused(db, round_id, id) or records.may_see_scores(db, user, round_id, id)
    }
  }

  its_round = round(db, user, round_id)
  is_teacher = teaches(db, user, its_round.class_id)
  db.students_in(its_round).filter(id => is_teacher or id == user.id)
}

pub fn may_see_results(db: State, user: User, its_round: Round) -> Bool {
  its_round.stage is :closed or teaches(db, user, its_round.class_id)
}

// The claims read the rows for themselves, so that a slip in a helper above can't change them too.
spec fn is_revealed_to(db: State, user: User, question_id: Str) -> Bool {
  its_round = records.round_of(db, question_id) else return false
  is_student = records.is_student(db, user.id, its_round.class_id)
  is_taught_by(db, user, question_id) or (is_student and its_round.stage is :closed)
}

spec fn is_taught_by(db: State, user: User, question_id: Str) -> Bool {
  records.round_of(db, question_id) is some(its_round)
    and records.teaches(db, user, its_round.class_id)
}

spec fn is_author_in_class(db: State, user: User, question_id: Str) -> Bool {
  its_round = records.round_of(db, question_id) else return false
  db.questions.row(question_id)?.author_id == user.id
    and records.is_student(db, user.id, its_round.class_id)
}

pub spec fn are_all_answers(all: [Int], db: State, question_id: Str, student_ids: [Text]) -> Bool {
  all.size == records.respondents(db, question_id, student_ids)
    and all.count(it => records.is_right(db, question_id, it))
      == records.right_answers(db, question_id, student_ids)
    and every choice: Int {
      all.count(it => it == choice) == records.picks(db, question_id, student_ids, choice)
    }
}
