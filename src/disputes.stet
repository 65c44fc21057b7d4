// What the teacher does about a key that's in doubt.
part proofs/disputes

import calls { Seen }
import server/backend { User }
import server/private_rows { Private }
import ./access
import ./account
import ./privacy
import ./records
import ./rulings { are_settled, check_is_in_quiz, settle }
import ./state { Correction, Question, Reason, Settlement, State }

// What the teacher's decision rests on. `revision` counts the question's corrections, and `open`
// has the ids of its open challenges.
pub data Standing { question_id: Text, right_choices: List<Int>, revision: Int, open: List<Text> }

// `chosen` is the student's answer to the question.
pub data ReceivedChallenge {
  key id: Text,
  name: Text,
  email: Text,
  is_author: Bool,
  chosen: Int?,
  reason: Text,
  settlement: Settlement?,
}

// `challenges` has the settled ones too.
pub data Dispute { standing: Standing, challenges: List<ReceivedChallenge> }

// There's one for each question in the quiz, in its order.
export query list(user: User, db: State, round_id: Text) -> List<Dispute> {
  _ = access.round_as_teacher(db, user, round_id)
  access.quiz_questions(db, user, round_id)
    .map(((id, question)) => dispute_of(db, user, id, question))
}

fn dispute_of(db: State, user: User, id: Str, question: Question) -> Dispute {
  (standing, rows) = (standing_of(db, user, id), access.challenges(db, user, id))
  if rows.is_empty() { return Dispute { standing, challenges: [] } }

  answers = access.answers(db, user, id) else panic("the teacher can see the answers")
  received = rows.map((((_, _, student_id), challenge)) => ReceivedChallenge {
    id: challenge.id,
    name: account.name_of(db, student_id),
    email: account.email_of(db, student_id),
    is_author: student_id == question.author_id,
    chosen: answers.by_student.get(student_id),
    reason: challenge.reason,
    settlement: challenge.settlement,
  })

  Dispute { standing, challenges: received.sorted_by(it => account.sort_key(it.name, it.email)) }
}

fn standing_of(db: State, user: User, question_id: Str) -> Standing {
  Standing {
    question_id,
    right_choices: access.right_choices(db, user, question_id),
    revision: access.correction(db, user, question_id)?.revision else 0,
    open: access.challenges(db, user, question_id)
      .filter(((_, it)) => it.settlement is none)
      .map(((_, it)) => it.id),
  }
}

// `marked` has the positions of the right choices, in any order.
export mutation correct_key(
  user: User,
  edit db: State,
  seen: Seen<Standing>,
  marked: List<Int>,
  reason: Reason,
) {
  spec id = seen.value.question_id
  claim succeeds == (may_decide(old db, user, seen.value) and may_mark(old db, id, marked))
  claim if succeeds {
    records.are_right_choices(marked, db, id)
      and records.correction(db, id) is some(saved)
      and saved.reason == reason
      and saved.revision == seen.value.revision + 1
      and db.questions.row(id) is some(asked)
      and 0 < saved.right_choices.size < asked.choices.size
      and saved.right_choices.all(choice => 0 <= choice < asked.choices.size)
      and are_settled(old db, db, id, Settlement { ruling: :corrected, reason })
  }

  claim identical(db, State { ..old db, corrections: db.corrections, challenges: db.challenges })
  claim db.corrections.differs_only_at((old db).corrections, id)

  question = under_dispute(db, user, seen)
  Standing { question_id, right_choices: were_right, revision, .. } = seen.value
  right_choices = choices_among(marked, question.choices.size)
  if right_choices.all(it => were_right.has(it)) and were_right.all(it => right_choices.has(it)) {
    fail calls.invalid("Those are already the right choices.")
  }

  correction = Correction { right_choices, reason, revision: revision + 1 }
  db.corrections.put(question_id, Private(user.id, correction))
  settle(edit db, user, question_id, Settlement { ruling: :corrected, reason })
}

export mutation keep_key(user: User, edit db: State, seen: Seen<Standing>, reply: Reason) {
  claim succeeds == (may_decide(old db, user, seen.value) and seen.value.open.size > 0)
  claim if succeeds {
    are_settled(old db, db, seen.value.question_id, Settlement { ruling: :kept, reason: reply })
  }

  claim identical(db, State { ..old db, challenges: db.challenges })

  _ = under_dispute(db, user, seen)
  if seen.value.open.is_empty() { fail calls.invalid("That question has no open challenge.") }
  settle(edit db, user, seen.value.question_id, Settlement { ruling: :kept, reason: reply })
}

// Returns each marked choice once, in order.
fn choices_among(marked: [Int], choice_count: Size) -> List<Int> {
  claim succeeds == are_some_of(marked, choice_count)
  claim if succeeds {
    every choice: Int { result.has(choice) == marked.has(choice) }
  }

  claim if succeeds { 0 < result.size < choice_count }

  if marked.any(choice => not 0 <= choice < choice_count) {
    fail calls.invalid("Mark only the question's own choices.")
  }

  choices = List.filled_by(choice_count, choice => choice).filter(choice => marked.has(choice))
  if choices.is_empty() { fail calls.invalid("Mark at least one choice as right.") }
  if choices.size == choice_count {
    fail calls.invalid("Leave at least one choice wrong, or else void the question.")
  }

  choices
}

// This refuses a decision that was made before the latest change.
fn under_dispute(db: State, user: User, seen: Seen<Standing>) -> Question {
  claim succeeds == may_decide(db, user, seen.value)
  claim if succeeds {
    identical(db.questions.row(seen.value.question_id), some(result))
  }

  (question, round) = access.question_as_teacher(db, user, seen.value.question_id)
  if round.stage is :writing { fail calls.invalid("The quiz hasn't opened yet.") }
  check_is_in_quiz(question)
  seen.check_unchanged(
    standing_of(db, user, seen.value.question_id),
    message: "This question has changed since you began. Take another look, and then save again.",
  )
  question
}

// ## What the claims mean

// The user teaches the question, it counts in a quiz, and it's still as they saw it.
spec fn may_decide(db: State, user: User, seen: Standing) -> Bool {
  id = seen.question_id
  round = records.round_of(db, id) else return false
  is_as_seen = match records.correction(db, id) {
    some(latest) => seen.right_choices == latest.right_choices and seen.revision == latest.revision
    none =>
      records.key(db, id) is some(key) and seen.right_choices == [key.choice] and seen.revision == 0
  }

  records.teaches(db, user, round.class_id)
    and round.stage is not :writing
    and db.questions.row(id)?.status == :approved
    and is_as_seen
    and seen.open == records.challenges(db, id)
      .filter(((_, it)) => it.settlement is none)
      .map(((_, it)) => it.id)
}

spec fn may_mark(db: State, question_id: Str, marked: [Int]) -> Bool {
  question = db.questions.row(question_id) else return false
  are_some_of(marked, question.choices.size)
    and not records.are_right_choices(marked, db, question_id)
}

// At least one of the choices is marked, and not all.
spec fn are_some_of(marked: [Int], choice_count: Int) -> Bool {
  marked.size > 0
    and (every choice in marked { 0 <= choice < choice_count })
    and any choice in 0..choice_count { not marked.has(choice) }
}
