// What correcting a key, keeping it and voiding a question have in common.
import calls
import server/backend { User }
import ./access
import ./records
import ./state { Challenge, ChallengeKey, Question, Settlement, State }

// Only a question that's still in its quiz can be ruled on, or challenged. The caller checks that
// the quiz has opened.
pub fn check_is_in_quiz(question: Question) {
  if question.status is :voided { fail calls.invalid("That question has already been voided.") }
  if question.is_draft() { fail calls.invalid("That question isn't in the quiz.") }
}

// Settles all of a question's open challenges.
pub fn settle(edit db: State, user: User, question_id: Str, settlement: Settlement) {
  proved require records.round_of(db, question_id) is some(round)
    and records.teaches(db, user, round.class_id)
  claim identical(db, State { ..old db, challenges: db.challenges })
  claim are_settled(old db, db, question_id, settlement)

  for (key, challenge) in access.challenges(db, user, question_id) {
    if challenge.settlement is none {
      db.challenges.put(key, Challenge { ..challenge, settlement })
    }
  }
}

// Each open challenge to the question now has this settlement, and no other challenge has changed.
pub spec fn are_settled(
  before: State,
  after: State,
  question_id: Str,
  settlement: Settlement,
) -> Bool {
  every key: ChallengeKey {
    if before.challenges.row(key) is some(was)
        and was.settlement is none
        and key.1 == question_id
        and before.questions.row(question_id)?.round_id == key.0 {
      identical(after.challenges.row(key), some(Challenge { ..was, settlement }))
    } else {
      identical(after.challenges.row(key), before.challenges.row(key))
    }
  }
}
