// A student's own challenges to the questions of a closed round.
import calls { Seen }
import codec
import server/backend { After, Tx, User }
import ./access
import ./records
import ./rulings { check_is_in_quiz }
import ./state { Challenge, ChallengeKey, Reason, State }

pub type Ruling = state.Ruling
pub type Settlement = state.Settlement

pub data OwnChallenge { key id: Text, question_id: Text, reason: Text, settlement: Settlement? }

export query mine(user: User, db: State, round_id: Text) -> List<OwnChallenge> {
  access.quiz_questions(db, user, round_id)
    .map(((id, _)) => own_challenge(db, user, round_id, id))
    .filter_map(it => it)
}

fn own_challenge(db: State, user: User, round_id: Str, question_id: Str) -> OwnChallenge? {
  Challenge { id, reason, settlement } = try access.own_challenge(db, user, round_id, question_id)
  OwnChallenge { id, question_id, reason, settlement }
}

// The id is random, since gaps in those from `tx.new_id()` would count other people's challenges.
export mutation make(_user: User, question_id: Text, reason: Reason) -> After<NewChallenge, ()> {
  After(NewChallenge { id: codec.hex(Random.bytes(16)), question_id, reason })
}

pub type NewChallenge { id: Text, question_id: Text, reason: Reason }

pub NewChallenge is backend.Change {
  fn save(self, user: User, edit db: State, edit _tx: Tx) { @add_to(edit db, user) }
}

pub fn NewChallenge.add_to(self, edit db: State, user: User) {
  spec key = key_of(old db, user, @question_id)
  claim succeeds
    == (may_challenge(old db, user, @question_id) and (old db).challenges.row(key) is none)
  claim if succeeds {
    db.challenges.row(key) == Challenge { id: @id, reason: @reason }
  }

  claim identical(db, State { ..old db, challenges: db.challenges })
  claim db.challenges.differs_only_at((old db).challenges, key)

  (question, _) = access.question_as_challenger(db, user, @question_id)
  check_is_in_quiz(question)
  if access.own_challenge(db, user, question.round_id, @question_id) is not none {
    fail calls.invalid("You've already challenged that question.")
  }

  db.challenges.insert((question.round_id, @question_id, user.id), Challenge {
    id: @id,
    reason: @reason,
  })
}

export mutation withdraw(user: User, edit db: State, seen: Seen<OwnChallenge>) {
  spec key = key_of(old db, user, seen.value.question_id)
  claim if succeeds { db.challenges.row(key) is none }
  claim identical(db, State { ..old db, challenges: db.challenges })
  claim db.challenges.differs_only_at((old db).challenges, key)

  question_id = seen.value.question_id
  (question, _) = access.question_as_challenger(db, user, question_id)
  own = own_challenge(db, user, question.round_id, question_id)
    else fail calls.not_found("You have no challenge to that question.")

  if own.settlement is not none {
    fail calls.invalid("Your teacher has settled that challenge.")
  }

  seen.check_unchanged(own)
  db.challenges.remove((question.round_id, question_id, user.id))
}

spec fn key_of(db: State, user: User, question_id: Text) -> ChallengeKey {
  (db.questions.row(question_id)?.round_id else "", question_id, user.id)
}

// It makes no difference who wrote the question.
spec fn may_challenge(db: State, user: User, question_id: Str) -> Bool {
  question = db.questions.row(question_id) else return false
  round = db.rounds.row(question.round_id) else return false
  records.is_student(db, user.id, round.class_id)
    and round.stage is :closed
    and round.closing_roster.has(user.id)
    and not records.is_excused(db, question.round_id, user.id)
    and question.status is :approved
}
