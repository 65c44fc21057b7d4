// Most of rules 2 and 14 of NOTES.md: no reply or refusal depends on a key, a correction, an
// answer, a challenge or an excuse that's hidden from its caller. Each function makes the same call
// in two States that differ only in those. Nothing calls them, and `stet prove` proves them. Add
// one for each new query.
part proofs/privacy

import calls { Edit, Seen }
import server/backend { User }
import ./access
import ./challenges { NewChallenge, OwnChallenge }
import ./classes
import ./disputes { Standing }
import ./excuses
import ./invariants
import ./quiz
import ./records
import ./results
import ./review
import ./roster
import ./rounds
import ./state { ChallengeKey, Reason, State }
import ./to_do
import ./writing { NewQuestion, Submission, Wording }

// Any other key, correction, answer, challenge or excuse may be different in the two, or be missing
// from one. After closing, the class sees counts of the answers, and those depend on the excuses.
pub spec fn look_alike(a: State, b: State, user: User) -> Bool {
  identical(b, State {
    ..a,
    keys: b.keys,
    corrections: b.corrections,
    answers: b.answers,
    challenges: b.challenges,
    excuses: b.excuses,
  })
    and (every id: (Text, Text) {
      if is_round_open_to(a, user, id.0) or id.1 == user.id {
        identical(a.excuses.row(id), b.excuses.row(id))
      }
    })
    and (every id: Text {
      if is_open_to(a, user, id) { identical(a.corrections.row(id), b.corrections.row(id)) }
    })
    and (every id: ChallengeKey {
      if teaches_round(a, user, id.0) or id.2 == user.id {
        identical(a.challenges.row(id), b.challenges.row(id))
      }
    })
    and (every id: Text {
      if is_open_to(a, user, id) or a.questions.row(id)?.author_id == user.id {
        identical(a.keys.row(id), b.keys.row(id))
      }
    })
    and every id: (Text, Text) {
      if is_open_to(a, user, id.0) or id.1 == user.id {
        identical(a.answers.row(id), b.answers.row(id))
      }
    }
}

spec fn is_open_to(db: State, user: User, question_id: Str) -> Bool {
  db.questions.row(question_id) is some(question) and is_round_open_to(db, user, question.round_id)
}

spec fn is_round_open_to(db: State, user: User, round_id: Str) -> Bool {
  round = db.rounds.row(round_id) else return false
  records.teaches(db, user, round.class_id)
    or (records.is_student(db, user.id, round.class_id) and round.stage is :closed)
}

spec fn teaches_round(db: State, user: User, round_id: Str) -> Bool {
  db.rounds.row(round_id) is some(round) and records.teaches(db, user, round.class_id)
}

type Reply<T, E> = sent(T) | refused(E)

fn reply_to<T, E>(call: fn() -> T fails E) -> Reply<T, E> {
  :sent(call() catch refusal { return :refused(refusal) })
}

// ## Queries

inline fn read_alike<T, E>(a: State, b: State, query: fn(State) -> T fails E) -> ProofOnly<Bool> {
  (first, second) = (reply_to(() => query(a)), reply_to(() => query(b)))
  proof_only(identical(first, second))
}

pub fn challenges_mine(a: State, b: State, user: User, id: Text) -> ProofOnly<Bool> fails nothing {
  proved require look_alike(a, b, user)
  claim result

  read_alike(a, b, db => challenges.mine(user, db, id))
}

pub fn classes_mine(a: State, b: State, user: User) -> ProofOnly<Bool> fails nothing {
  proved require look_alike(a, b, user)
  claim result

  read_alike(a, b, db => classes.mine(user, db))
}

pub fn classes_one(a: State, b: State, user: User, id: Text) -> ProofOnly<Bool> fails nothing {
  proved require look_alike(a, b, user)
  claim result

  read_alike(a, b, db => classes.one(user, db, id))
}

pub fn disputes_list(a: State, b: State, user: User, id: Text) -> ProofOnly<Bool> fails nothing {
  proved require look_alike(a, b, user)
  claim result

  proof disputes.lists_alike(a, b, user, id)
  read_alike(a, b, db => disputes.list(user, db, id))
}

pub fn quiz_sheet(a: State, b: State, user: User, id: Text) -> ProofOnly<Bool> fails nothing {
  proved require look_alike(a, b, user)
  claim result

  proof quiz.sheets_alike(a, b, user, id)
  read_alike(a, b, db => quiz.sheet(user, db, id))
}

pub fn results_of_round(a: State, b: State, user: User, id: Text) -> ProofOnly<Bool> fails nothing {
  proved require look_alike(a, b, user)
  claim result

  proof results.results_alike(a, b, user, id)
  read_alike(a, b, db => results.of_round(user, db, id))
}

pub fn results_gradebook(a: State, b: State, user: User, id: Text) -> ProofOnly<Bool>
    fails nothing {
  proved require look_alike(a, b, user)
  claim result

  proof results.gradebooks_alike(a, b, user, id)
  read_alike(a, b, db => results.gradebook(user, db, id))
}

pub fn results_gradebook_revision(a: State, b: State, user: User, id: Text) -> ProofOnly<Bool>
    fails nothing {
  proved require look_alike(a, b, user)
  claim result

  proof results.revisions_alike(a, b, user, id)
  read_alike(a, b, db => results.gradebook_revision(user, db, id))
}

pub fn review_list(a: State, b: State, user: User, id: Text) -> ProofOnly<Bool> fails nothing {
  proved require look_alike(a, b, user)
  claim result

  read_alike(a, b, db => review.list(user, db, id))
}

pub fn roster_list(a: State, b: State, user: User, id: Text) -> ProofOnly<Bool> fails nothing {
  proved require look_alike(a, b, user)
  claim result

  read_alike(a, b, db => roster.list(user, db, id))
}

pub fn rounds_list(a: State, b: State, user: User, id: Text) -> ProofOnly<Bool> fails nothing {
  proved require look_alike(a, b, user)
  claim result

  proof rounds.lists_alike(a, b, user, id)
  read_alike(a, b, db => rounds.list(user, db, id))
}

pub fn rounds_one(a: State, b: State, user: User, id: Text) -> ProofOnly<Bool> fails nothing {
  proved require look_alike(a, b, user)
  claim result

  proof rounds.ones_alike(a, b, user, id)
  read_alike(a, b, db => rounds.one(user, db, id))
}

pub fn rounds_under_way(a: State, b: State, user: User) -> ProofOnly<Bool> fails nothing {
  proved require look_alike(a, b, user)
  claim result

  proof rounds.under_way_alike(a, b, user)
  read_alike(a, b, db => rounds.under_way(user, db))
}

pub fn to_do_writers(a: State, b: State, user: User, id: Text) -> ProofOnly<Bool> fails nothing {
  proved require look_alike(a, b, user)
  claim result

  read_alike(a, b, db => to_do.writers(user, db, id))
}

pub fn writing_mine(a: State, b: State, user: User, id: Text) -> ProofOnly<Bool> fails nothing {
  proved require look_alike(a, b, user)
  claim result

  read_alike(a, b, db => writing.mine(user, db, id))
}

// ## Mutations of a question, an answer, a challenge or an excuse
// A caller could otherwise test a guess at a key by how it's refused. The two States also have to
// look alike afterward, so that no secret is copied to where a query would show it.

inline fn write_alike<T, E>(
  edit a: State,
  edit b: State,
  user: User,
  mutation: fn(edit State) -> T fails E,
) -> ProofOnly<Bool> {
  first = reply_to(() => mutation(edit a))
  second = reply_to(() => mutation(edit b))
  proof_only(identical(first, second) and look_alike(a, b, user))
}

pub fn challenges_make(
  edit a: State,
  edit b: State,
  user: User,
  challenge: NewChallenge,
) -> ProofOnly<Bool> fails nothing {
  proved require look_alike(a, b, user)
  claim result

  write_alike(edit a, edit b, user, db => challenge.add_to(edit db, user))
}

pub fn challenges_withdraw(
  edit a: State,
  edit b: State,
  user: User,
  seen: Seen<OwnChallenge>,
) -> ProofOnly<Bool> fails nothing {
  proved require look_alike(a, b, user)
  claim result

  write_alike(edit a, edit b, user, db => challenges.withdraw(user, edit db, seen))
}

pub fn disputes_correct_key(
  edit a: State,
  edit b: State,
  user: User,
  seen: Seen<Standing>,
  marked: List<Int>,
  reason: Reason,
) -> ProofOnly<Bool> fails nothing {
  proved require look_alike(a, b, user)
  claim result

  proof disputes.standings_alike(a, b, user, seen.value.question_id)
  write_alike(edit a, edit b, user, db => disputes.correct_key(user, edit db, seen, marked, reason))
}

pub fn disputes_keep_key(
  edit a: State,
  edit b: State,
  user: User,
  seen: Seen<Standing>,
  reply: Reason,
) -> ProofOnly<Bool> fails nothing {
  proved require look_alike(a, b, user)
  claim result

  proof disputes.standings_alike(a, b, user, seen.value.question_id)
  write_alike(edit a, edit b, user, db => disputes.keep_key(user, edit db, seen, reply))
}

pub fn excuses_set_excused(
  edit a: State,
  edit b: State,
  user: User,
  round_id: Text,
  student_id: Text,
  is_excused: Bool,
) -> ProofOnly<Bool> fails nothing {
  proved require look_alike(a, b, user)
  claim result

  write_alike(
    edit a,
    edit b,
    user,
    db => excuses.set_excused(user, edit db, round_id, student_id, is_excused),
  )
}

pub fn quiz_answer(
  edit a: State,
  edit b: State,
  user: User,
  id: Text,
  choice: Int,
) -> ProofOnly<Bool> fails nothing {
  proved require look_alike(a, b, user)
  claim result

  write_alike(edit a, edit b, user, db => quiz.answer(user, edit db, id, choice))
}

pub fn review_approve(
  edit a: State,
  edit b: State,
  user: User,
  seen: Seen<Submission>,
) -> ProofOnly<Bool> fails nothing {
  proved require look_alike(a, b, user)
  claim result

  write_alike(edit a, edit b, user, db => review.approve(user, edit db, seen))
}

pub fn review_send_back(
  edit a: State,
  edit b: State,
  user: User,
  seen: Seen<Submission>,
  reason: Reason,
) -> ProofOnly<Bool> fails nothing {
  proved require look_alike(a, b, user)
  claim result

  write_alike(edit a, edit b, user, db => review.send_back(user, edit db, seen, reason))
}

pub fn review_void_question(
  edit a: State,
  edit b: State,
  user: User,
  id: Text,
  reason: Reason,
) -> ProofOnly<Bool> fails nothing {
  proved require look_alike(a, b, user)
  claim result

  write_alike(edit a, edit b, user, db => review.void_question(user, edit db, id, reason))
}

// The invariants hold of any saved State, and show that the new question has no answers or
// correction yet.
pub fn writing_hand_in(
  edit a: State,
  edit b: State,
  user: User,
  question: NewQuestion,
  now: Moment,
) -> ProofOnly<Bool> fails nothing {
  proved require look_alike(a, b, user)
  proved require invariants.every_answer_fits(a) and invariants.every_answer_fits(b)
  proved require invariants.every_correction_fits(a) and invariants.every_correction_fits(b)
  claim result

  write_alike(edit a, edit b, user, db => question.add_to(edit db, user, now))
}

pub fn writing_revise(
  edit a: State,
  edit b: State,
  user: User,
  id: Text,
  change: Edit<Wording>,
) -> ProofOnly<Bool> fails nothing {
  proved require look_alike(a, b, user)
  claim result

  write_alike(edit a, edit b, user, db => writing.revise(user, edit db, id, change))
}

pub fn writing_withdraw(
  edit a: State,
  edit b: State,
  user: User,
  seen: Seen<Submission>,
) -> ProofOnly<Bool> fails nothing {
  proved require look_alike(a, b, user)
  claim result

  write_alike(edit a, edit b, user, db => writing.withdraw(user, edit db, seen))
}
