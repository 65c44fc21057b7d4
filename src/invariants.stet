// How saved rows agree with one another. `State.invariants` runs these functions on the rows that a
// change edits, and on all of the rows when a new release starts.
import server/private_rows { Private }
import ./records
import ./state { Correction, Key, State }

pub fn stays_within_quota(before: State, after: State) -> Bool {
  after.questions.all_new_values(
    before.questions,
    question => (question.round_id, question.author_id),
    ((round_id, author_id)) => {
      after.rounds.get(round_id) is some(round)
        and after.count_written(round_id, author_id) <= round.plan.quota
    },
  )
}

pub fn rounds_fit_their_questions(before: State, after: State) -> Bool {
  after.rounds.all_changes(before.rounds, (id, was, now) => {
    earlier = was else return true
    quota: Int = now?.plan.quota else 0  // A round that's gone has no room for any.
    if quota >= earlier.plan.quota { return true }

    questions = after.questions.all_with_key(it => it.round, id).to_list()
    questions.all(((_, question)) => after.count_written(id, question.author_id) <= quota)
  })
}

// This can't look inside a key by itself, and is lent `choice_in` for that.
pub fn questions_have_keys(
  before: State,
  after: State,
  choice_in: fn(Private<Key>) -> Int?,
) -> Bool {
  after.keys.all_changes(before.keys, (id, _, _) => key_fits(after, id, choice_in))
    and after.questions.all_changes(before.questions, (id, was, now) => {
      was?.choices.size == now?.choices.size or key_fits(after, id, choice_in)
    })
}

fn key_fits(db: State, id: Str, choice_in: fn(Private<Key>) -> Int?) -> Bool {
  question = db.questions.get(id) else return not db.keys.has(id)
  stored = db.keys.get(id) else return false
  choice_in(stored) is some(choice) and 0 <= choice < question.choices.size
}

pub fn answers_are_choices(
  before: State,
  after: State,
  choice_in: fn(Private<Int>, Str) -> Int?,
) -> Bool {
  after.answers.all_changes(before.answers, ((question_id, student_id), _, now) => {
    stored = now else return true
    question = after.questions.get(question_id) else return false
    round = after.rounds.get(question.round_id) else return false
    round.stage is not :writing
      and question.author_id != student_id
      and choice_in(stored, student_id) is some(choice)
      and 0 <= choice < question.choices.size
  })
}

pub fn corrections_are_choices(
  before: State,
  after: State,
  choices_in: fn(Private<Correction>) -> List<Int>?,
) -> Bool {
  after.corrections.all_changes(before.corrections, (id, _, now) => {
    stored = now else return true
    question = after.questions.get(id) else return false
    round = after.rounds.get(question.round_id) else return false
    right = choices_in(stored) else return false
    round.stage is not :writing
      and 0 < right.size < question.choices.size
      and right.all(choice => 0 <= choice < question.choices.size)
  })
}

// ## What the checks add up to
// The checks only see the rows that a change edits. These are proved of all the rows, so an answer
// or a correction can't be stranded by a change to its question.

pub proof fn new_state_fits() {
  claim every_key_fits(State {}) and every_answer_fits(State {}) and every_correction_fits(State {})
}

pub spec fn every_key_fits(db: State) -> Bool {
  every id: Text {
    if db.questions.row(id) is some(question) {
      records.key(db, id) is some(key) and 0 <= key.choice < question.choices.size
    }
  }
}

pub spec fn every_answer_fits(db: State) -> Bool {
  every id: (Text, Text) {
    if db.answers.row(id) is not none { answer_fits(db, id.0, id.1) }
  }
}

spec fn answer_fits(db: State, question_id: Str, student_id: Str) -> Bool {
  question = db.questions.row(question_id) else return false
  round = db.rounds.row(question.round_id) else return false
  choice = records.answer(db, question_id, student_id) else return false
  round.stage is not :writing
    and question.author_id != student_id
    and 0 <= choice < question.choices.size
}

pub spec fn every_correction_fits(db: State) -> Bool {
  every id: Text {
    if db.corrections.row(id) is not none { correction_fits(db, id) }
  }
}

spec fn correction_fits(db: State, question_id: Str) -> Bool {
  question = db.questions.row(question_id) else return false
  round = db.rounds.row(question.round_id) else return false
  latest = records.correction(db, question_id) else return false
  round.stage is not :writing
    and 0 < latest.right_choices.size < question.choices.size
    and every choice in latest.right_choices { 0 <= choice < question.choices.size }
}
