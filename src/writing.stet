// A student's own questions.
import calls { Edit, Seen }
import codec
import server/backend { After, Tx, User }
import server/private_rows { Private }
import ./access
import ./records
import ./rounds { check_stage }
import ./state { Question, State }
import ./wording

pub type Status = state.Status
pub type Wording = wording.Wording

// A question with its key. Its author and the teacher are sent one at any stage, and once the round
// has closed, the results send one to the whole class.
pub data Submission { key id: Text, wording: Wording, status: Status, teacher_note: Text }

export query mine(user: User, db: State, round_id: Text) -> List<Submission> {
  access.own_questions(db, user, round_id)
    .map(((id, question)) => submission(db, user, id, question))
}

pub fn submission(db: State, user: User, id: Str, question: Question) -> Submission {
  key = access.key(db, user, id) else panic("whoever is sent a submission can see its key")
  Submission {
    id,
    wording: Wording(question, key),
    status: question.status,
    teacher_note: question.teacher_note,
  }
}

// Returns the new question's id. Classmates are sent that, and the quiz is in its order, so it's
// random. One from `tx.new_id()` would show when the question was handed in.
export mutation hand_in(_user: User, round_id: Text, typed: Wording) -> After<NewQuestion, Text> {
  After(NewQuestion { id: codec.hex(Random.bytes(16)), round_id, typed })
}

pub type NewQuestion { id: Text, round_id: Text, typed: Wording }

pub NewQuestion is backend.Change {
  fn save(self, user: User, edit db: State, edit tx: Tx) -> Text { @add_to(edit db, user, tx.now) }
}

pub fn NewQuestion.add_to(self, edit db: State, user: User, now: Moment) -> Text {
  claim if succeeds { is_saved_as_typed(db, result, @typed) }

  round = access.round_as_student(db, user, @round_id)
  check_stage(round, :writing)
  if db.count_written(@round_id, user.id) >= round.plan.quota {
    fail calls.invalid("You've already handed in all the questions that this round asks for.")
  }

  (choices, key) = @typed.choices_and_key()
  question = Question {
    round_id: @round_id,
    author_id: user.id,
    prompt: @typed.prompt,
    choices,
    handed_in_at: now,
  }

  db.questions.insert(@id, question)
  db.keys.put(@id, Private(user.id, key))
  @id
}

// This also hands in again a question that was sent back. The teacher's note stays, so that they
// can see what they asked for.
export mutation revise(
  user: User,
  edit db: State,
  question_id: Text,
  change: Edit<Wording>,
) -> Wording {
  claim if succeeds { is_saved_as(db, question_id, result) }
  claim if succeeds {
    every shown: Wording {
      if change.over(shown) returns wanted { is_saved_as_typed(db, question_id, wanted) }
    }
  }

  question = open_to_changes(db, user, question_id)
  typed = change.over(submission(db, user, question_id, question).wording)
  (choices, key) = typed.choices_and_key()
  revised = Question { ..question, prompt: typed.prompt, choices, status: :waiting }
  db.questions.put(question_id, revised)
  db.keys.put(question_id, Private(user.id, key))
  Wording(revised, key)
}

export mutation withdraw(user: User, edit db: State, seen: Seen<Submission>) {
  id = seen.value.id
  seen.check_unchanged(submission(db, user, id, open_to_changes(db, user, id)))
  db.questions.remove(id)
  db.keys.remove(id)
}

fn open_to_changes(db: State, user: User, id: Str) -> Question {
  (question, round) = access.question_as_author(db, user, id)
  check_stage(round, :writing)
  if not question.is_draft() {
    fail calls.invalid(
      "That question has been approved. To change it, ask your teacher to send it back."
    )
  }

  question
}

pub spec fn is_saved_as(db: State, question_id: Str, shown: Wording) -> Bool {
  question = db.questions.row(question_id) else return false
  key = records.key(db, question_id) else return false
  question.prompt == shown.prompt
    and question.choices == shown.choices
    and shown.right_choice == key.choice
    and key.explanation == shown.explanation
}

// Only blank choices are dropped, and the key still points at the one that its author marked.
spec fn is_saved_as_typed(db: State, question_id: Str, typed: Wording) -> Bool {
  question = db.questions.row(question_id) else return false
  key = records.key(db, question_id) else return false
  marked = typed.right_choice else return false
  question.prompt == typed.prompt
    and question.choices == wording.filled_in(typed.choices)
    and key.explanation == typed.explanation
    and question.choices.get(key.choice) is some(text)
    and typed.choices.get(marked) == text
}
