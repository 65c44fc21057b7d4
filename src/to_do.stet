// What a round is waiting for each person to do.
import server/backend { User }
import ./access
import ./account
import ./quiz
import ./state { Round, State }

// Each case has a number of questions, or for `settle`, of challenges.
pub type ToDo = review(Int) | settle(Int) | mend(Int) | write(Int) | answer(Int)

pub fn for_teacher(round: Round, waiting: Int, open_challenges: Int) -> ToDo? {
  if open_challenges > 0 { return :settle(open_challenges) }
  if round.stage is :writing and waiting > 0 { :review(waiting) } else { none }
}

pub fn for_student(db: State, user: User, round_id: Str, round: Round) -> ToDo? {
  if access.is_excused(db, user, round_id) { return none }
  match round.stage {
    :writing => left_to_write(db, user, round_id, round.plan.quota)
    :answering => left_to_answer(db, user, round_id)
    :closed => none
  }
}

fn left_to_write(db: State, user: User, round_id: Str, quota: Int) -> ToDo? {
  own = access.own_questions(db, user, round_id)
  sent_back = own.count(((_, question)) => question.status is :sent_back)
  if sent_back > 0 { return :mend(sent_back) }
  if own.size < quota { :write(quota - own.size) } else { none }
}

fn left_to_answer(db: State, user: User, round_id: Str) -> ToDo? {
  left = quiz.sheet(user, db, round_id).count(question => question.chosen is none)
  if left > 0 { :answer(left) } else { none }
}

pub data Writer { key id: Text, name: Text, email: Text, is_excused: Bool, handed_in: Int }

// Shows the teacher who still has questions to write. One that was sent back isn't counted.
export query writers(user: User, db: State, round_id: Text) -> List<Writer> {
  round = access.round_as_teacher(db, user, round_id)
  questions = access.questions_as_teacher(db, user, round_id)
  var students = db.student_ids(round.class_id).map(id => Writer {
    id,
    name: account.name_of(db, id),
    email: account.email_of(db, id),
    is_excused: db.is_excused(round_id, id),
    handed_in: questions.count(((_, it)) => it.author_id == id and it.status is not :sent_back),
  })

  students.sort_by(it => account.sort_key(it.name, it.email))
  students
}
