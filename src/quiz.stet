// Answering the questions that others wrote. Nothing here reads a key, so no reply or refusal can
// give one away.
part proofs/quiz

import calls
import server/backend { User }
import server/private_rows { Private }
import ./access
import ./privacy
import ./records
import ./rounds { check_stage }
import ./state { Question, State }

// A question has the same `number` for everyone, so that the class can talk about it.
pub data QuizQuestion { key id: Text, number: Int, prompt: Text, choices: List<Text>, chosen: Int? }

export query sheet(user: User, db: State, round_id: Text) -> List<QuizQuestion> {
  claim if db.rounds.row(round_id) is some(round)
      and records.is_student(db, user.id, round.class_id) {
    succeeds
  }

  // A student is given just the questions that their answering score is out of.
  claim if succeeds {
    result.map(it => it.id) == for_student(records.quiz(db, round_id), user.id)
  }

  claim if succeeds {
    every it in result { it.chosen == records.answer(db, it.id, user.id) }
  }

  // An answer is a position, so it's only marked fairly if the choices are in their saved order.
  claim if succeeds {
    every it in result {
      db.questions.row(it.id) is some(saved)
        and it.prompt == saved.prompt
        and it.choices == saved.choices
    }
  }

  var asked = List<QuizQuestion>()
  for at, (id, question) in access.quiz_questions(db, user, round_id) {
    if question.status is :voided or question.author_id == user.id { continue }
    asked.push(QuizQuestion {
      id,
      number: at + 1,
      prompt: question.prompt,
      choices: question.choices,
      chosen: access.own_answer(db, user, id),
    })
  }

  asked
}

export mutation answer(user: User, edit db: State, question_id: Text, choice: Int) {
  claim succeeds == may_answer(old db, user.id, question_id, choice)
  claim if succeeds { records.answer(db, question_id, user.id) == choice }
  claim every id: (Text, Text) {
    (succeeds and id.0 == question_id and id.1 == user.id)
      or identical(db.answers.row(id), (old db).answers.row(id))
  }

  (question, round) = access.question_as_respondent(db, user, question_id)
  check_stage(round, :answering)
  if question.status is :voided { fail calls.invalid("Your teacher has voided that question.") }
  if question.is_draft() { fail calls.invalid("That question isn't in the quiz.") }
  if not 0 <= choice < question.choices.size { fail calls.invalid("Pick one of the choices.") }
  db.answers.put((question_id, user.id), Private(user.id, choice))
}

spec fn for_student(questions: [(Text, Question)], student_id: Str) -> [Text] {
  questions
    .filter(((_, it)) => it.status is :approved and it.author_id != student_id)
    .map(((id, _)) => id)
}

spec fn may_answer(db: State, user_id: Str, question_id: Str, choice: Int) -> Bool {
  question = db.questions.row(question_id) else return false
  round = db.rounds.row(question.round_id) else return false
  records.is_student(db, user_id, round.class_id)
    and round.stage is :answering
    and question.status is :approved
    and question.author_id != user_id
    and 0 <= choice < question.choices.size
}
