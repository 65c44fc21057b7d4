// A step that the proofs of several queries share.
part of privacy

pub proof fn answers_alike(a: State, b: State, user: User, id: Text) {
  require look_alike(a, b, user)
  claim if access.answers(a, user, id) returns x and access.answers(b, user, id) returns y {
    identical(x, y)
  }

  if access.answers(a, user, id) returns some(_)
      and access.answers(b, user, id) returns some(_)
      and a.questions.row(id) is some(question)
      and records.round_of(a, id) is some(round)
      and a.students_to_score(question.round_id, round) returns roster
      and b.students_to_score(question.round_id, round) returns other_roster {
    records.same_roster(a, b, question.round_id)
    prove identical(roster, other_roster)
    prove every student_id: Text {
      identical(a.answers.row((id, student_id)), b.answers.row((id, student_id)))
    }

    prove access.answers.given(a, user, id).passes() == roster.size
    prove access.answers.given(b, user, id).passes() == roster.size
    prove every n in 0..access.answers.given(a, user, id).passes() + 1 {
      identical(
        access.answers.given(a, user, id).after(n).found,
        access.answers.given(b, user, id).after(n).found,
      )
    }
  }
}
