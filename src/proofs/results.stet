// The steps that privacy.stet needs for a round's results.
part of results

proof fn result_alike(
  a: State,
  b: State,
  user: User,
  round: Round,
  number: Int,
  row: (Text, Question),
  outcome: Outcome,
  shows_own_answer: Bool,
) {
  require privacy.look_alike(a, b, user)
  claim if result_of(a, user, round, number, row, outcome, shows_own_answer) returns x
      and result_of(b, user, round, number, row, outcome, shows_own_answer) returns y {
    identical(x, y)
  }
}

pub proof fn results_alike(a: State, b: State, user: User, id: Text) {
  require privacy.look_alike(a, b, user)
  claim if of_round(user, a, id) returns x and of_round(user, b, id) returns y { identical(x, y) }

  if of_round(user, a, id) returns x
      and of_round(user, b, id) returns y
      and access.round(a, user, id) returns round
      and access.quiz_questions(a, user, id) returns rows
      and outcomes_of(a, user, rows) returns outcomes
      and access.is_scored_or_excused(a, user, id, round) returns shows_own_answers {
    outcomes_alike(a, b, user, rows)
    rows_alike(a, b, user, id, outcomes)
    prove identical(x.scores, y.scores)
    prove x.questions.size == rows.size and y.questions.size == rows.size
    prove every i, row in rows { identical(x.questions[i], y.questions[i]) } by {
      result_alike(a, b, user, round, i + 1, row, outcomes[i], shows_own_answers)
    }
  }
}
