// The steps that privacy.stet needs for a quiz's outcomes.
part of outcomes

proof fn outcome_alike(a: State, b: State, user: User, id: Text, q: Question) {
  require privacy.look_alike(a, b, user) and a.questions.row(id) == q
  claim if outcome_of(a, user, id, q) returns x and outcome_of(b, user, id, q) returns y {
    identical(x, y)
  }

  privacy.answers_alike(a, b, user, id)
}

pub proof fn outcomes_alike(a: State, b: State, user: User, rows: [(Text, Question)]) {
  require privacy.look_alike(a, b, user) and every (id, q) in rows { a.questions.row(id) == q }
  claim if outcomes_of(a, user, rows) returns x and outcomes_of(b, user, rows) returns y {
    identical(x, y)
  }

  if outcomes_of(a, user, rows) returns x and outcomes_of(b, user, rows) returns y {
    prove every i, (id, q) in rows { identical(x[i], y[i]) } by {
      outcome_alike(a, b, user, id, q)
      prove outcome_of(a, user, id, q) returns _ and identical(outcome_of(a, user, id, q), x[i])
      prove outcome_of(b, user, id, q) returns _ and identical(outcome_of(b, user, id, q), y[i])
    }
  }
}
