// The steps that privacy.stet needs for the teacher's list of challenges.
part of disputes

proof fn challenges_alike(a: State, b: State, user: User, id: Text) {
  require privacy.look_alike(a, b, user)
  claim if access.challenges(a, user, id) returns x and access.challenges(b, user, id) returns y {
    identical(x, y)
  }

  if records.round_of(a, id) is some(round) and records.teaches(a, user, round.class_id) {
    same_members_sorted(records.challenges(a, id), records.challenges(b, id), (x, y) => x.0 < y.0)
  }
}

pub proof fn standings_alike(a: State, b: State, user: User, id: Text) {
  require privacy.look_alike(a, b, user)
  claim if standing_of(a, user, id) returns x and standing_of(b, user, id) returns y {
    identical(x, y)
  }

  challenges_alike(a, b, user, id)
}

proof fn dispute_alike(a: State, b: State, user: User, id: Text, question: Question) {
  require privacy.look_alike(a, b, user)
  claim if dispute_of(a, user, id, question) returns x
      and dispute_of(b, user, id, question) returns y {
    identical(x, y)
  }

  standings_alike(a, b, user, id)
  challenges_alike(a, b, user, id)
  privacy.answers_alike(a, b, user, id)
}

pub proof fn lists_alike(a: State, b: State, user: User, round_id: Text) {
  require privacy.look_alike(a, b, user)
  claim if list(user, a, round_id) returns x and list(user, b, round_id) returns y {
    identical(x, y)
  }

  if access.quiz_questions(a, user, round_id) returns rows {
    prove every (id, question) in rows {
      if dispute_of(a, user, id, question) returns x
          and dispute_of(b, user, id, question) returns y {
        identical(x, y)
      }
    } by {
      dispute_alike(a, b, user, id, question)
    }
  }
}
