// The steps that privacy.stet needs for a list of rounds.
part of rounds

spec fn may_see(db: State, user: User, id: Str, round: Round) -> Bool {
  db.rounds.row(id) == round
    and db.classes.row(round.class_id) is not none
    and (records.teaches(db, user, round.class_id)
      or records.is_student(db, user.id, round.class_id))
}

proof fn open_challenges_alike(a: State, b: State, user: User, id: Text, round: Round) {
  require privacy.look_alike(a, b, user) and a.rounds.row(id) == round
  claim if records.teaches(a, user, round.class_id) {
    identical(records.open_challenges(a, id), records.open_challenges(b, id))
  }

  if records.teaches(a, user, round.class_id) {
    same_members_sorted(
      records.open_challenges(a, id),
      records.open_challenges(b, id),
      (x, y) => x < y,
    )
  }
}

proof fn card_alike(a: State, b: State, user: User, id: Text, round: Round) {
  require privacy.look_alike(a, b, user) and a.rounds.row(id) == round
  claim if card_for(a, user, id, round) returns x and card_for(b, user, id, round) returns y {
    identical(x, y)
  }

  open_challenges_alike(a, b, user, id, round)
  quiz.sheets_alike(a, b, user, id)
}

proof fn cards_alike(a: State, b: State, user: User, rows: [(Text, Round)]) {
  require privacy.look_alike(a, b, user)
    and every (id, round) in rows { may_see(a, user, id, round) }
  claim if cards_for(a, user, rows) returns x and cards_for(b, user, rows) returns y {
    identical(x, y)
  }

  prove every (id, round) in rows {
    if card_for(a, user, id, round) returns x and card_for(b, user, id, round) returns y {
      identical(x, y)
    }
  } by {
    card_alike(a, b, user, id, round)
  }
}

spec fn has_work_left(db: State, user: User, row: (Text, Round)) -> Bool {
  row.1.stage is not :closed
    or (records.teaches(db, user, row.1.class_id) and records.open_challenges(db, row.0).size > 0)
}

proof fn unfinished_alike(a: State, b: State, user: User) {
  require privacy.look_alike(a, b, user)
  claim if unfinished_rounds(a, user) returns x and unfinished_rounds(b, user) returns y {
    identical(x, y)
  }

  if all_rounds(a, user) returns rows and all_rounds(b, user) returns others {
    prove identical(rows, others)
    prove every row in rows { has_work_left(a, user, row) == has_work_left(b, user, row) } by {
      open_challenges_alike(a, b, user, row.0, row.1)
    }

    filter_same(rows, row => has_work_left(a, user, row), row => has_work_left(b, user, row))
  }
}

pub proof fn lists_alike(a: State, b: State, user: User, id: Text) {
  require privacy.look_alike(a, b, user)
  claim if list(user, a, id) returns x and list(user, b, id) returns y { identical(x, y) }

  if access.rounds_of(a, user, id) returns rows { cards_alike(a, b, user, rows.reversed()) }
}

pub proof fn ones_alike(a: State, b: State, user: User, id: Text) {
  require privacy.look_alike(a, b, user)
  claim if one(user, a, id) returns x and one(user, b, id) returns y { identical(x, y) }

  if access.round(a, user, id) returns round { card_alike(a, b, user, id, round) }
}

pub proof fn under_way_alike(a: State, b: State, user: User) {
  require privacy.look_alike(a, b, user)
  claim if under_way(user, a) returns x and under_way(user, b) returns y { identical(x, y) }

  unfinished_alike(a, b, user)
  if unfinished_rounds(a, user) returns rows { cards_alike(a, b, user, rows) }
}
