// A class's rounds, which its teacher plans and moves from stage to stage.
part proofs/rounds

import calls { Edit, Seen }
import server/backend { Tx, User }
import ./access
import ./privacy
import ./quiz
import ./records
import ./state { Question, Round, State, Status }
import ./to_do { ToDo }

pub type Plan = state.Plan
pub type Stage = state.Stage

// The ids of a round's questions that have each status.
pub data Lineup { round_id: Text, approved: List<Text>, waiting: List<Text>, sent_back: List<Text> }

// Only the teacher gets `lineup`. `is_excused` is about the viewer.
pub data RoundCard {
  key id: Text,
  class_id: Text,
  class_name: Text,
  plan: Plan,
  stage: Stage,
  is_teacher: Bool,
  is_excused: Bool,
  lineup: Lineup?,
  to_do: ToDo?,
}

// Gives the newest first.
export query list(user: User, db: State, class_id: Text) -> List<RoundCard> {
  cards_for(db, user, access.rounds_of(db, user, class_id).reversed())
}

// The rounds that haven't closed or that have challenges for the user to settle, in all of their
// classes.
export query under_way(user: User, db: State) -> List<RoundCard> {
  cards_for(db, user, unfinished_rounds(db, user))
}

fn unfinished_rounds(db: State, user: User) -> List<(Text, Round)> {
  claim succeeds and every (id, round) in result { may_see(db, user, id, round) }
  claim succeeds
    and all_rounds(db, user) returns rows
    and identical(result, rows.filter(row => has_work_left(db, user, row)))

  all_rounds(db, user).filter(((id, round)) => {
    round.stage is not :closed or access.count_open_challenges(db, user, id, round) > 0
  })
}

fn all_rounds(db: State, user: User) -> List<(Text, Round)> {
  claim succeeds and every (id, round) in result { may_see(db, user, id, round) }

  access.classes_of(db, user)
    .filter(((class_id, _)) => access.is_in_class(db, user, class_id))
    .flat_map(((class_id, _)) => access.rounds_of(db, user, class_id))
}

export query one(user: User, db: State, round_id: Text) -> RoundCard {
  card_for(db, user, round_id, access.round(db, user, round_id))
}

fn cards_for(db: State, user: User, rows: [(Text, Round)]) -> List<RoundCard> {
  proved require every (id, round) in rows { may_see(db, user, id, round) }
  claim succeeds

  rows.map(((id, round)) => card_for(db, user, id, round))
}

fn card_for(db: State, user: User, id: Str, round: Round) -> RoundCard {
  claim if may_see(db, user, id, round) { succeeds }

  is_teacher = access.teaches(db, user, round.class_id)
  lineup: Lineup? = if is_teacher { lineup_of(db, user, id) } else { none }
  RoundCard {
    id,
    class_id: round.class_id,
    class_name: access.class(db, user, round.class_id).name,
    plan: round.plan,
    stage: round.stage,
    is_teacher,
    is_excused: access.is_excused(db, user, id),
    lineup,
    to_do: match lineup {
      some(ids) => to_do.for_teacher(
        round,
        ids.waiting.size,
        access.count_open_challenges(db, user, id, round),
      )
      none => to_do.for_student(db, user, id, round)
    },
  }
}

fn lineup_of(db: State, user: User, round_id: Str) -> Lineup {
  questions = access.questions_as_teacher(db, user, round_id)
  Lineup {
    round_id,
    approved: ids_with(questions, :approved),
    waiting: ids_with(questions, :waiting),
    sent_back: ids_with(questions, :sent_back),
  }
}

fn ids_with(questions: [(Text, Question)], status: Status) -> List<Text> {
  questions.filter(((_, question)) => question.status == status).map(((id, _)) => id)
}

// Returns the new round's id.
export mutation create(
  user: User,
  edit db: State,
  edit tx: Tx,
  class_id: Text,
  plan: Plan,
) -> Text {
  _ = access.class_as_teacher(db, user, class_id)
  id = tx.new_id()
  db.rounds.insert(id, Round { class_id, plan, stage: :writing })
  id
}

export mutation replan(user: User, edit db: State, round_id: Text, change: Edit<Plan>) -> Plan {
  round = access.round_as_teacher(db, user, round_id)
  check_stage(round, :writing)
  plan = change.over(round.plan)
  questions = access.questions_as_teacher(db, user, round_id)
  if questions.any(((_, question)) => db.count_written(round_id, question.author_id) > plan.quota) {
    fail calls.invalid("Someone has already handed in more than that.", field: "quota")
  }

  db.rounds.put(round_id, Round { ..round, plan })
  plan
}

export mutation delete(user: User, edit db: State, round_id: Text) {
  // Its excuses go with it, and no others do.
  claim every id: (Text, Text) {
    if succeeds and id.0 == round_id {
      db.excuses.row(id) is none
    } else {
      identical(db.excuses.row(id), (old db).excuses.row(id))
    }
  }

  check_stage(access.round_as_teacher(db, user, round_id), :writing)
  if not access.questions_as_teacher(db, user, round_id).is_empty() {
    fail calls.invalid("Students have handed in questions, so this round can't be deleted.")
  }

  excused = db.excuses.all().under(round_id).keys()
  for at, key in excused {
    invariant every id: (Text, Text) {
      if excused[..at].has(id) {
        db.excuses.row(id) is none
      } else {
        identical(db.excuses.row(id), (old db).excuses.row(id))
      }
    }

    db.excuses.remove(key)
  }

  db.rounds.remove(round_id)
}

// This leaves out whatever isn't approved, so it's refused if a question has come in unseen.
export mutation open_quiz(user: User, edit db: State, seen: Seen<Lineup>) {
  id = seen.value.round_id
  round = access.round_as_teacher(db, user, id)
  check_stage(round, :writing)
  lineup = lineup_of(db, user, id)
  seen.check_unchanged(
    lineup,
    message: "The questions have just changed. Take another look, and then open the quiz.",
  )
  if lineup.approved.is_empty() { fail calls.invalid("Approve at least one question first.") }
  db.rounds.put(id, Round { ..round, stage: :answering })
}

export mutation close(user: User, edit db: State, round_id: Text) {
  claim succeeds
    == ((old db).rounds.row(round_id) is some(was)
      and was.stage is :answering
      and records.teaches(old db, user, was.class_id))
  claim if succeeds { db.rounds.row(round_id)?.stage == :closed }

  round = access.round_as_teacher(db, user, round_id)
  check_stage(round, :answering)
  closing_roster = db.student_ids(round.class_id)
  db.rounds.put(round_id, Round { ..round, stage: :closed, closing_roster })
}

pub fn check_stage(round: Round, needed: Stage) {
  if round.stage != needed { fail calls.invalid(wrong_stage_message(needed, round.stage)) }
}

table wrong_stage_message(needed: Stage, actual: Stage) -> Str {
  _        | :closed    => "This round has closed."
  _        | :writing   => "The quiz hasn't opened yet."
  :writing | :answering => "It's too late for that, since the quiz has opened."
  _        | :answering => "The results aren't out until the teacher closes the round."
}
