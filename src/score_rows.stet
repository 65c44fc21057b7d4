// Each student's row in a round. The round's results and the gradebook are both made from these.
part proofs/score_rows

import server/backend { User }
import ./access
import ./account
import ./fair_scores
import ./outcomes { are_outcomes_of, is_outcome_of }
import ./privacy
import ./records
import ./scoring { Outcome, Score }
import ./state { Question, State }

// `missing` counts the questions that they never wrote, or left sent back. Someone who is excused
// has 0 for every figure, so that their row adds nothing to their totals.
pub data StudentScores {
  key id: Text,
  name: Text,
  email: Text,
  is_excused: Bool,
  answered: Int = 0,
  answering: Score = Score { points: 0, out_of: 0 },
  writing: Score = Score { points: 0, out_of: 0 },
  missing: Int = 0,
}

pub fn scores_for(
  db: State,
  user: User,
  round_id: Str,
  outcomes: [Outcome],
) -> List<StudentScores> {
  proved require are_outcomes_of(outcomes, db, user, round_id, records.quiz(db, round_id))
  claim if succeeds { are_fair(result, db, user, round_id) }

  ids = access.students_with_visible_rows(db, user, round_id)
  prove every id in ids {
    records.is_excused(db, round_id, id)
      or added_up(outcomes, id, fair_scores.missing(db, round_id, id))
        == fair_scores.of(db, round_id, id)
  } by {
    if not records.is_excused(db, round_id, id) {
      prove records.may_see_scores(db, user, round_id, id)
      prove are_outcomes_of(outcomes, db, user, round_id, records.quiz(db, round_id))
      outcomes_are_fair(
        outcomes,
        db,
        user,
        round_id,
        records.quiz(db, round_id),
        id,
        fair_scores.missing(db, round_id, id),
      )
    }
  }

  rows = ids.map(id => scores_of(db, round_id, outcomes, id))
  prove identical(rows.map(row => row.id), ids)
  prove every row in rows { is_fair(row, db, round_id) }
  by_name(rows)
}

fn by_name(take rows: List<StudentScores>) -> List<StudentScores> {
  claim is_permutation(result, old rows)
  claim is_permutation(result.map(row => row.id), (old rows).map(row => row.id))

  rows.sort_by(row => account.sort_key(row.name, row.email))
  rows
}

fn scores_of(db: State, round_id: Str, outcomes: [Outcome], id: Str) -> StudentScores {
  claim result.id == id and result.is_excused == records.is_excused(db, round_id, id)
  claim result.figures()
    == if result.is_excused {
      no_figures()
    } else {
      added_up(outcomes, id, fair_scores.missing(db, round_id, id))
    }

  claim result.name == (db.names.row(id) else "") and db.emails.row(id) == result.email

  (name, email) = (account.name_of(db, id), account.email_of(db, id))
  if db.is_excused(round_id, id) { return StudentScores { id, name, email, is_excused: true } }

  missing = count_missing(db, round_id, id)
  StudentScores {
    id,
    name,
    email,
    is_excused: false,
    answered: outcomes.count(it => it.status is :approved and it.answer_by.has(id)),
    answering: scoring.answering(outcomes, id),
    writing: scoring.writing(outcomes, id, missing),
    missing,
  }
}

// A draft can't change once the quiz has opened, so its status is still the one that it had then.
fn count_missing(db: State, round_id: Str, author_id: Str) -> Size {
  claim result == fair_scores.missing(db, round_id, author_id)

  round = db.rounds.get(round_id) else panic("a round that's being scored exists")
  written = db.questions.all_with_key(it => it.author, (round_id, author_id)).to_list()
  proof is_all_they_wrote(written, db, round_id, author_id)
  never_written: Size = round.plan.quota - written.size
  never_written + written.count(((_, question)) => question.status is :sent_back)
}

// ## What the claims mean

// There's a row for each student whose scores the user may see, with what the rules give them.
pub spec fn are_fair(rows: [StudentScores], db: State, user: User, round_id: Str) -> Bool {
  is_permutation(rows.map(row => row.id), records.visible_students(db, user, round_id))
    and every row in rows { is_fair(row, db, round_id) }
}

spec fn is_fair(row: StudentScores, db: State, round_id: Str) -> Bool {
  opaque

  row.is_excused == records.is_excused(db, round_id, row.id)
    and row.figures()
      == (if row.is_excused { no_figures() } else { fair_scores.of(db, round_id, row.id) })
    and row.name == (db.names.row(row.id) else "")
    and db.emails.row(row.id) == row.email
}

spec fn no_figures() -> fair_scores.Scores {
  fair_scores.Scores { answered: 0, right: 0, could_take: 0, writing_points: 0, writing_out_of: 0 }
}

spec fn StudentScores.figures(self) -> fair_scores.Scores {
  fair_scores.Scores {
    answered: @answered,
    right: @answering.points,
    could_take: @answering.out_of,
    writing_points: @writing.points,
    writing_out_of: @writing.out_of,
    missing: @missing,
  }
}
