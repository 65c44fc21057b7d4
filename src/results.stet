// How a round went. The teacher can watch this during the quiz, and students see it after closing.
part proofs/results

import server/backend { User }
import ../share/sweet_spot { Tally }
import ./access
import ./account
import ./fair_scores
import ./privacy
import ./records
import ./rounds { check_stage }
import ./scoring { Outcome }
import ./state { Question, Round, State }
import ./writing { Submission }

pub type Score = scoring.Score

// `picks` counts those who picked each choice, and `chosen` is the viewer's own answer. Only the
// teacher gets `author`. `submission` has the author's own key, whatever `right_choices` now are.
pub data QuestionResult {
  key number: Int,
  submission: Submission,
  right_choices: List<Int>,
  correction_reason: Text?,
  author: Text?,
  is_own: Bool,
  chosen: Int?,
  picks: List<Int>,
  tally: Tally,
}

// `missing` counts the questions that they never wrote, or left sent back. Every figure is 0 in the
// row of someone who is excused, and a total is never marked as excused.
pub data StudentScores {
  key id: Text,
  name: Text,
  email: Text,
  is_excused: Bool,
  answered: Int = 0,
  answering: Score = Score { points: 0, out_of: 0 },
  writing: Score = Score { points: 0, out_of: 0 },
  missing: Int = 0,
}

// A student gets only their own row of `scores`, if they have one.
pub data Results { questions: List<QuestionResult>, scores: List<StudentScores> }

export query of_round(user: User, db: State, round_id: Text) -> Results {
  claim succeeds == may_get_results(db, user, round_id)
  claim if succeeds { are_fair(result.scores, db, user, round_id) }
  claim if succeeds {
    show_how_they_went(result.questions, db, user, records.quiz(db, round_id))
  }

  round = access.round(db, user, round_id)
  if not access.may_see_results(db, user, round) { check_stage(round, :closed) }

  quiz = access.quiz_questions(db, user, round_id)
  outcomes = outcomes_of(db, user, quiz)
  Results {
    questions: List.filled_by(
      quiz.size,
      i => result_of(db, user, round, i + 1, quiz[i], outcomes[i]),
    ),
    scores: scores_for(db, user, round_id, outcomes),
  }
}

fn result_of(
  db: State,
  user: User,
  round: Round,
  number: Int,
  row: (Text, Question),
  outcome: Outcome,
) -> QuestionResult {
  claim result.number == number
  claim if db.rounds.row(row.1.round_id) == round
      and db.questions.row(row.0) == row.1
      and may_get_results(db, user, row.1.round_id)
      and is_outcome_of(outcome, db, user, row.1.round_id, row) {
    shows_how_it_went(result, db, user, row)
  }

  (id, question) = row
  QuestionResult {
    number,
    submission: writing.submission(db, user, id, question),
    right_choices: outcome.right_choices,
    correction_reason: access.correction(db, user, id)?.reason,
    author: access.author_name(db, user, round, question),
    is_own: question.author_id == user.id,
    chosen: if access.is_excused(db, user, question.round_id) {
      access.own_answer(db, user, id)  // It was for practice, so it isn't in the outcome.
    } else {
      outcome.answer_by.get(user.id)
    },
    picks: List.filled_by(
      question.choices.size,
      choice => outcome.answers.count(it => it == choice),
    ),
    tally: outcome.tally(),
  }
}

pub data RoundScores { topic: Text, scores: List<StudentScores> }
pub data Gradebook { rounds: List<RoundScores>, totals: List<StudentScores> }

export query gradebook(user: User, db: State, class_id: Text) -> Gradebook {
  claim succeeds == records.teaches(db, user, class_id)
  claim if succeeds { cover_closed_rounds(result.rounds, db, user, class_id) }
  claim if succeeds {
    are_totals_of(result.totals, result.rounds.flat_map(it => it.scores))
  }

  _ = access.class_as_teacher(db, user, class_id)
  closed = access.rounds_of(db, user, class_id).filter(((_, round)) => round.stage is :closed)
  scored = closed.map(((id, round)) => scores_in(db, user, id, round))
  Gradebook { totals: add_up(scored.flat_map(it => it.scores)), rounds: scored }
}

// Counts the closings, voidings and corrections that are in the gradebook, since nothing else
// changes its scores. It reads no answers, so a page can follow it while a class is answering.
export query gradebook_revision(user: User, db: State, class_id: Text) -> Int {
  claim succeeds == records.teaches(db, user, class_id)

  _ = access.class_as_teacher(db, user, class_id)
  closed = access.rounds_of(db, user, class_id).filter(((_, round)) => round.stage is :closed)
  closed.size + closed.map(((id, _)) => count_amendments(db, user, id)).sum()
}

// How many times a round's questions have been voided or corrected.
fn count_amendments(db: State, user: User, round_id: Str) -> Int {
  claim if may_get_results(db, user, round_id) { succeeds }

  quiz = access.quiz_questions(db, user, round_id)
  corrections = quiz.map(((id, _)) => access.correction(db, user, id)?.revision else 0)
  quiz.count(((_, question)) => question.status is :voided) + corrections.sum()
}

fn scores_in(db: State, user: User, round_id: Str, round: Round) -> RoundScores {
  claim if may_get_results(db, user, round_id) { succeeds }
  claim if succeeds {
    result.topic == round.plan.topic and are_fair(result.scores, db, user, round_id)
  }

  outcomes = outcomes_of(db, user, access.quiz_questions(db, user, round_id))
  RoundScores { topic: round.plan.topic, scores: scores_for(db, user, round_id, outcomes) }
}

fn add_up(rows: [StudentScores]) -> List<StudentScores> {
  claim are_totals_of(result, rows)

  by_student = totals_by_student(rows)
  totals = by_student.values()
  prove identical(totals.map(it => it.id), by_student.keys())
  prove are_totals_of(totals, rows)
  by_name(totals)
}

fn totals_by_student(rows: [StudentScores]) -> Map<Text, StudentScores> {
  claim every row in rows { result.has(row.id) }
  claim every id, total in result { total.id == id and is_total_of(total, rows) }

  var by_student = Map<Text, StudentScores>()
  for at, row in rows {
    invariant every earlier in rows[..at] { by_student.has(earlier.id) }
    invariant every id, total in by_student { total.id == id and is_total_of(total, rows[..at]) }

    proof one_more_row(rows, at)
    if edit by_student.get(row.id) is some(total) {
      total.answered += row.answered
      total.answering.add(row.answering)
      total.writing.add(row.writing)
      total.missing += row.missing
    } else {
      by_student[row.id] = StudentScores { ..row, is_excused: false }
    }
  }

  by_student
}

fn outcome_of(db: State, user: User, id: Str, question: Question) -> Outcome {
  proved require db.questions.row(id) == question
  claim is_outcome_of(result, db, user, question.round_id, (id, question))

  answers = access.answers(db, user, id) else panic("whoever sees the results can see the answers")
  Outcome {
    author_id: question.author_id,
    status: question.status,
    right_choices: access.right_choices(db, user, id),
    answers: answers.all,
    answer_by: answers.by_student,
  }
}

fn outcomes_of(db: State, user: User, questions: [(Text, Question)]) -> List<Outcome> {
  proved require every (id, question) in questions { db.questions.row(id) == question }
  claim result.size == questions.size
  claim every i, (id, question) in questions {
    outcome_of(db, user, id, question) returns _
      and identical(result[i], outcome_of(db, user, id, question))
  }

  claim every i, row in questions { is_outcome_of(result[i], db, user, row.1.round_id, row) }

  questions.map(((id, question)) => outcome_of(db, user, id, question))
}

fn scores_for(db: State, user: User, round_id: Str, outcomes: [Outcome]) -> List<StudentScores> {
  proved require are_outcomes_of(outcomes, db, user, round_id, records.quiz(db, round_id))
  claim if succeeds { are_fair(result, db, user, round_id) }

  ids = access.students_with_visible_rows(db, user, round_id)
  prove every id in ids {
    records.is_excused(db, round_id, id)
      or added_up(outcomes, id, fair_scores.missing(db, round_id, id))
        == fair_scores.of(db, round_id, id)
  } by {
    if not records.is_excused(db, round_id, id) {
      prove records.may_see_scores(db, user, round_id, id)
      prove are_outcomes_of(outcomes, db, user, round_id, records.quiz(db, round_id))
      outcomes_are_fair(
        outcomes,
        db,
        user,
        round_id,
        records.quiz(db, round_id),
        id,
        fair_scores.missing(db, round_id, id),
      )
    }
  }

  rows = ids.map(id => scores_of(db, round_id, outcomes, id))
  prove identical(rows.map(row => row.id), ids)
  prove every row in rows { is_fair(row, db, round_id) }
  by_name(rows)
}

fn by_name(take rows: List<StudentScores>) -> List<StudentScores> {
  claim is_permutation(result, old rows)
  claim is_permutation(result.map(row => row.id), (old rows).map(row => row.id))

  rows.sort_by(row => account.sort_key(row.name, row.email))
  rows
}

fn scores_of(db: State, round_id: Str, outcomes: [Outcome], id: Str) -> StudentScores {
  claim result.id == id and result.is_excused == records.is_excused(db, round_id, id)
  claim result.figures()
    == if result.is_excused {
      no_figures()
    } else {
      added_up(outcomes, id, fair_scores.missing(db, round_id, id))
    }

  claim result.name == (db.names.row(id) else "") and db.emails.row(id) == result.email

  (name, email) = (account.name_of(db, id), account.email_of(db, id))
  if db.is_excused(round_id, id) { return StudentScores { id, name, email, is_excused: true } }

  missing = count_missing(db, round_id, id)
  StudentScores {
    id,
    name,
    email,
    is_excused: false,
    answered: outcomes.count(it => it.status is :approved and it.answer_by.has(id)),
    answering: scoring.answering(outcomes, id),
    writing: scoring.writing(outcomes, id, missing),
    missing,
  }
}

// A draft can't change once the quiz has opened, so its status is still the one that it had then.
fn count_missing(db: State, round_id: Str, author_id: Str) -> Size {
  claim result == fair_scores.missing(db, round_id, author_id)

  round = db.rounds.get(round_id) else panic("a round that's being scored exists")
  written = db.questions.all_with_key(it => it.author, (round_id, author_id)).to_list()
  proof is_all_they_wrote(written, db, round_id, author_id)
  never_written: Size = round.plan.quota - written.size
  never_written + written.count(((_, question)) => question.status is :sent_back)
}

// ## What the claims mean

spec fn may_get_results(db: State, user: User, round_id: Str) -> Bool {
  round = db.rounds.row(round_id) else return false
  records.teaches(db, user, round.class_id)
    or (records.is_student(db, user.id, round.class_id) and round.stage is :closed)
}

// There's a row for each student whose scores the user may see, with what the rules give them.
spec fn are_fair(rows: [StudentScores], db: State, user: User, round_id: Str) -> Bool {
  is_permutation(rows.map(row => row.id), records.visible_students(db, user, round_id))
    and every row in rows { is_fair(row, db, round_id) }
}

spec fn is_fair(row: StudentScores, db: State, round_id: Str) -> Bool {
  opaque

  row.is_excused == records.is_excused(db, round_id, row.id)
    and row.figures()
      == (if row.is_excused { no_figures() } else { fair_scores.of(db, round_id, row.id) })
    and row.name == (db.names.row(row.id) else "")
    and db.emails.row(row.id) == row.email
}

spec fn no_figures() -> fair_scores.Scores {
  fair_scores.Scores { answered: 0, right: 0, could_take: 0, writing_points: 0, writing_out_of: 0 }
}

spec fn StudentScores.figures(self) -> fair_scores.Scores {
  fair_scores.Scores {
    answered: @answered,
    right: @answering.points,
    could_take: @answering.out_of,
    writing_points: @writing.points,
    writing_out_of: @writing.out_of,
    missing: @missing,
  }
}

spec fn show_how_they_went(
  shown: [QuestionResult],
  db: State,
  user: User,
  quiz: [(Text, Question)],
) -> Bool {
  shown.size == quiz.size and every i, row in quiz {
    shown[i].number == i + 1 and shows_how_it_went(shown[i], db, user, row)
  }
}

spec fn shows_how_it_went(
  shown: QuestionResult,
  db: State,
  user: User,
  row: (Text, Question),
) -> Bool {
  (id, question) = row
  round = db.rounds.row(question.round_id) else return false
  key = records.key(db, id) else return false
  roster = records.roster(db, question.round_id)
  shows_own_answer = roster.has(user.id) or records.is_excused(db, question.round_id, user.id)
  shown.submission.id == id
    and shown.submission.status == question.status
    and shown.submission.wording.prompt == question.prompt
    and shown.submission.wording.choices == question.choices
    and shown.submission.wording.right_choice == key.choice
    and shown.submission.wording.explanation == key.explanation
    and records.are_right_choices(shown.right_choices, db, id)
    and shown.correction_reason == records.correction(db, id)?.reason
    and (shown.author is none or records.teaches(db, user, round.class_id))
    and shown.is_own == (question.author_id == user.id)
    and shown.chosen == (if shows_own_answer { records.answer(db, id, user.id) } else { none })
    and shown.tally.respondents == records.respondents(db, id, roster)
    and shown.tally.right == records.right_answers(db, id, roster)
    and shown.picks.size == question.choices.size
    and every choice, count in shown.picks { count == records.picks(db, id, roster, choice) }
}

spec fn cover_closed_rounds(scored: [RoundScores], db: State, user: User, class_id: Str) -> Bool {
  closed = records.rounds(db, class_id).filter(((_, round)) => round.stage is :closed)
  scored.size == closed.size and every i, (id, round) in closed {
    scored[i].topic == round.plan.topic and are_fair(scored[i].scores, db, user, id)
  }
}

// Each student who has a row has one total.
spec fn are_totals_of(totals: [StudentScores], rows: [StudentScores]) -> Bool {
  ids = totals.map(total => total.id)
  ids.all_distinct(id => id)
    and (every row in rows { ids.has(row.id) })
    and every total in totals { is_total_of(total, rows) }
}

spec fn is_total_of(total: StudentScores, rows: [StudentScores]) -> Bool {
  opaque

  own = rows.filter(row => row.id == total.id)
  own.size > 0
    and not total.is_excused
    and total.name == own[0].name
    and total.email == own[0].email
    and total.answered == own.sum(row => row.answered)
    and total.answering.points == own.sum(row => row.answering.points)
    and total.answering.out_of == own.sum(row => row.answering.out_of)
    and total.writing.points == own.sum(row => row.writing.points)
    and total.writing.out_of == own.sum(row => row.writing.out_of)
    and total.missing == own.sum(row => row.missing)
}
