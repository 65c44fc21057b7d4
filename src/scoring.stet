// A student's two scores. They're never saved, but worked out from the answers whenever they're
// shown, so voiding a question or correcting its key changes all of them at once.
import ../share/sweet_spot { Tally, top_points }
import ./state { Status }

pub data Score { points: Int, out_of: Int }

pub fn Score.add(edit self, more: Score) {
  @points += more.points
  @out_of += more.out_of
}

// How one question went. `answers` has every answer that counts, without names, and `answer_by`
// has those whose names the viewer may see.
pub data Outcome {
  author_id: Text,
  status: Status,
  right_choices: List<Int>,
  answers: List<Int>,
  answer_by: Map<Text, Int>,
}

pub fn Outcome.tally(self) -> Tally {
  Tally { right: @answers.count(choice => @right_choices.has(choice)), respondents: @answers.size }
}

pub fn answering(outcomes: [Outcome], student_id: Str) -> Score {
  claim result.out_of == outcomes.count(it => could_take(it, student_id))
  claim result.points
    == outcomes.count(it => could_take(it, student_id) and got_right(it, student_id))

  // Nobody gets more than full marks, or is kept from them by a question that they couldn't take.
  claim 0 <= result.points <= result.out_of
  claim if (every it in outcomes {
    got_right(it, student_id) or it.author_id == student_id or it.status is not :approved
  }) {
    result.points == result.out_of
  }

  var score = Score { points: 0, out_of: 0 }
  for outcome in outcomes {
    if outcome.status is not :approved or outcome.author_id == student_id { continue }
    score.out_of += 1
    choice = outcome.answer_by.get(student_id) else continue
    if outcome.right_choices.has(choice) { score.points += 1 }
  }

  score
}

// `missing` counts the questions that they never wrote, or left sent back.
pub fn writing(outcomes: [Outcome], student_id: Str, missing: Size) -> Score {
  claim result.out_of
    == 3 * missing + outcomes.sum(it => if is_judged(it, student_id) { 3 } else { 0 })
  claim result.points == outcomes.sum(it => if is_judged(it, student_id) { worth(it) } else { 0 })
  claim 0 <= result.points <= result.out_of

  var score = Score { points: 0, out_of: top_points * missing }
  for outcome in outcomes {
    if outcome.status is not :approved or outcome.author_id != student_id { continue }
    verdict = outcome.tally().verdict()
    if verdict is :unanswered { continue }
    score.out_of += top_points
    score.points += verdict.points()
  }

  score
}

// ## The rules, as NOTES.md gives them
// The claims use these in place of the code's own helpers, so that one slip can't change both.

pub spec fn could_take(outcome: Outcome, student_id: Str) -> Bool {
  outcome.status is :approved and outcome.author_id != student_id
}

pub spec fn got_right(outcome: Outcome, student_id: Str) -> Bool {
  outcome.answer_by.get(student_id) is some(choice) and outcome.right_choices.has(choice)
}

pub spec fn is_judged(outcome: Outcome, author_id: Str) -> Bool {
  outcome.status is :approved and outcome.author_id == author_id and outcome.answers.size > 0
}

pub spec fn worth(outcome: Outcome) -> Int {
  right = outcome.answers.count(choice => outcome.right_choices.has(choice))
  if outcome.answers.size <= 3 * right <= 2 * outcome.answers.size { 3 } else { 1 }
}
