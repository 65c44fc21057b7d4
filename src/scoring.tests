// The right choice is always 1.
fn outcome(author_id: Str, given: [(Text, Int)], status: Status = :approved) -> Outcome {
  answer_by = Map.of(given, it => it)
  Outcome { author_id, status, right_choices: [1], answers: answer_by.values(), answer_by }
}

fn sample_round() -> List<Outcome> {
  [
    outcome("ann", [("bo", 1), ("cy", 0)]),
    outcome("ann", [("bo", 1), ("cy", 1)]),
    outcome("bo", [("ann", 1), ("cy", 0)], :voided),
    outcome("bo", [("ann", 2)]),
    outcome("cy", []),
    outcome("cy", [], :waiting),
  ]
}

test "an answering score counts skips, but not one's own, voided or unapproved questions" {
  expect answering(sample_round(), "ann") == Score { points: 0, out_of: 2 }
  expect answering(sample_round(), "bo") == Score { points: 2, out_of: 3 }
  expect answering(sample_round(), "cy") == Score { points: 1, out_of: 3 }
}

test "a writing score leaves out questions that were voided, waiting or unanswered" {
  expect writing(sample_round(), "ann", 0) == Score { points: 4, out_of: 6 }
  expect writing(sample_round(), "bo", 0) == Score { points: 1, out_of: 3 }
  expect writing(sample_round(), "cy", 0) == Score { points: 0, out_of: 0 }
}

test "a missing question is 0 of 3" {
  expect writing(sample_round(), "ann", 1) == Score { points: 4, out_of: 9 }
  expect writing([], "di", 5) == Score { points: 0, out_of: 15 }
}
