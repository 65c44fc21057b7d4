// What a question earns its author.

pub const top_points = 3
pub const base_points = 1

// How many students answered a question, and how many of them got it right.
pub data Tally { right: Size, respondents: Size }

pub type Verdict = unanswered | too_hard | sweet_spot | too_easy

pub fn Tally.verdict(self) -> Verdict {
  claim (result is :unanswered) == (@respondents == 0)
  claim (result is :sweet_spot) == (0 < @respondents <= 3 * @right <= 2 * @respondents)
  claim (result is :too_hard) == (3 * @right < @respondents)

  // A side has over two thirds when it's more than twice the size of the other.
  wrong = Int(@respondents) - @right
  if @respondents == 0 { return :unanswered }
  if wrong > 2 * @right { return :too_hard }
  if @right > 2 * wrong { return :too_easy }
  :sweet_spot
}

pub table Verdict.points(self) -> Int {
  :sweet_spot            => top_points
  :too_hard or :too_easy => base_points
  :unanswered            => 0
}

// It never pays to write a question that's obvious or impossible.
claim every other: Verdict {
  other is :sweet_spot or other.points() < Verdict.sweet_spot.points()
}

test "exactly a third and exactly two thirds are in the sweet spot" {
  expect Tally { right: each(1, 2), respondents: 3 }.verdict() is :sweet_spot
  expect Tally { right: each(34, 66), respondents: 100 }.verdict() is :sweet_spot
  expect Tally { right: 33, respondents: 100 }.verdict() is :too_hard
  expect Tally { right: 67, respondents: 100 }.verdict() is :too_easy
}

test "one respondent can't put a question in the sweet spot" {
  expect Tally { right: 0, respondents: 1 }.verdict() is :too_hard
  expect Tally { right: 1, respondents: 1 }.verdict() is :too_easy
}
