// How a score is shown.
import ../../src/scoring { Score }

// Rounds to the nearest whole number. A score that's out of nothing has no percentage.
pub fn percent(score: Score) -> Int? {
  if score.out_of == 0 { return none }
  (200 * score.points + score.out_of) / (2 * score.out_of)
}

expect percent(Score { points: 1, out_of: 3 }) == 33
expect percent(Score { points: 2, out_of: 3 }) == 67
expect percent(Score { points: 0, out_of: 0 }) is none

// It goes beside the same score in words, so screen readers skip it.
pub view ScoreBar(score: Score) {
  <span class="score-bar" aria-hidden="true">
    <span style.width="{percent(score) else 0}%"></span>
  </span>
}
