// How a challenge is shown, to its student and to the teacher.
import ../../src/challenges { Ruling, Settlement }

table label_of(ruling: Ruling) -> Str {
  :corrected => "Settled by correcting the key"
  :voided    => "Settled by voiding the question"
  :kept      => "Settled by keeping the key"
}

// The children say whose it is.
pub view ChallengeNote(reason: Str, settlement: Settlement?, children: view()) {
  <div class="stack challenge" class.open={settlement is none}>
    <div class="row">children()</div>
    <p class="typed reason">{reason}</p>
    if settlement is some(settled) {
      <p class="typed settlement">
        <strong>"{label_of(settled.ruling)}: "</strong>{settled.reason}
      </p>
    }
  </div>
}
