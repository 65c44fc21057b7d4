// How a challenge is shown, to its student and to the teacher.
import ../../src/challenges { Ruling, Settlement }
import ../../src/disputes { ReceivedChallenge }
import ./names { Name }
import ./question_parts { letter_for }

pub fn count_open(count: Int) -> Text { count.with_noun("open challenge", "open challenges") }

table label_of(ruling: Ruling) -> Str {
  :corrected => "Settled by correcting the key"
  :voided    => "Settled by voiding the question"
  :kept      => "Settled by keeping the key"
}

// The children say whose it is.
pub view ChallengeNote(reason: Str, settlement: Settlement?, children: view()) {
  <div class="stack challenge" class.open={settlement is none}>
    <div class="row">children()</div>
    <p class="typed reason">{reason}</p>
    if settlement is some(settled) {
      <p class="typed settlement">
        <strong>"{label_of(settled.ruling)}: "</strong>{settled.reason}
      </p>
    }
  </div>
}

pub view ReceivedNote(challenge: ReceivedChallenge) {
  <ChallengeNote reason={challenge.reason} settlement={challenge.settlement}>
    <strong class="name"><Name name={challenge.name}/></strong>
    <small class="email muted">{challenge.email}</small>
    <span class="badge end answer">
      match challenge.chosen {
        some(choice) => "Picked {letter_for(choice)}"
        none if challenge.is_author => "Wrote it"
        none => "Didn't answer"
      }
    </span>
  </ChallengeNote>
}
