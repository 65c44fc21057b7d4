// How a student challenges a question, and hears what came of it.
import calls
import icons { Icon }
import widgets/dialog
import ../../src/challenges { OwnChallenge }
import ../../src/results { QuestionResult }
import ./challenge_parts { ChallengeNote }
import ./layout { FormButtons, LongField }

pub view ChallengeButton(question: QuestionResult) {
  var is_open = false

  <button
    class="ghost"
    aria-label="Challenge question {question.number}"
    on.click={@is_open = true}
  >
    <Icon name={icons.message_circle_question_mark}/>"Challenge"
  </button>
  if @is_open {
    <dialog.Dialog aria-label="Challenge this question" on.close={@is_open = false}>
      <form
        key={question.submission.id}
        on.submit={await Server.challenges.make(question.submission.id, form)}
      >
        <h2>"Challenge question {question.number}"</h2>
        <p class="prompt">{question.submission.wording.prompt}</p>
        <p class="muted">
          "Only your teacher sees this, with your name and your answer. You can withdraw it until they settle it, and after that it's final."
        </p>
        <LongField label="What's wrong with it?" name="reason" required autofocus/>
        <FormButtons on.cancel={@is_open = false}>"Send the challenge"</FormButtons>
      </form>
    </dialog.Dialog>
  }
}

pub view OwnChallengeNote(challenge: OwnChallenge, number: Int) {
  live decision = calls.deciding_on(challenge)

  <ChallengeNote reason={challenge.reason} settlement={challenge.settlement}>
    <strong>"Your challenge"</strong>
    if challenge.settlement is none {
      <span class="badge warning">"Open"</span>
      <button
        class="ghost small end"
        aria-label="Withdraw your challenge to question {number}"
        on.click={await Server.challenges.withdraw(@decision.seen)}
      >
        "Withdraw"
      </button>
    }
  </ChallengeNote>
}
