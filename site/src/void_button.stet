// How the teacher voids a question that turns out to be faulty.
import icons { Icon }
import widgets/dialog
import ../../src/results { QuestionResult }
import ../../src/review
import ./layout { FormButtons, LongField }

pub view VoidButton(question: QuestionResult) {
  var is_open = false

  <button class="ghost" aria-label="Void question {question.number}" on.click={@is_open = true}>
    <Icon name={icons.ban}/>"Void"
  </button>
  if @is_open {
    <dialog.Dialog aria-label="Void this question?" on.close={@is_open = false}>
      <form on.submit={await Server.review.void_question(question.submission.id, form)}>
        <h2>"Void question {question.number}?"</h2>
        <p class="prompt">{question.submission.wording.prompt}</p>
        <p class="muted">
          "It will drop out of everyone's scores, and this can't be undone. Its author sees your reason at once, and the rest of the class when the round has closed."
        </p>
        <LongField label="What's wrong with it?" name="reason" required autofocus/>
        <FormButtons on.cancel={@is_open = false}>"Void it"</FormButtons>
      </form>
    </dialog.Dialog>
  }
}
