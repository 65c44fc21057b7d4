// The forms in which a student writes a question.
import editing { Draft }
import icons { Icon }
import ../../share/limits { max_choices }
import ../../src/writing { Submission, Wording }
import ./layout { FormButtons, LongField }
import ./question_parts { letter_for }

pub view NewQuestionForm(round_id: Text) {
  var draft = Draft<Wording>.blank()

  <form
    class="card"
    edits={edit @draft}
    key={round_id}
    on.submit={
      _ = await Server.writing.hand_in(round_id, form)
      form.reset()
    }
  >
    <h3>"Write a question"</h3>
    <WordingFields wording={edit @draft}/>
    <footer><button class="primary"><Icon name={icons.send}/>"Hand in"</button></footer>
  </form>
}

pub view RevisionForm(question: Submission, on.close) {
  var draft = Draft.of(question.wording)

  <form
    edits={edit @draft}
    key={question.id}
    on.submit={
      await Server.writing.revise(question.id, form)
      on.close()
    }
  >
    <WordingFields wording={edit @draft}/>
    <FormButtons on.cancel={on.close()}>"Hand in again"</FormButtons>
  </form>
}

view WordingFields(edit wording: Draft<Wording>) {
  <LongField label="Question" value={edit @wording.prompt} required/>
  <fieldset>
    <legend>"Choices"</legend>
    <small class="muted">
      "Select the circle beside the right one. Any that you leave blank are dropped."
    </small>
    for i, _ in @wording.choices key i {
      <div class="choice-fields">
        <input
          type="radio"
          aria-label="{letter_for(i)} is right"
          checked={edit @wording.right_choice}
          value={i}
        />
        <div>
          <input
            aria-label="Choice {letter_for(i)}"
            placeholder="Choice {letter_for(i)}"
            autocomplete="off"
            value={edit @wording.choices[i]}
          />
        </div>
      </div>
    }
    if @wording.choices.size < max_choices {
      <div>
        <button type="button" class="ghost small" on.click={_ = @wording.choices.add()}>
          <Icon name={icons.plus}/>"Add a choice"
        </button>
      </div>
    }
  </fieldset>
  <LongField
    label="Why is that right? (optional)"
    placeholder="Your classmates will read this after the round closes."
    value={edit @wording.explanation}
  />
}
