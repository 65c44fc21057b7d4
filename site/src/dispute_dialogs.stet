// The dialogs in which the teacher decides about a key.
import calls
import widgets/dialog
import ../../src/disputes { Dispute }
import ../../src/results { QuestionResult }
import ./layout { FormButtons, LongField }
import ./question_parts { letter_for, letters_for }

// How many students picked a choice that's in `these` and not in `those`.
fn picked_only(picks: [Int], these: [Int], those: [Int]) -> Int {
  these.filter(choice => not those.has(choice)).sum(choice => picks[choice])
}

expect picked_only([14, 12, 3, 1], [0, 1, 3], [0, 2]) == 13

pub view CorrectionDialog(question: QuestionResult, dispute: Dispute, on.close) {
  live decision = calls.deciding_on(dispute.standing)
  live were_right = dispute.standing.right_choices
  live gaining = picked_only(question.picks, @marked, @were_right)
  live losing = picked_only(question.picks, @were_right, @marked)
  var marked = dispute.standing.right_choices

  <dialog.Dialog aria-label="Correct this key" on.close={on.close()}>
    <form
      on.submit={
        await Server.disputes.correct_key(@decision.seen, @marked, form)
        on.close()
      }
    >
      <h2>"Correct question {question.number}"</h2>
      <p class="prompt">{question.submission.wording.prompt}</p>
      <WhatChanged dispute={dispute}/>
      <fieldset>
        <legend>"Which choices are right?"</legend>
        for i, text in question.submission.wording.choices key i {
          <label class="choice" class.right={@marked.has(i)}>
            <input
              type="checkbox"
              aria-label="{letter_for(i)} is right"
              checked={@marked.has(i)}
              on.change={if checked { @marked.push(i) } else { @marked.retain(it => it != i) }}
            />
            <span class="letter">{letter_for(i)}</span>
            <span class="choice-text">{text}</span>
            <span class="picks">"{question.picks[i]}"</span>
            <span class="sr-only">"picked this"</span>
          </label>
        }
      </fieldset>
      <p class="effect" role="status">
        "{@gaining.with_noun("student", "students")} would gain the mark, and {@losing} would lose it."
      </p>
      <LongField label="Why are you correcting it?" name="reason" required/>
      <small class="muted">"The whole class sees this once the round has closed."</small>
      <FormButtons on.cancel={on.close()}>"Save the correction"</FormButtons>
    </form>
  </dialog.Dialog>
}

// Compares the dispute with how it was when this appeared.
view WhatChanged(dispute: Dispute) {
  var began = dispute

  if dispute.standing.revision != @began.standing.revision {
    <p class="alert warning changed">
      "The key has been corrected since you began, from {letters_for(@began.standing.right_choices)} to {letters_for(dispute.standing.right_choices)}."
    </p>
  }
}
