// The dialogs in which the teacher corrects a question's key, keeps it or voids the question.
import calls
import widgets/dialog
import ../../src/disputes { Dispute, ReceivedChallenge }
import ../../src/results { QuestionResult }
import ../../src/review
import ./challenge_parts { ReceivedNote, count_open }
import ./layout { FormButtons, LongField }
import ./names { NameAndAddress }
import ./question_parts { ChoicesWithKey, letter_for, letters_for }

// How many students picked a choice that's in `these` and not in `those`.
fn picked_only(picks: [Int], these: [Int], those: [Int]) -> Int {
  these.filter(choice => not those.has(choice)).sum(choice => picks[choice])
}

expect picked_only([14, 12, 3, 1], [0, 1, 3], [0, 2]) == 13

pub view CorrectionDialog(question: QuestionResult, dispute: Dispute, on.close) {
  live decision = calls.deciding_on(dispute.standing)
  live were_right = dispute.standing.right_choices
  live gaining = picked_only(question.picks, @marked, @were_right)
  live losing = picked_only(question.picks, @were_right, @marked)
  var marked = dispute.standing.right_choices

  <dialog.Dialog aria-label="Correct this key" on.close={on.close()}>
    <form
      key={question.submission.id}
      on.submit={
        await Server.disputes.correct_key(@decision.seen, @marked, form)
        on.close()
      }
    >
      <h2>"Correct question {question.number}"</h2>
      <p class="prompt">{question.submission.wording.prompt}</p>
      <ToSettle dispute={dispute}/>
      <fieldset>
        <legend>"Which choices are right?"</legend>
        for i, text in question.submission.wording.choices key i {
          <label class="choice" class.right={@marked.has(i)}>
            <input
              type="checkbox"
              aria-label="{letter_for(i)} is right"
              checked={@marked.has(i)}
              on.change={if checked { @marked.push(i) } else { @marked.retain(it => it != i) }}
            />
            <span class="letter">{letter_for(i)}</span>
            <span class="choice-text">{text}</span>
            <span class="picks">"{question.picks[i]}"</span>
            <span class="sr-only">"picked this"</span>
          </label>
        }
      </fieldset>
      <p class="effect" role="status">
        "{@gaining.with_noun("student", "students")} would gain the mark, and {@losing} would lose it."
      </p>
      <LongField label="Why are you correcting it?" name="reason" required/>
      <small class="muted">
        "The whole class sees this once the round has closed, so don't name the author or a challenger."
      </small>
      <WhatChanged dispute={dispute}/>
      <FormButtons on.cancel={on.close()}>"Save the correction"</FormButtons>
    </form>
  </dialog.Dialog>
}

pub view KeepDialog(question: QuestionResult, dispute: Dispute, on.close) {
  live decision = calls.deciding_on(dispute.standing)

  <dialog.Dialog aria-label="Keep this key" on.close={on.close()}>
    <form
      key={question.submission.id}
      on.submit={
        await Server.disputes.keep_key(@decision.seen, form)
        on.close()
      }
    >
      <h2>"Keep the key of question {question.number}"</h2>
      <p class="prompt">{question.submission.wording.prompt}</p>
      <ChoicesWithKey
        choices={question.submission.wording.choices}
        right_choices={question.right_choices}
        picks={question.picks}
      />
      <ToSettle dispute={dispute}/>
      <LongField label="Your reply" name="reply" required autofocus/>
      <small class="muted">
        "Each of these students sees it, so don't name them or the author."
      </small>
      <WhatChanged dispute={dispute}/>
      <FormButtons on.cancel={on.close()}>"Keep the key"</FormButtons>
    </form>
  </dialog.Dialog>
}

pub view VoidDialog(question: QuestionResult, on.close) {
  <dialog.Dialog aria-label="Void this question?" on.close={on.close()}>
    <form
      key={question.submission.id}
      on.submit={
        await Server.review.void_question(question.submission.id, form)
        on.close()
      }
    >
      <h2>"Void question {question.number}?"</h2>
      <p class="prompt">{question.submission.wording.prompt}</p>
      <p class="muted">
        "It will drop out of everyone's scores, and this can't be undone. Its author sees your reason at once, and the rest of the class when the round has closed. This settles any open challenges to it."
      </p>
      <LongField label="What's wrong with it?" name="reason" required autofocus/>
      <FormButtons on.cancel={on.close()}>"Void it"</FormButtons>
    </form>
  </dialog.Dialog>
}

view ToSettle(dispute: Dispute) {
  live open = open_in(dispute)

  if not @open.is_empty() { <h3>"This settles {count_open(@open.size)}"</h3> }
  for challenge in @open { <ReceivedNote challenge={challenge}/> }
}

fn open_in(dispute: Dispute) -> List<ReceivedChallenge> {
  dispute.challenges.filter(it => it.settlement is none)
}

// What has changed since this appeared. It goes by the buttons, where a refusal is shown.
view WhatChanged(dispute: Dispute) {
  live now = dispute.standing
  var began = dispute.standing
  var ever_open = List<ReceivedChallenge>()

  task remember {
    restart on dispute

    @ever_open += open_in(dispute).filter(it => not @ever_open.any(known => known.id == it.id))
  }

  if @now.revision != @began.revision {
    <p class="alert warning changed">
      "The key has been corrected since you began, from {letters_for(@began.right_choices)} to {letters_for(@now.right_choices)}."
    </p>
  }
  for challenge in @ever_open {
    if not @now.open.has(challenge.id) {
      fate = if dispute.challenges.any(it => it.id == challenge.id) {
        "settled"
      } else {
        "withdrawn"
      }
      <p class="alert warning changed">
        <span>
          "The challenge by "
          <NameAndAddress name={challenge.name} email={challenge.email}/>
          " has been {fate} since you began."
        </span>
      </p>
    } else if not @began.open.has(challenge.id) {
      <p class="alert warning typed changed">
        <span>
          <NameAndAddress name={challenge.name} email={challenge.email}/>
          " has challenged it since you began: {challenge.reason}"
        </span>
      </p>
    }
  }
}
