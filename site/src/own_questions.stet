// A student's own questions, and what the teacher has made of them.
import calls
import icons { Icon }
import widgets/dialog
import ../../src/rounds { RoundCard }
import ../../src/writing { Submission }
import ./layout { Loading }
import ./question_editor { NewQuestionForm, RevisionForm }
import ./question_parts { ChoicesWithKey, Explanation, StatusBadge, authors_key }
import ./verdicts { PointsGuide }

pub view WritingDesk(round: RoundCard) {
  live mine = Server.writing.mine(round.id)

  <div class="with-aside">
    <div class="stack">
      if @mine is some(mine) {
        <h2>"You've handed in {mine.size} of {round.plan.quota}"</h2>
        for question in mine { <OwnQuestionCard question={question} is_locked={false}/> }
        if mine.size < round.plan.quota { <NewQuestionForm round_id={round.id}/> }
      } else {
        <Loading failure={@mine.failure}/>
      }
    </div>
    <aside class="card stack">
      <h3>"Aim for the sweet spot"</h3>
      <p>
        "A question earns you the most when between a third and two thirds of those who answer it get it right."
      </p>
      <PointsGuide/>
      <p class="muted">
        "Make each wrong choice a mistake that someone could really make. A trick question may be sent back or voided."
      </p>
    </aside>
  </div>
}

// The same questions, once the quiz has opened.
pub view LockedQuestions(round_id: Text) {
  live mine = Server.writing.mine(round_id)

  if @mine is some(mine) {
    if mine.is_empty() {
      <p class="empty">"You didn't hand in a question for this round."</p>
    }
    <div class="question-grid">
      for question in mine { <OwnQuestionCard question={question} is_locked={true}/> }
    </div>
  } else {
    <Loading failure={@mine.failure}/>
  }
}

view OwnQuestionCard(question: Submission, is_locked: Bool) {
  live is_draft = question.status is :waiting | :sent_back
  live decision = calls.deciding_on(question)
  var is_editing = false

  fn withdraw() {
    if await dialog.confirm(
      "Withdraw this question?",
      accept: "Withdraw it",
      is_destructive: true,
    ) {
      await Server.writing.withdraw(@decision.seen)
    }
  }

  <article class="card stack">
    <div>
      if is_locked and @is_draft {
        <span class="badge">"Left out of the quiz"</span>
      } else {
        <StatusBadge status={question.status}/>
      }
    </div>
    if question.status is :sent_back | :voided {
      <p class="alert warning typed">"Your teacher says: {question.teacher_note}"</p>
    }
    if @is_editing {
      <RevisionForm question={question} on.close={@is_editing = false}/>
    } else {
      <h3 class="prompt">{question.wording.prompt}</h3>
      <ChoicesWithKey
        choices={question.wording.choices}
        right_choices={authors_key(question.wording)}
      />
      <Explanation text={question.wording.explanation}/>
      if @is_draft and not is_locked {
        <div class="row">
          <button on.click={@is_editing = true}><Icon name={icons.pencil}/>"Edit"</button>
          <button class="ghost" on.click={await withdraw()}>"Withdraw"</button>
        </div>
      }
    }
  </article>
}
