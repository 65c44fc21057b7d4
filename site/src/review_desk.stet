// Where the teacher reads what's been handed in, and approves it or sends it back.
import calls
import icons { Icon }
import widgets/tabs
import ../../src/review { Authored }
import ../../src/rounds { RoundCard }
import ../../src/writing { Status }
import ./layout { FormButtons, Loading, LongField }
import ./question_parts { Author, ChoicesWithKey, Explanation }

table Tab   | label: Str  | status: Status | if_empty: Str {
  to_review | "To review" | :waiting       | "There's nothing to review. Questions appear here as they're handed in."
  approved  | "Approved"  | :approved      | "The questions that you approve will make up the quiz."
  sent_back | "Sent back" | :sent_back     | "No questions are waiting for their authors to mend them."
}

pub view ReviewDesk(round: RoundCard) {
  live listed = Server.review.list(round.id)
  var tab = Tab.to_review

  if @listed is some(listed) {
    <tabs.Tabs
      id="review"
      aria-label="Questions"
      items={Tab.all}
      selected={@tab}
      on.select={@tab = value}
    >
      view label(item) {
        {item.label}
        <span class="badge">"{listed.count(it => it.submission.status == item.status)}"</span>
      }
    </tabs.Tabs>
    <tabs.Panel id="review">
      shown = listed.filter(it => it.submission.status == @tab.status)
      if shown.is_empty() { <p class="empty">{@tab.if_empty}</p> }
      <div class="question-grid">
        for authored in shown key authored.submission.id { <ReviewCard authored={authored}/> }
      </div>
    </tabs.Panel>
  } else {
    <Loading failure={@listed.failure}/>
  }
}

view ReviewCard(authored: Authored) {
  live question = authored.submission
  live decision = calls.deciding_on(@question)
  var is_sending_back = false

  <article class="card stack">
    <Author name={authored.author}/>
    <h3 class="prompt">{@question.wording.prompt}</h3>
    <ChoicesWithKey
      choices={@question.wording.choices}
      right_choice={@question.wording.right_choice}
    />
    <Explanation text={@question.wording.explanation}/>
    if not @question.teacher_note.is_empty() {
      <p class="alert typed">"You said: {@question.teacher_note}"</p>
    }
    if @is_sending_back {
      <form on.submit={await Server.review.send_back(@decision.seen, form)}>
        <LongField label="What should they change?" name="reason" required autofocus/>
        <FormButtons on.cancel={@is_sending_back = false}>"Send it back"</FormButtons>
      </form>
    } else {
      <div class="row last-line">
        if @question.status is not :approved {
          <button on.click={await Server.review.approve(@decision.seen)}>
            <Icon name={icons.check}/>"Approve"
          </button>
        }
        if @question.status is not :sent_back {
          <button class="ghost" on.click={@is_sending_back = true}>
            <Icon name={icons.undo_2}/>"Send back"
          </button>
        }
      </div>
    }
  </article>
}
