// Where the teacher reads what's been handed in, and approves it or sends it back.
import calls
import icons { Icon }
import widgets/tabs
import ../../src/review { Authored }
import ../../src/rounds { RoundCard }
import ../../src/scoring { Score }
import ../../src/to_do
import ../../src/writing { Status }
import ./layout { FormButtons, Loading, LongField }
import ./question_parts { Author, ChoicesWithKey, Explanation, authors_key }
import ./student_tables { ProgressTable, StudentRow }

table Tab   | label: Str  | status: Status? {
  to_review | "To review" | :waiting
  approved  | "Approved"  | :approved
  sent_back | "Sent back" | :sent_back
  students  | "Students"  | none
}

pub view ReviewDesk(round: RoundCard) {
  live listed = Server.review.list(round.id)
  var tab = Tab.to_review

  if @listed is some(listed) {
    <tabs.Tabs
      id="review"
      aria-label="Questions"
      items={Tab.all}
      selected={@tab}
      on.select={@tab = value}
    >
      view label(item) {
        {item.label}
        if item.status is some(status) {
          <span class="badge">"{listed.count(it => it.submission.status == status)}"</span>
        }
      }
    </tabs.Tabs>
    <tabs.Panel id="review">
      if @tab.status is some(status) {
        <Pile listed={listed} status={status}/>
      } else {
        <Writers round={round}/>
      }
    </tabs.Panel>
  } else {
    <Loading failure={@listed.failure}/>
  }
}

view Pile(listed: List<Authored>, status: Status) {
  live shown = listed.filter(it => it.submission.status == status)

  if @shown.is_empty() {
    <p class="empty">
      match status {
        :waiting => "There's nothing to review. Questions appear here as they're handed in."
        :approved => "The questions that you approve will make up the quiz."
        else => "A question that you send back stays here until it's handed in again."
      }
    </p>
  }
  <div class="question-grid">
    for authored in @shown key authored.submission.id { <ReviewCard authored={authored}/> }
  </div>
}

view Writers(round: RoundCard) {
  live writers = Server.to_do.writers(round.id)

  if @writers is some(writers) {
    rows = writers.map(it => StudentRow {
      id: it.id,
      name: it.name,
      email: it.email,
      is_excused: it.is_excused,
      scores: [Score { points: it.handed_in, out_of: round.plan.quota }],
    })
    <ProgressTable round_id={round.id} heading="Handed in" rows={rows}/>
  } else {
    <Loading failure={@writers.failure}/>
  }
}

view ReviewCard(authored: Authored) {
  live question = authored.submission
  live decision = calls.deciding_on(@question)
  var is_sending_back = false

  <article class="card stack">
    <Author name={authored.author}/>
    <h3 class="prompt">{@question.wording.prompt}</h3>
    <ChoicesWithKey
      choices={@question.wording.choices}
      right_choices={authors_key(@question.wording)}
    />
    <Explanation text={@question.wording.explanation}/>
    if not @question.teacher_note.is_empty() {
      <p class="alert typed">"You said: {@question.teacher_note}"</p>
    }
    if @is_sending_back {
      <form on.submit={await Server.review.send_back(@decision.seen, form)}>
        <LongField label="What should they change?" name="reason" required autofocus/>
        <FormButtons on.cancel={@is_sending_back = false}>"Send it back"</FormButtons>
      </form>
    } else {
      <div class="row last-line">
        if @question.status is not :approved {
          <button on.click={await Server.review.approve(@decision.seen)}>
            <Icon name={icons.check}/>"Approve"
          </button>
        }
        if @question.status is not :sent_back {
          <button class="ghost" on.click={@is_sending_back = true}>
            <Icon name={icons.undo_2}/>"Send back"
          </button>
        }
      </div>
    }
  </article>
}
