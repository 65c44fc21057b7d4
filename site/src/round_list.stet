// A class's rounds, and the button that starts another.
import icons { Icon }
import ../../src/rounds { RoundCard }
import ../../src/to_do { ToDo }
import ./challenge_parts { count_open }
import ./plan_dialogs { NewRoundDialog }
import ./question_parts { count_questions }
import ./stages { StageBadge }

pub view RoundList(cards: List<RoundCard>, is_teacher: Bool) {
  if cards.is_empty() {
    <p class="empty">
      if is_teacher {
        "Start a round on a topic, and your students can begin writing questions."
      } else {
        "Your teacher hasn't started a round yet."
      }
    </p>
  }
  <div class="stack">
    for card in cards { <RoundTile card={card}/> }
  </div>
}

pub view RoundTile(card: RoundCard, shows_class: Bool = false) {
  <article class="card row round-card">
    <hgroup>
      <h3 class="prompt"><a class="card-link" href="/rounds/{card.id}">{card.plan.topic}</a></h3>
      if shows_class { <p>{card.class_name}</p> }
    </hgroup>
    <div class="row end">
      if card.to_do is some(to_do) {
        <span class="badge warning to-do">{describe(to_do)}</span>
      } else if card.stage is not :closed {
        <span class="muted to-do">"You're all caught up"</span>
      }
      <StageBadge stage={card.stage}/>
    </div>
  </article>
}

fn describe(to_do: ToDo) -> Text {
  match to_do {
    :review(count) => "{count_questions(count)} to review"
    :settle(count) => count_open(count)
    :mend(count) => "{count_questions(count)} sent back to you"
    :write(count) => "{count_questions(count)} to write"
    :answer(count) => "{count_questions(count)} to answer"
  }
}

pub view NewRoundButton(class_id: Text) {
  var is_open = false

  <button class="primary" on.click={@is_open = true}><Icon name={icons.plus}/>"New round"</button>
  if @is_open {
    <NewRoundDialog class_id={class_id} on.close={@is_open = false}/>
  }
}
