// A class's rounds, and the button that starts another.
import icons { Icon }
import ../../src/rounds { RoundCard }
import ./plan_dialogs { NewRoundDialog }
import ./stages { StageBadge }

pub view RoundList(cards: List<RoundCard>, is_teacher: Bool) {
  if cards.is_empty() {
    <p class="empty">
      if is_teacher {
        "Start a round on a topic, and your students can begin writing questions."
      } else {
        "Your teacher hasn't started a round yet."
      }
    </p>
  }
  <div class="stack">
    for card in cards {
      <article class="card row round-card">
        <h2><a class="card-link" href="/rounds/{card.id}">{card.plan.topic}</a></h2>
        <span class="end"><StageBadge stage={card.stage}/></span>
      </article>
    }
  </div>
}

pub view NewRoundButton(class_id: Text) {
  var is_open = false

  <button class="primary" on.click={@is_open = true}><Icon name={icons.plus}/>"New round"</button>
  if @is_open {
    <NewRoundDialog class_id={class_id} on.close={@is_open = false}/>
  }
}
