// The teacher's buttons at the top of a round.
import calls
import icons { Icon }
import router
import widgets/dialog
import ../../src/rounds { Lineup, RoundCard }
import ./plan_dialogs { ReplanDialog }
import ./question_parts { count_questions }

pub view RoundControls(round: RoundCard) {
  <div class="row">
    if round.stage is :writing and round.lineup is some(lineup) {
      if (lineup.approved + lineup.waiting + lineup.sent_back).is_empty() {
        <DeleteButton round={round}/>
      }
      <EditButton round={round}/>
      <OpenQuizButton lineup={lineup}/>
    }
    if round.stage is :answering { <CloseButton round_id={round.id}/> }
  </div>
}

view DeleteButton(round: RoundCard) {
  fn delete() {
    if await dialog.confirm("Delete this round?", accept: "Delete", is_destructive: true) {
      await Server.rounds.delete(round.id)
      router.replace("/classes/{round.class_id}")
    }
  }

  <button class="ghost" on.click={await delete()}>"Delete round"</button>
}

view EditButton(round: RoundCard) {
  var is_open = false

  <button class="ghost" on.click={@is_open = true}>"Edit round"</button>
  if @is_open {
    <ReplanDialog round={round} on.close={@is_open = false}/>
  }
}

view OpenQuizButton(lineup: Lineup) {
  fn open(asked: Lineup) {
    left_out = asked.waiting.size + asked.sent_back.size
    title = "Open the quiz with {count_questions(asked.approved.size)}?"
    var detail = "Nobody can write or change a question after this."
    if left_out > 0 {
      detail += " {count_questions(left_out)} that you haven't approved will be left out."
    }

    if await dialog.confirm(title, detail: detail, accept: "Open it") {
      // allow(unchecked-edit): The lineup keeps changing, and this is the one in the dialog.
      await Server.rounds.open_quiz(calls.Seen.of(asked))
    }
  }

  <button class="primary" disabled={lineup.approved.is_empty()} on.click={await open(lineup)}>
    <Icon name={icons.play}/>"Open the quiz"
  </button>
}

view CloseButton(round_id: Text) {
  fn close() {
    detail = "Answering ends, and students see the keys and their scores. It can't be opened again, and you can't change who is excused. Your own screen will then show everyone's scores."
    if await dialog.confirm("Close this round?", detail: detail, accept: "Close it") {
      await Server.rounds.close(round_id)
    }
  }

  <button class="primary" on.click={await close()}>
    <Icon name={icons.flag}/>"Close the round"
  </button>
}
