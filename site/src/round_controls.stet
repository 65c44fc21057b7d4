// The teacher's buttons at the top of a round.
import router
import widgets/dialog
import ../../src/rounds { RoundCard }
import ./plan_dialogs { ReplanDialog }

pub view RoundControls(round: RoundCard) {
  <div class="row">
    if round.stage is :writing {
      <DeleteButton round={round}/>
      <EditButton round={round}/>
    }
  </div>
}

view DeleteButton(round: RoundCard) {
  fn delete() {
    if await dialog.confirm("Delete this round?", accept: "Delete", is_destructive: true) {
      await Server.rounds.delete(round.id)
      router.replace("/classes/{round.class_id}")
    }
  }

  <button class="ghost" on.click={await delete()}>"Delete round"</button>
}

view EditButton(round: RoundCard) {
  var is_open = false

  <button class="ghost" on.click={@is_open = true}>"Edit round"</button>
  if @is_open {
    <ReplanDialog round={round} on.close={@is_open = false}/>
  }
}
