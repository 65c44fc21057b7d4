// The dialogs in which a teacher plans a round.
import editing { Draft }
import router
import widgets/dialog
import ../../src/rounds { Plan, RoundCard }
import ./layout { Field, FormButtons, LongField }

pub view NewRoundDialog(class_id: Text, on.close) {
  var draft = Draft<Plan>.blank()

  <dialog.Dialog aria-label="Plan a round" on.close={on.close()}>
    <form
      edits={edit @draft}
      key={class_id}
      on.submit={
        id = await Server.rounds.create(class_id, form)
        router.push("/rounds/{id}")
      }
    >
      <h2>"Plan a round"</h2>
      <PlanFields plan={edit @draft}/>
      <FormButtons on.cancel={on.close()}>"Start round"</FormButtons>
    </form>
  </dialog.Dialog>
}

pub view ReplanDialog(round: RoundCard, on.close) {
  var draft = Draft.of(round.plan)

  <dialog.Dialog aria-label="Change this round" on.close={on.close()}>
    <form
      edits={edit @draft}
      key={round.id}
      on.submit={
        await Server.rounds.replan(round.id, form)
        on.close()
      }
    >
      <h2>"Change this round"</h2>
      <PlanFields plan={edit @draft}/>
      <FormButtons on.cancel={on.close()}>"Save"</FormButtons>
    </form>
  </dialog.Dialog>
}

view PlanFields(edit plan: Draft<Plan>) {
  <Field label="Topic" value={edit @plan.topic} placeholder="Photosynthesis" required/>
  <LongField label="Instructions (optional)" value={edit @plan.instructions}/>
  <Field label="Questions from each student" type="number" value={edit @plan.quota} required/>
}
