// One class. Students see its rounds, and its teacher has more in tabs.
import editing { Draft }
import widgets/dialog
import widgets/tabs
import ../../src/classes { ClassCard }
import ../../src/rounds
import ./gradebook { GradebookPanel }
import ./layout { Field, FormButtons, Shell }
import ./names { Name }
import ./roster_panel { RosterPanel }
import ./round_list { NewRoundButton, RoundList }

table Tab   | label: Str {
  rounds    | "Rounds"
  students  | "Students"
  gradebook | "Gradebook"
}

view ClassScreen(id: Text, edit tab: Tab = :rounds) at "/classes/{id}" in Shell {
  live class = await Server.classes.one(id)
  live cards = await Server.rounds.list(id)
  live is_teacher = @class.place is :teacher
  live open_challenges =
    @cards.sum(card => if card.to_do is some(:settle(count)) { count } else { 0 })
  var is_renaming = false

  <title>{@class.name}</title>
  <header>
    <hgroup>
      <h1>{@class.name}</h1>
      <p>
        <Name name={@class.teacher}/>" · {@class.student_count.with_noun("student", "students")}"
      </p>
    </hgroup>
    if @is_teacher {
      <div class="row">
        <button class="ghost" on.click={@is_renaming = true}>"Rename"</button>
        <NewRoundButton class_id={id}/>
      </div>
    }
  </header>
  if @is_renaming {
    <RenameDialog card={@class} on.close={@is_renaming = false}/>
  }
  if @is_teacher {
    <tabs.Tabs
      id="class"
      aria-label="Class"
      items={Tab.all}
      selected={@tab}
      on.select={@tab = value}
    >
      view label(item) {
        {item.label}
        if item is :students and @class.waiting_count > 0 {
          <span class="badge warning">"{@class.waiting_count} waiting"</span>
        }
      }
    </tabs.Tabs>
    <tabs.Panel id="class" class="stack">
      match @tab {
        :rounds => <RoundList cards={@cards} is_teacher={true}/>
        :students => <RosterPanel class_id={id}/>
        :gradebook => <GradebookPanel
          class_id={id}
          class_name={@class.name}
          open_challenges={@open_challenges}
        />
      }
    </tabs.Panel>
  } else {
    <RoundList cards={@cards} is_teacher={false}/>
  }
}

view RenameDialog(card: ClassCard, on.close) {
  var draft = Draft.of(card.name)

  <dialog.Dialog aria-label="Rename this class" on.close={on.close()}>
    <form
      edits={edit @draft}
      key={card.id}
      on.submit={
        await Server.classes.rename(card.id, form)
        on.close()
      }
    >
      <h2>"Rename this class"</h2>
      <Field label="Class name" value={edit @draft} required/>
      <FormButtons on.cancel={on.close()}>"Save"</FormButtons>
    </form>
  </dialog.Dialog>
}
