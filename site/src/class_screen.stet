// One class. Students see its rounds, and its teacher has more in tabs.
import widgets/tabs
import ../../src/classes
import ../../src/rounds
import ./gradebook { GradebookPanel }
import ./layout { Shell }
import ./roster_panel { RosterPanel }
import ./round_list { NewRoundButton, RoundList }

table Tab   | label: Str {
  rounds    | "Rounds"
  students  | "Students"
  gradebook | "Gradebook"
}

view ClassScreen(id: Text, edit tab: Tab = :rounds) at "/classes/{id}" in Shell {
  live class = await Server.classes.one(id)
  live cards = await Server.rounds.list(id)
  live is_teacher = @class.place is :teacher

  <title>{@class.name}</title>
  <header>
    <hgroup>
      <h1>{@class.name}</h1>
      <p>"{@class.teacher} · {@class.student_count.with_noun("student", "students")}"</p>
    </hgroup>
    if @is_teacher { <NewRoundButton class_id={id}/> }
  </header>
  if @is_teacher {
    <tabs.Tabs
      id="class"
      aria-label="Class"
      items={Tab.all}
      selected={@tab}
      on.select={@tab = value}
    >
      view label(item) {
        {item.label}
        if item is :students and @class.waiting_count > 0 {
          <span class="badge warning">"{@class.waiting_count} waiting"</span>
        }
      }
    </tabs.Tabs>
    <tabs.Panel id="class" class="stack">
      match @tab {
        :rounds => <RoundList cards={@cards} is_teacher={true}/>
        :students => <RosterPanel class_id={id}/>
        :gradebook => <GradebookPanel class_id={id} class_name={@class.name}/>
      }
    </tabs.Panel>
  } else {
    <RoundList cards={@cards} is_teacher={false}/>
  }
}
