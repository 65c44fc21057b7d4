// One class.
import ../../src/classes
import ./layout { Shell }
import ./roster_panel { RosterPanel }

view ClassScreen(id: Text) at "/classes/{id}" in Shell {
  live class = await Server.classes.one(id)

  <title>{@class.name}</title>
  <hgroup>
    <h1>{@class.name}</h1>
    <p>"{@class.teacher} · {@class.student_count.with_noun("student", "students")}"</p>
  </hgroup>
  if @class.place is :teacher { <RosterPanel class_id={id}/> }
}
