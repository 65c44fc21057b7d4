import test_tabs { css }
import server/scenarios
import ./classroom { Classroom, plan_for }
import ./main { play }

with scenarios

test "a teacher plans a round, changes it and deletes it" with test_tabs {
  play(() => {
    room = Classroom()
    (ann, desk) = (room.enroll("ann"), room.teacher.open_tab("/classes/{room.id}"))
    desk.click("New round")
    desk.type("Topic", "Cells")
    desk.type("Questions from each student", "9")
    desk.click("Start round")
    expect desk.is_visible("Ask for 1 to 5 questions.")
    desk.type("Questions from each student", "3")
    desk.click("Start round")
    expect desk.texts(css("h1")) == ["Cells"]

    desk.click("Edit round")
    desk.type("Instructions (optional)", "Use chapter 4.")
    desk.click("Save")
    tab = ann.open_tab("/classes/{room.id}")
    expect not tab.is_visible("New round")
    tab.click("Cells")
    expect tab.is_visible("Use chapter 4.") and not tab.is_visible("Edit round")
    expect tab.texts(css("[aria-current=step]")) == ["Writing"]

    desk.click("Delete round")
    desk.click("Delete")
    expect desk.texts(css("h1")) == ["Biology"]
    expect ann.send(Server.rounds.list(room.id)).is_empty()
  })
}

test "a class lists only its own rounds, newest first" with test_tabs {
  play(() => {
    (room, other) = (Classroom(), Classroom(teacher_name: "tom"))
    _ = (room.start_round("Cells"), other.start_round("Rome"), room.start_round("Genes"))
    tab = room.enroll("ann").open_tab("/classes/{room.id}")
    expect tab.texts(css(".round-card h3")) == ["Genes", "Cells"]
  })
}

test "only the class's teacher plans its rounds, and an outsider can't see them" {
  play(() => {
    room = Classroom()
    (ann, tom, round) =
      (room.enroll("ann"), Classroom(teacher_name: "tom").teacher, room.start_round("Cells"))
    change = Edit.of(plan_for("Cells"), plan_for("Games"))
    expect tom.send(Server.rounds.one(round)) fails e and e.kind is :not_found
    expect tom.send(Server.rounds.delete(round)) fails e and e.kind is :not_found
    expect ann.send(Server.rounds.create(room.id, plan_for("Games"))) fails e
      and e.kind is :forbidden
    expect ann.send(Server.rounds.replan(round, change)) fails e and e.kind is :forbidden
    expect ann.send(Server.rounds.delete(round)) fails e and e.kind is :forbidden
  })
}
