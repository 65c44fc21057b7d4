// Telling apart students who have the same name.
import test_tabs { css }
import server/scenarios { TestClient }
import ./classroom { Classroom, plan_for, right }
import ./main { play }
import ./people { invited }
import ./quiz
import ./results { downloaded_cells }
import ./rounds

with scenarios

// Their address is `mailbox` at example.com.
fn enroll(room: Classroom, name: Str, mailbox: Str) -> TestClient {
  (student, _) = invited(mailbox, called: name)
  room.let_in(student, mailbox)
  student
}

test "two students with one name are told apart by address, even after one is removed"
    with test_tabs {
  play(() => {
    room = Classroom()
    (sam_b, sam_a) = (enroll(room, "Sam Lee", "sam.b"), enroll(room, "Sam Lee", "sam.a"))
    round = room.teacher.send(Server.rounds.create(room.id, plan_for("Cells", quota: 1)))
    question = room.approved(sam_a, round, "Which?")
    room.open_quiz(round)
    sam_b.send(Server.quiz.answer(question, right))
    room.close(round)
    room.remove("sam.b")

    desk = room.teacher.open_tab("/")
    tab = sam_a.open_tab("/")
    for screen in ["/rounds/{round}", "/classes/{room.id}?tab=gradebook"] {
      desk.visit(screen)
      expect desk.texts(css("td .email")) == ["sam.a@example.com", "sam.b@example.com"]
      tab.visit(screen)
      expect not tab.received_text().contains("sam.b")
    }

    cells = downloaded_cells(desk).map(row => row[..5].join("|"))
    expect cells == [
      "Round|Student|Email|Answering|Answering out of",
      "Cells|Sam Lee|sam.a@example.com|0|0",
      "Cells|Sam Lee|sam.b@example.com|1|1",
    ]
  })
}
