// Telling apart students who have the same name.
import test_tabs { css }
import server/scenarios { TestClient }
import ./classroom { Classroom, a, downloaded_cells }
import ./main { play }
import ./people { invited }
import ./quiz
import ./roster
import ./to_do

with scenarios

// Their address is `mailbox` at example.com.
fn enroll(room: Classroom, name: Str, mailbox: Str) -> TestClient {
  (student, _) = invited(mailbox, called: name)
  room.let_in(student, mailbox)
  student
}

test "two students with one name are told apart by address, even after one is removed"
    with test_tabs {
  play(() => {
    room = Classroom()
    (sam_b, sam_a) = (enroll(room, "Sam Lee", "sam.b"), enroll(room, "Sam Lee", "sam.a"))
    round = room.start_round("Cells", quota: 1)
    question = room.approved(sam_a, round, "Which?")
    room.open_quiz(round)
    sam_b.send(Server.quiz.answer(question, a))
    room.close(round)
    room.remove("sam.b")

    desk = room.teacher.open_tab("/")
    tab = sam_a.open_tab("/")
    for screen in ["/rounds/{round}", "/classes/{room.id}?tab=gradebook"] {
      desk.visit(screen)
      expect desk.texts(css("td .email")) == ["sam.a@example.com", "sam.b@example.com"]
      tab.visit(screen)
      expect not tab.received_text().contains("sam.b")
    }

    cells = downloaded_cells(desk).map(row => row.join("|"))
    expect cells == [
      "Round|Student|Email|Answering|Answering out of|Writing|Writing out of",
      "Cells|Sam Lee|sam.a@example.com|0|0|1|3",
      "Cells|Sam Lee|sam.b@example.com|1|1|0|3",
    ]
  })
}

// These are in order, and case doesn't make two names different.
table Name | text: Str | place: Int {
  ann      | "ann"     | 0
  sam      | "Sam Lee" | 1
  loud_sam | "SAM LEE" | 1
}

type Fate = stays | is_removed | is_disabled
type Initial = a | b | c
data Pupil { name: Name, initial: Initial, is_right: Bool, fate: Fate }

test "every list has each student's own marks and address, in order of name and then address" (
  pupils: [Pupil; 4],
) with test_tabs {
  set_time_limit(5m)
  joining = List.filled_by(pupils.size, i => (pupils[i], "{pupils[i].initial.name}{9 - i}"))
  in_order = joining.sorted_by(((pupil, mailbox)) => (pupil.name.place, mailbox[..]))
  play(() => {
    room = Classroom()
    (zoe, round) = (room.enroll("zoe"), room.start_round("Cells"))
    question = room.approved(zoe, round, "Which?")
    room.remove("zoe")
    room.open_quiz(round)
    for (pupil, mailbox) in joining {
      student = enroll(room, pupil.name.text, mailbox)
      if pupil.is_right { student.send(Server.quiz.answer(question, a)) }
    }

    ids = in_order.map(((_, mailbox)) => room.id_of(mailbox))
    expect room.teacher.send(Server.roster.list(room.id)).students.map(it => it.id) == ids
    expect room.teacher.send(Server.to_do.writers(round)).map(it => it.id) == ids

    desk = room.teacher.open_tab("/rounds/{round}")
    emails = in_order.map(((_, mailbox)) => "{mailbox}@example.com")
    expect desk.texts(css("td .email")) == emails
    for column in ["Answered", "Student"] { desk.click(css("th button", text: column)) }
    expect desk.texts(css("td .email")) == emails

    room.close(round)
    for i, (pupil, mailbox) in in_order {
      match pupil.fate {
        :stays => {}
        :is_removed => room.remove(mailbox)
        :is_disabled => _ = room.teacher.send(Server.people.set_disabled(ids[i], true))
      }
    }

    rows = in_order.map(((pupil, mailbox)) => {
      ("{pupil.name.text}", "{mailbox}@example.com", if pupil.is_right { 1 } else { 0 })
    })

    for screen in ["/rounds/{round}", "/classes/{room.id}?tab=gradebook"] {
      desk.visit(screen)
      expect desk.texts(css("td .email")) == rows.map(it => it.1)
      expect desk.texts(css("td:nth-child(2) .score")) == rows.map(it => "{it.2} of 1")
      for column in ["Answering", "Student"] { desk.click(css("th button", text: column)) }
      expect desk.texts(css("td .email")) == rows.map(it => it.1)
    }

    expect downloaded_cells(desk)[1..].map(row => row[1..4].join("|"))
      == rows.map(it => "{it.0}|{it.1}|{it.2}")
  })
}
