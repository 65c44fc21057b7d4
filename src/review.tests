import calls { Edit }
import test_tabs { css, in_row }
import server/scenarios { becomes_true }
import ./classroom { Classroom, wording_of, write, wrong }
import ./main { play }
import ./writing { Wording }

with scenarios

test "a question is sent back, mended, handed in again and approved" with test_tabs {
  play(() => {
    room = Classroom()
    (ann, bo, round) = (room.enroll("ann"), room.enroll("bo"), room.start_round("Cells"))
    _ = (write(ann, round, "A1"), write(bo, round, "B1"), write(bo, round, "B2"))
    (desk, tab) = (room.teacher.open_tab("/rounds/{round}"), ann.open_tab("/rounds/{round}"))
    expect desk.texts(css(".author")) == ["ann", "bo", "bo"]
    desk.click(in_row("A1", "Send back"))
    desk.type("What should they change?", "Too vague.")
    desk.click("Send it back")
    expect desk.texts(css("[role=tab] .badge")) == ["2", "0", "1"]

    expect becomes_true(10s, () => tab.is_visible("Your teacher says: Too vague."))
    tab.click("Edit")
    tab.type(css("article textarea[required]"), "A1, but clearer")
    tab.click("Hand in again")
    expect becomes_true(10s, () => desk.is_visible("You said: Too vague."))
    desk.click(in_row("A1, but clearer", "Approve"))
    expect desk.texts(css("[role=tab] .badge")) == ["2", "1", "0"]
    expect desk.texts(css(".prompt")) == ["B1", "B2"]
    expect becomes_true(10s, () => tab.is_visible("Approved")) and not tab.is_visible("Edit")
  })
}

test "a question isn't approved if its key has changed since the teacher saw it" {
  play(() => {
    room = Classroom()
    (ann, round) = (room.enroll("ann"), room.start_round("Cells"))
    id = write(ann, round, "A1")
    seen = room.seen(round, id)
    rekeyed = Wording { ..wording_of("A1"), right_choice: wrong }
    _ = ann.send(Server.writing.revise(id, Edit.of(wording_of("A1"), rekeyed)))
    expect room.teacher.send(Server.review.approve(seen)) fails e and e.code == "changed_elsewhere"
  })
}

test "an approved question is locked until the teacher sends it back" {
  play(() => {
    room = Classroom()
    (ann, round) = (room.enroll("ann"), room.start_round("Cells"))
    id = room.approved(ann, round, "A1")
    revising = Server.writing.revise(id, Edit.of(wording_of("A1"), wording_of("Rude")))
    expect ann.send(revising) fails e and e.message.starts_with("That question has been approved.")
    expect ann.send(Server.writing.withdraw(room.seen(round, id))) fails e
      and e.message.starts_with("That question has been approved.")
    room.teacher.send(Server.review.send_back(room.seen(round, id), "On second thought…"))
    _ = ann.send(revising)
  })
}

test "only the class's teacher reviews questions" {
  play(() => {
    room = Classroom()
    (ann, round) = (room.enroll("ann"), room.start_round("Cells"))
    seen = room.seen(round, write(ann, round, "A1"))
    expect ann.send(Server.review.list(round)) fails e and e.kind is :forbidden
    expect ann.send(Server.review.approve(seen)) fails e and e.kind is :forbidden
    expect ann.send(Server.review.send_back(seen, "No.")) fails e and e.kind is :forbidden
    tom = Classroom(teacher_name: "tom").teacher
    expect tom.send(Server.review.approve(seen)) fails e and e.kind is :not_found
  })
}
