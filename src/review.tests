import calls { Edit }
import test_tabs { css, in_row }
import server/scenarios { becomes_true }
import ./classroom {
  Classroom, Played, Quiz, a, answered_quiz, b, c, closed_round, scores_seen_by, wording_of, write,
  written_quiz,
}
import ./main { play }
import ./quiz
import ./writing

with scenarios

test "a question is sent back, mended, handed in again and approved" with test_tabs {
  play(() => {
    room = Classroom()
    (ann, ben, round) = (room.enroll("ann"), room.enroll("ben"), room.start_round("Cells"))
    _ = (write(ann, round, "A1"), write(ben, round, "B1", key: b), write(ben, round, "B2", key: c))
    (desk, tab) = (room.teacher.open_tab("/rounds/{round}"), ann.open_tab("/rounds/{round}"))
    expect desk.texts(css(".author")) == ["ann", "ben", "ben"]
    expect desk.texts(css(".right .choice-text")) == ["Yes", "No", "Maybe"]
    desk.click(in_row("A1", "Send back"))
    desk.type("What should they change?", "Too vague.")
    desk.click("Send it back")
    expect desk.texts(css("[role=tab] .badge")) == ["2", "0", "1"]

    expect becomes_true(10s, () => tab.is_visible("Your teacher says: Too vague."))
    tab.click("Edit")
    tab.type(css("article textarea[required]"), "A1, but clearer")
    tab.click("Hand in again")
    expect becomes_true(10s, () => desk.is_visible("You said: Too vague."))
    desk.click(in_row("A1, but clearer", "Approve"))
    expect desk.texts(css("[role=tab] .badge")) == ["2", "1", "0"]
    expect desk.texts(css(".prompt")) == ["B1", "B2"]
    expect becomes_true(10s, () => tab.is_visible("Approved")) and not tab.is_visible("Edit")
  })
}

test "a question isn't approved if its key has changed since the teacher saw it" {
  play(() => {
    room = Classroom()
    (ann, round) = (room.enroll("ann"), room.start_round("Cells"))
    id = write(ann, round, "A1")
    seen = room.seen(round, id)
    rekeyed = wording_of("A1", key: b)
    _ = ann.send(Server.writing.revise(id, Edit.of(wording_of("A1"), rekeyed)))
    expect room.teacher.send(Server.review.approve(seen)) fails e and e.code == "changed_elsewhere"
  })
}

test "an approved question is locked until the teacher sends it back" {
  play(() => {
    room = Classroom()
    (ann, round) = (room.enroll("ann"), room.start_round("Cells"))
    id = room.approved(ann, round, "A1")
    revising = Server.writing.revise(id, Edit.of(wording_of("A1"), wording_of("Rude")))
    expect ann.send(revising) fails e and e.message.starts_with("That question has been approved.")
    expect ann.send(Server.writing.withdraw(room.seen(round, id))) fails e
      and e.message.starts_with("That question has been approved.")
    room.teacher.send(Server.review.send_back(room.seen(round, id), "On second thought…"))
    _ = ann.send(revising)
  })
}

test "only the class's teacher reviews questions" {
  play(() => {
    room = Classroom()
    (ann, round) = (room.enroll("ann"), room.start_round("Cells"))
    seen = room.seen(round, write(ann, round, "A1"))
    expect ann.send(Server.review.list(round)) fails e and e.kind is :forbidden
    expect ann.send(Server.review.approve(seen)) fails e and e.kind is :forbidden
    expect ann.send(Server.review.send_back(seen, "No.")) fails e and e.kind is :forbidden
    tom = Classroom(teacher_name: "tom").teacher
    expect tom.send(Server.review.approve(seen)) fails e and e.kind is :not_found
  })
}

// ## Voiding

// B1 was in the sweet spot. Ann and Cy had it right, and Di had it wrong.
const scores_without_b1: List<Text> = ["ann 0/2 4/6", "ben 2/3 1/3", "cy 1/3 0/3", "di 1/4 0/3"]

test "a question that's voided after closing drops out of everyone's scores" with test_tabs {
  play(() => {
    Played { room, round, ann, ann1, ben1, .. } = closed_round()
    (desk, tab) = (room.teacher.open_tab("/rounds/{round}"), ann.open_tab("/rounds/{round}"))
    desk.click("Questions and keys")
    void_b1 = "Void question {room.number_of(round, ben1)}"
    desk.click(void_b1)
    desk.type("What's wrong with it?", "B is right too.")
    desk.click("Void it")
    expect scores_seen_by(room.teacher, round) == scores_without_b1
    expect desk.texts(css(".sweet .dot")) == [room.number_of(round, ann1)]
    expect not desk.is_visible(void_b1)
    desk.click("Students")
    expect desk.texts(css(".stats dd")) == ["1 of 4", "4 of 7"]

    expect becomes_true(10s, () => tab.is_visible("Voided: B is right too."))
    expect tab.texts(css(".big-score")) == ["0 of 2", "4 of 6"]
    expect not tab.is_visible("You got it right")
  })
}

test "a question that's voided during the quiz leaves it, and only its author is told why"
    with test_tabs {
  play(() => {
    Played { room, round, ann, ben, ben1, ben2, cy1, .. } = answered_quiz()
    room.teacher.send(Server.review.void_question(ben1, "B is right too."))
    (anns, bens) = (ann.open_tab("/rounds/{round}"), ben.open_tab("/rounds/{round}"))
    expect anns.texts(css(".jumps a")) == [ben2, cy1].map(it => room.number_of(round, it)).sorted()
    expect anns.is_visible("1 of 2 answered")
    expect not anns.received_text().contains("B is right too.")
    expect ann.send(Server.quiz.answer(ben1, a)) fails e
      and e.message == "Your teacher has voided that question."
    bens.click("Your questions")
    expect bens.is_visible("Your teacher says: B is right too.")
    expect room.teacher.open_tab("/rounds/{round}").texts(css(".stats dd")) == ["0 of 4", "7 of 12"]

    room.close(round)
    expect scores_seen_by(room.teacher, round) == scores_without_b1
  })
}

test "only the teacher voids a question, only one that's in the quiz, and only once" {
  play(() => {
    Quiz { room, round, ann, ann1, ann2, .. } = written_quiz()
    voiding = Server.review.void_question(ann1, "Faulty.")
    expect room.teacher.send(voiding) fails e and e.message.ends_with("send it back instead.")
    room.open_quiz(round)
    expect ann.send(voiding) fails e and e.kind is :forbidden
    expect room.teacher.send(Server.review.void_question(ann2, "Faulty.")) fails e
      and e.message == "That question isn't in the quiz."
    room.teacher.send(voiding)
    expect room.teacher.send(voiding) fails e and e.message.ends_with("already been voided.")
  })
}
