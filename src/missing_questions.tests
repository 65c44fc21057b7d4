// A writing score is out of what the round asked for.
import test_tabs { css }
import server/scenarios { TestClient }
import ./classroom { Biology, Played, a, answered_quiz, b, scores_seen_by, write }
import ./main { play }
import ./quiz
import ./review
import ./writing

with scenarios

// A student's two scores as their page shows them, and what it says is missing.
fn cards_of(student: TestClient, round_id: Str) -> List<Text> {
  tab = student.open_tab("/rounds/{round_id}")
  tab.texts(css(".big-score, .missing"))
}

test "a missing question is 0 of 3, but one that's voided, unanswered or waiting drops out"
    with test_tabs {
  play(() => {
    Biology { room, ann, ben, cy, di } = Biology()
    first = room.start_round("Cells")
    only = room.approved(ann, first, "Only")
    room.open_quiz(first)
    ben.send(Server.quiz.answer(only, a))
    for student in [copy cy, copy di] { student.send(Server.quiz.answer(only, b)) }
    room.close(first)
    expect scores_seen_by(room.teacher, first)
      == ["ann 0/0 3/6", "ben 1/1 0/6", "cy 0/1 0/6", "di 0/1 0/6"]
    expect cards_of(ann, first) == ["0 of 0", "3 of 6", "You had 1 question missing"]
    expect cards_of(ben, first) == ["1 of 1", "0 of 6", "You had 2 questions missing"]

    room.teacher.send(Server.review.void_question(only, "Faulty."))
    expect scores_seen_by(room.teacher, first)
      == ["ann 0/0 0/3", "ben 0/0 0/6", "cy 0/0 0/6", "di 0/0 0/6"]
    expect cards_of(ann, first) == ["0 of 0", "0 of 3", "You had 1 question missing"]

    second = room.start_round("Genes", quota: 5)
    easy = room.approved(ann, second, "Easy")
    _ = room.approved(ann, second, "Unanswered")
    _ = write(ann, second, "Waiting")
    vague = room.seen(second, write(ann, second, "Vague"))
    room.teacher.send(Server.review.send_back(vague, "Too vague."))
    room.open_quiz(second)
    for student in [ben, cy, di] { student.send(Server.quiz.answer(easy, a)) }
    room.close(second)
    expect scores_seen_by(room.teacher, second)
      == ["ann 0/0 1/9", "ben 1/2 0/15", "cy 1/2 0/15", "di 1/2 0/15"]
    expect cards_of(ann, second) == ["0 of 0", "1 of 9", "You had 2 questions missing"]

    desk = room.teacher.open_tab("/classes/{room.id}?tab=gradebook")
    expect desk.texts(css("td:nth-child(3) .score")) == ["1 of 12", "0 of 21", "0 of 21", "0 of 21"]
  })
}

test "someone who was let in too late to write is missing every question" with test_tabs {
  play(() => {
    Played { room, round, .. } = answered_quiz()
    ed = room.enroll("ed")
    room.close(round)
    expect cards_of(ed, round) == ["0 of 5", "0 of 6", "You had 2 questions missing"]
  })
}

test "someone whose questions were all voided has 0 of 0, and no percentage" with test_tabs {
  play(() => {
    Played { room, round, ann, .. } = answered_quiz()
    for own in ann.send(Server.writing.mine(round)) {
      room.teacher.send(Server.review.void_question(own.id, "Faulty."))
    }

    room.close(round)
    expect cards_of(ann, round) == ["1 of 3", "0 of 0"]
    expect room.teacher.open_tab("/rounds/{round}").texts(css(".percent"))[..2] == ["33%", "–"]
  })
}
