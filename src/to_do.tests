import test_tabs { css }
import server/scenarios { TestClient }
import ./classroom { Quiz, a, opened_quiz, write, written_quiz }
import ./main { play }
import ./quiz
import ./review

with scenarios

fn to_dos_at_home(person: TestClient) -> List<Text> { person.open_tab("/").texts(css(".to-do")) }

test "the first screen tells each person what they have left to write or review" with test_tabs {
  play(() => {
    Quiz { room, round, ann, ben, ann2, .. } = written_quiz()
    cy = room.enroll("cy")
    _ = write(cy, round, "C1")
    room.teacher.send(Server.review.send_back(room.seen(round, ann2), "Too vague."))
    expect to_dos_at_home(room.teacher) == ["1 question to review"]
    expect to_dos_at_home(ann) == ["1 question sent back to you"]
    expect to_dos_at_home(ben) == ["You're all caught up"]
    expect to_dos_at_home(cy) == ["1 question to write"]
  })
}

test "the first screen counts the questions left to answer, until the round closes" with test_tabs {
  play(() => {
    Quiz { room, round, ann, ben, ann1, .. } = opened_quiz()
    ben.send(Server.quiz.answer(ann1, a))
    expect to_dos_at_home(ann) == ["2 questions to answer"]
    expect to_dos_at_home(ben) == ["You're all caught up"]
    expect to_dos_at_home(room.teacher) == ["You're all caught up"]
    room.close(round)
    expect to_dos_at_home(ann).is_empty()
  })
}

test "only the teacher sees how many questions each student has handed in" with test_tabs {
  play(() => {
    Quiz { room, round, ann, ann2, .. } = written_quiz()
    _ = room.enroll("cy")
    room.teacher.send(Server.review.send_back(room.seen(round, ann2), "Too vague."))
    desk = room.teacher.open_tab("/rounds/{round}")
    desk.click("Students")
    expect desk.texts(css(".score")) == ["1 of 2", "2 of 2", "0 of 2"]
    expect ann.send(Server.to_do.writers(round)) fails e and e.kind is :forbidden
  })
}
