import calls { Edit, Seen }
import test_tabs { css, in_row }
import server/scenarios { TestClient, becomes_true }
import ./classroom { Classroom, Quiz, a, opened_quiz, plan_for, wording_of, write, written_quiz }
import ./main { play }
import ./writing
import ./review

with scenarios

test "the teacher opens the quiz, and a student answers what others wrote" with test_tabs {
  play(() => {
    Quiz { room, round, ann, ben, ben2, .. } = written_quiz()
    sent_back = room.seen(round, write(room.enroll("cy"), round, "C1"))
    room.teacher.send(Server.review.send_back(sent_back, "Too vague."))
    (desk, tab) = (room.teacher.open_tab("/rounds/{round}"), ann.open_tab("/rounds/{round}"))
    desk.click("Open the quiz")
    expect desk.is_visible("Open the quiz with 3 questions?")
    expect desk.has_text(css("dialog"), "2 questions that you haven't approved will be left out.")
    desk.click("Open it")

    expect becomes_true(10s, () => tab.is_visible("0 of 2 answered"))
    expect tab.texts(css("[aria-current=step]")) == ["Answering"]
    expect tab.texts(css(".prompt")).sorted() == ["B1", "B2"]
    tab.click(in_row("B2", "No"))
    tab.click(in_row("B2", "Maybe"))
    tab.reload()
    expect tab.is_visible("1 of 2 answered") and tab.is_checked(in_row("B2", "Maybe"))
    expect tab.texts(css(".jumps .done")) == [room.number_of(round, ben2)]

    tab.click("Your questions")
    expect tab.texts(css("article .badge")) == ["Approved", "Left out of the quiz"]
    expect not tab.is_visible("Edit")
    expect ben.open_tab("/rounds/{round}").texts(css(".prompt")) == ["A1"]
  })
}

test "nobody answers their own question, and the teacher and outsiders answer none" {
  play(() => {
    Quiz { room, round, ann, ann1, .. } = opened_quiz()
    answering = Server.quiz.answer(ann1, a)
    expect ann.send(answering) fails e and e.message == "You can't answer your own question."
    expect room.teacher.send(answering) fails e and e.kind is :forbidden
    outsider = Classroom(teacher_name: "tom").enroll("zed")
    expect outsider.send(answering) fails e and e.kind is :not_found
    expect outsider.send(Server.quiz.sheet(round)) fails e and e.kind is :not_found
  })
}

test "an answer has to be one of the choices of an approved question" {
  play(() => {
    Quiz { ben, ann1, ann2, .. } = opened_quiz()
    expect ben.send(Server.quiz.answer(ann2, a)) fails e
      and e.message == "That question isn't in the quiz."
    for choice in [-1, 3] {
      expect ben.send(Server.quiz.answer(ann1, choice)) fails e
        and e.message == "Pick one of the choices."
    }
  })
}

test "nobody sees or answers a classmate's question until the teacher opens the quiz" {
  play(() => {
    Quiz { room, round, ben, ann1, .. } = written_quiz()
    expect ben.send(Server.quiz.sheet(round)).is_empty()
    expect ben.send(Server.quiz.answer(ann1, a)) fails e
      and e.message == "The quiz hasn't opened yet."
    expect ben.send(Server.rounds.open_quiz(room.lineup(round))) fails e and e.kind is :forbidden
  })
}

test "a quiz doesn't open with no questions, or over one that the teacher hasn't heard of" {
  play(() => {
    Quiz { room, round, .. } = written_quiz()
    expect room.open_quiz(room.start_round("Genes")) fails e
      and e.message == "Approve at least one question first."
    seen = room.lineup(round)
    _ = write(room.enroll("cy"), round, "C1")
    expect room.teacher.send(Server.rounds.open_quiz(seen)) fails e
      and e.code == "changed_elsewhere"
  })
}

test "a quiz doesn't open over a new question that came in as another was withdrawn" {
  play(() => {
    Quiz { room, round, ann, ann2, .. } = written_quiz()
    seen = room.lineup(round)
    ann.send(Server.writing.withdraw(room.seen(round, ann2)))
    _ = write(room.enroll("cy"), round, "C1")
    expect room.teacher.send(Server.rounds.open_quiz(seen)) fails e
      and e.code == "changed_elsewhere"
  })
}

type Move = hand_in | revise | withdraw
type Moves = List<Move> where it.size <= 4

// Revising and withdrawing are done to their newest question. Any move may be refused.
fn try_move(author: TestClient, round: Str, move: Move) {
  newest = author.send(Server.writing.mine(round)).reversed()[0]
  _ = match move {
    :hand_in => author.post_call(Server.writing.hand_in(round, wording_of("New")))
    :revise => author.post_call(
      Server.writing.revise(newest.id, Edit.of(newest.wording, wording_of("Mended")))
    )
    :withdraw => author.post_call(Server.writing.withdraw(Seen.of(newest)))
  }
}

fn statuses(room: Classroom, round: Str) -> List<(Text, writing.Status)> {
  room.teacher.send(Server.review.list(round)).map(it => (it.submission.id, it.submission.status))
}

test "a quiz opens just if the teacher's piles are as they were, whatever a student did meanwhile" (
  is_sent_back: Bool,
  moves: Moves,
) {
  set_time_limit(2m)
  play(() => {
    Quiz { room, round, ann, ann2, .. } = written_quiz()
    if is_sent_back {
      room.teacher.send(Server.review.send_back(room.seen(round, ann2), "Vague."))
    }

    (seen, piles) = (room.lineup(round), statuses(room, round))
    for move in moves { try_move(ann, round, move) }
    is_opened = room.teacher.post_call(Server.rounds.open_quiz(seen)).status() == 200
    expect is_opened == (statuses(room, round) == piles)
  })
}

test "once the quiz is open, it's too late to write or review" {
  play(() => {
    Quiz { room, round, ann, ann1, ann2, .. } = opened_quiz()
    replies = [
      room.enroll("cy").post_call(Server.writing.hand_in(round, wording_of("C1"))),
      ann.post_call(Server.writing.revise(ann2, Edit.of(wording_of("A2"), wording_of("A3")))),
      ann.post_call(Server.writing.withdraw(room.seen(round, ann2))),
      room.teacher.post_call(Server.review.approve(room.seen(round, ann2))),
      room.teacher.post_call(Server.review.send_back(room.seen(round, ann1), "No.")),
      room.teacher.post_call(
        Server.rounds.replan(round, Edit.of(plan_for("Cells"), plan_for("Life")))
      ),
    ]

    expect replies.all(reply => reply.contains("since the quiz has opened."))
  })
}

// Fifteen questions fall into either order by chance less than once in 100,000 times.
test "the quiz isn't in the order that its questions were handed in, or grouped by author" {
  play(() => {
    room = Classroom()
    round = room.start_round("Cells", quota: 5)
    var handed_in = List<Text>()
    for name in ["ann", "ben", "cy"] {
      author = room.enroll(name)
      for _ in 0..5 { handed_in.push(room.approved(author, round, "By {name}")) }
    }

    room.open_quiz(round)
    asked = room.enroll("di").send(Server.quiz.sheet(round))
    expect asked.map(it => it.id) != handed_in
    expect asked.map(it => it.id).sorted() == handed_in.sorted()
    expect any i, question in asked { question.prompt != asked[i - i % 5].prompt }
    expect room.teacher.send(Server.review.list(round)).map(it => it.submission.id) == handed_in
  })
}
