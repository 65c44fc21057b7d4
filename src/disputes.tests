import test_tabs { BrowserTab, css }
import server/scenarios { TestClient, becomes_true, wait }
import ./account { signed_in }
import ./challenges
import ./classes
import ./classroom { Classroom, plan_for, wording_of, write }
import ./main { play }
import ./quiz
import ./results { downloaded_cells, scores_seen_by }
import ./rounds
import ./writing { Wording }

with scenarios

pub const a = 0
pub const b = 1
pub const c = 2

// `anns` and `bens` are the ids of their questions.
pub data Disputed {
  room: Classroom,
  round: Text,
  ann: TestClient,
  ben: TestClient,
  cy: TestClient,
  di: TestClient,
  anns: Text,
  bens: Text,
}

// Returns the id of an approved question whose key is A.
pub fn ask(
  room: Classroom,
  author: TestClient,
  round_id: Str,
  prompt: Str,
  choices: List<Text>,
) -> Text {
  typed = Wording { ..wording_of(prompt), choices: choices.map(it => it), right_choice: a }
  id = author.send(Server.writing.hand_in(round_id, typed))
  room.teacher.send(Server.review.approve(room.seen(round_id, id)))
  id
}

// Leaves the quiz open. On Ann's question Ben picked A, and Cy and Di picked B. Everyone got Ben's
// right.
pub fn open_dispute() -> Disputed {
  room = Classroom()
  (ann, ben, cy, di) =
    (room.enroll("ann"), room.enroll("ben"), room.enroll("cy"), room.enroll("di"))
  round = room.teacher.send(Server.rounds.create(room.id, plan_for("Cells", quota: 1)))
  anns = ask(room, ann, round, "Which organelle?", ["Alpha", "Beta", "Gamma", "Delta"])
  bens = ask(room, ben, round, "Is it alive?", ["Yes", "No"])
  room.open_quiz(round)
  ben.send(Server.quiz.answer(anns, a))
  for student in [copy cy, copy di] { student.send(Server.quiz.answer(anns, b)) }
  for student in [copy ann, copy cy, copy di] { student.send(Server.quiz.answer(bens, a)) }
  Disputed { room, round, ann, ben, cy, di, anns, bens }
}

pub fn closed_dispute() -> Disputed {
  disputed = open_dispute()
  disputed.room.close(disputed.round)
  disputed
}

// The scores when Ann's question has these right choices.
pub const with_a: List<Text> = ["ann 1/1 3/3", "ben 1/1 1/3", "cy 1/2 0/3", "di 1/2 0/3"]
pub const with_a_and_b: List<Text> = ["ann 1/1 1/3", "ben 1/1 1/3", "cy 2/2 0/3", "di 2/2 0/3"]
pub const with_b: List<Text> = ["ann 1/1 3/3", "ben 0/1 1/3", "cy 2/2 0/3", "di 2/2 0/3"]

// The reply to each query that a student's screens make.
pub fn all_sent_to(student: TestClient, room: Classroom, round_id: Str) -> List<Text> {
  [
    student.post_call(Server.classes.mine()),
    student.post_call(Server.classes.one(room.id)),
    student.post_call(Server.rounds.list(room.id)),
    student.post_call(Server.rounds.under_way()),
    student.post_call(Server.rounds.one(round_id)),
    student.post_call(Server.writing.mine(round_id)),
    student.post_call(Server.quiz.sheet(round_id)),
    student.post_call(Server.results.of_round(round_id)),
    student.post_call(Server.challenges.mine(round_id)),
  ].map(reply => reply.body)
}

// Sends a call with bad reasons in place of "REASON", which its type wouldn't let a test pass.
pub fn expect_only_good_reasons(sender: TestClient, call: calls.ExportCall<()>) {
  for reason in ["", " ", "\u{a0}\u{200b}", "x".repeat(501)] {
    reply = sender.post(call.path, call.body.replace("REASON", reason))
    expect reply.contains("Give a reason of up to 500 characters.")
  }
}

test "the scores follow the latest correction, even back to the author's key" {
  play(() => {
    Disputed { room, round, ann, anns, .. } = closed_dispute()
    as_written = ann.send(Server.writing.mine(round))
    expect scores_seen_by(room.teacher, round) == with_a
    room.correct(round, anns, [b, a])
    expect scores_seen_by(room.teacher, round) == with_a_and_b
    room.correct(round, anns, [b])
    expect scores_seen_by(room.teacher, round) == with_b
    expect ann.send(Server.writing.mine(round)) == as_written
    room.correct(round, anns, [a])
    expect scores_seen_by(room.teacher, round) == with_a
  })
}

test "a correction marks some of the choices but not all, and changes which are right" {
  (marked, message) = each<(List<Int>, Text)>(
    ([], "Mark at least one choice as right."),
    ([0, 1, 2, 3], "Leave at least one choice wrong, or else void the question."),
    ([4], "Mark only the question's own choices."),
    ([b, -1], "Mark only the question's own choices."),
    ([a], "Those are already the right choices."),
    ([a, a], "Those are already the right choices."),
  )
  play(() => {
    Disputed { room, round, anns, .. } = closed_dispute()
    before = room.teacher.send(Server.results.of_round(round))
    expect room.correct(round, anns, marked) fails e and e.message == message
    expect room.teacher.send(Server.results.of_round(round)) == before
  })
}

test "only the class's teacher corrects a key, with a reason, and not once it's voided" {
  play(() => {
    Disputed { room, round, ann, anns, .. } = closed_dispute()
    before = room.teacher.send(Server.results.of_round(round))
    correcting = Server.disputes.correct_key(room.standing(round, anns), [b], "REASON")
    expect ann.send(correcting) fails e and e.kind is :forbidden
    expect signed_in("admin").send(correcting) fails e and e.kind is :not_found
    expect_only_good_reasons(room.teacher, correcting)
    expect room.teacher.send(Server.results.of_round(round)) == before
    room.teacher.send(Server.review.void_question(anns, "Faulty."))
    expect room.teacher.send(correcting) fails e and e.message.ends_with("already been voided.")
  })
}

test "a correction is refused if the right choices changed meanwhile, even if they changed back" {
  play(() => {
    Disputed { room, round, anns, .. } = closed_dispute()
    late = Server.disputes.correct_key(room.standing(round, anns), [c], "Too late.")
    for choice in [b, a] {
      room.correct(round, anns, [choice])
      expect room.teacher.send(late) fails e and e.message.contains("has changed since")
    }

    expect scores_seen_by(room.teacher, round) == with_a
  })
}

test "a key can be corrected once the quiz opens, and no student can tell until it closes"
    with test_tabs {
  play(() => {
    Disputed { room, ann, ben, cy, di, .. } = closed_dispute()
    round = room.teacher.send(Server.rounds.create(room.id, plan_for("Genes", quota: 1)))
    id = ask(room, ann, round, "Which base?", ["Alpha", "Beta", "Gamma"])
    unseen = Seen.of(Standing { question_id: id, right_choices: [a], revision: 0, open: [] })
    expect room.teacher.send(Server.disputes.correct_key(unseen, [b], "Typo.")) fails e
      and e.message == "The quiz hasn't opened yet."

    room.open_quiz(round)
    for student in [copy ben, copy cy] { student.send(Server.quiz.answer(id, b)) }
    students = [copy ann, copy ben, copy cy, copy di]
    before = students.map(student => all_sent_to(student, room, round))
    room.correct(round, id, [b])
    expect students.map(student => all_sent_to(student, room, round)) == before

    di.send(Server.quiz.answer(id, c))
    room.close(round)
    expect scores_seen_by(room.teacher, round)
      == ["ann 0/0 3/3", "ben 1/1 0/3", "cy 1/1 0/3", "di 0/1 0/3"]
    tab = di.open_tab("/rounds/{round}")
    expect tab.texts(css(".choice.right .letter")) == ["B"]
    expect tab.texts(css(".authors-key")) == ["Its author had marked A."]
  })
}

// ## Through the page

pub fn number_of(room: Classroom, round_id: Str, question_id: Str) -> Int {
  questions = room.teacher.send(Server.results.of_round(round_id)).questions
  questions.first_where(it => it.submission.id == question_id)?.number
    else panic("it isn't in the quiz")
}

// Ticks or unticks these choices, and returns what the teacher was told before they saved.
pub fn correct_by_form(desk: BrowserTab, number: Int, letters: [Str], reason: Str) -> Text {
  desk.click("Correct question {number}")
  for letter in letters { desk.click("{letter} is right") }
  effect = desk.texts(css(".effect"))[0]
  desk.type("Why are you correcting it?", reason)
  desk.click("Save the correction")
  expect desk.count(css("dialog")) == 0
  effect
}

test "the teacher sees who gains and loses, and the results and gradebook follow" with test_tabs {
  play(() => {
    Disputed { room, round, ben, cy, anns, .. } = closed_dispute()
    (desk, number) = (room.teacher.open_tab("/rounds/{round}"), number_of(room, round, anns))
    (tab, card) = (ben.open_tab("/rounds/{round}"), "#question-{number}")
    expect tab.count(css(".correction, .authors-key")) == 0
    desk.click("Questions and keys")
    expect correct_by_form(desk, number, ["B"], "B is right too.")
      == "2 students would gain the mark, and 0 would lose it."
    expect becomes_true(10s, () => tab.is_visible("The key was corrected: B is right too."))
    expect tab.texts(css("{card} .choice.right .letter")) == ["A", "B"]
    expect tab.texts(css("{card} .verdict, {card} .tally, {card} .earned"))
      == ["Too easy", "3 of 3 got it right", "You got it right"]
    expect tab.count(css(".easy .dot")) == 2
    expect cy.open_tab("/rounds/{round}").texts(css(".big-score, {card} .earned"))
      == ["2 of 2", "0 of 3", "You got it right"]

    book = room.teacher.open_tab("/classes/{room.id}?tab=gradebook")
    expect book.texts(css("td:nth-child(2) .score")) == ["1 of 1", "1 of 1", "2 of 2", "2 of 2"]
    expect book.texts(css("td:nth-child(3) .score")) == ["1 of 3", "1 of 3", "0 of 3", "0 of 3"]
    expect downloaded_cells(book)[1..].map(row => row[3..].join(" "))
      == ["1 1 1 3", "1 1 1 3", "2 2 0 3", "2 2 0 3"]

    expect correct_by_form(desk, number, ["A"], "Only B is.")
      == "0 students would gain the mark, and 1 would lose it."
    expect becomes_true(10s, () => tab.texts(css("{card} .earned")) == ["You missed it"])
    expect correct_by_form(desk, number, ["A", "B"], "It was A after all.")
      == "1 student would gain the mark, and 2 would lose it."
    expect scores_seen_by(room.teacher, round) == with_a
    expect desk.texts(css(".correction")) == ["The key was corrected: It was A after all."]
    expect desk.texts(css("{card} .right .letter, .authors-key"))
      == ["Its author had marked A.", "A"]
  })
}

test "if the key changes as the teacher corrects it, they're shown how, and keep what they typed"
    with test_tabs {
  is_heard_in_time = each(true, false)
  play(() => {
    Disputed { room, round, anns, .. } = closed_dispute()
    desk = room.teacher.open_tab("/rounds/{round}")
    desk.click("Questions and keys")
    desk.click("Correct question {number_of(room, round, anns)}")
    desk.click("B is right")
    desk.type("Why are you correcting it?", "B is right too.")
    if not is_heard_in_time {
      desk.set_network(:late_request(2s))
      desk.click("Save the correction")
    }

    room.correct(round, anns, [b])
    wait(10s)
    if is_heard_in_time { desk.click("Save the correction") }
    expect desk.has_text(css("dialog"), "has changed since")
    expect scores_seen_by(room.teacher, round) == with_b
    expect desk.texts(css(".changed, .effect")) == [
      "1 student would gain the mark, and 0 would lose it.",
      "The key has been corrected since you began, from A to B.",
    ]
    expect desk.value("Why are you correcting it?") == "B is right too."

    desk.set_network(:ok)
    desk.click("Save the correction")
    expect scores_seen_by(room.teacher, round) == with_a_and_b
  })
}
