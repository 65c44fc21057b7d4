import test_tabs { BrowserTab, css }
import server/scenarios { becomes_true, wait }
import ./account { signed_in }
import ./classroom {
  Disputed, a, all_sent_to, b, c, closed_dispute, downloaded_cells, expect_only_good_reasons,
  scores_seen_by, with_a, with_a_and_b, with_b,
}
import ./main { play }
import ./quiz
import ./results
import ./review
import ./writing

with scenarios

test "the scores follow the latest correction, even back to the author's key" {
  play(() => {
    Disputed { room, round, ann, anns, .. } = closed_dispute()
    as_written = ann.send(Server.writing.mine(round))
    expect scores_seen_by(room.teacher, round) == with_a
    room.correct(round, anns, [b, a])
    expect scores_seen_by(room.teacher, round) == with_a_and_b
    room.correct(round, anns, [b])
    expect scores_seen_by(room.teacher, round) == with_b
    expect ann.send(Server.writing.mine(round)) == as_written
    room.correct(round, anns, [a])
    expect scores_seen_by(room.teacher, round) == with_a
  })
}

test "a correction marks some of the choices but not all, and changes which are right" {
  (marked, message) = each<(List<Int>, Text)>(
    ([], "Mark at least one choice as right."),
    ([0, 1, 2, 3], "Leave at least one choice wrong, or else void the question."),
    ([4], "Mark only the question's own choices."),
    ([b, -1], "Mark only the question's own choices."),
    ([a], "Those are already the right choices."),
    ([a, a], "Those are already the right choices."),
  )
  play(() => {
    Disputed { room, round, anns, .. } = closed_dispute()
    before = room.teacher.send(Server.results.of_round(round))
    expect room.correct(round, anns, marked) fails e and e.message == message
    expect room.teacher.send(Server.results.of_round(round)) == before
  })
}

test "only the class's teacher corrects a key, with a reason, and not once it's voided" {
  play(() => {
    Disputed { room, round, ann, anns, .. } = closed_dispute()
    before = room.teacher.send(Server.results.of_round(round))
    correcting = Server.disputes.correct_key(room.standing(round, anns), [b], "REASON")
    expect ann.send(correcting) fails e and e.kind is :forbidden
    expect signed_in("admin").send(correcting) fails e and e.kind is :not_found
    expect_only_good_reasons(room.teacher, correcting)
    expect room.teacher.send(Server.results.of_round(round)) == before
    room.teacher.send(Server.review.void_question(anns, "Faulty."))
    expect room.teacher.send(correcting) fails e and e.message.ends_with("already been voided.")
  })
}

test "a correction is refused if the right choices changed meanwhile, even if they changed back" {
  play(() => {
    Disputed { room, round, anns, .. } = closed_dispute()
    late = Server.disputes.correct_key(room.standing(round, anns), [c], "Too late.")
    for choice in [b, a] {
      room.correct(round, anns, [choice])
      expect room.teacher.send(late) fails e and e.message.contains("has changed since")
    }

    expect scores_seen_by(room.teacher, round) == with_a
  })
}

test "a key can be corrected once the quiz opens, and no student can tell until it closes"
    with test_tabs {
  play(() => {
    Disputed { room, ann, ben, cy, di, .. } = closed_dispute()
    round = room.start_round("Genes", quota: 1)
    id = room.approved(ann, round, "Which base?")
    unseen = Seen.of(Standing { question_id: id, right_choices: [a], revision: 0, open: [] })
    expect room.teacher.send(Server.disputes.correct_key(unseen, [b], "Typo.")) fails e
      and e.message == "The quiz hasn't opened yet."

    room.open_quiz(round)
    for student in [copy ben, copy cy] { student.send(Server.quiz.answer(id, b)) }
    students = [copy ann, copy ben, copy cy, copy di]
    before = students.map(student => all_sent_to(student, room, round))
    room.correct(round, id, [b])
    expect students.map(student => all_sent_to(student, room, round)) == before

    di.send(Server.quiz.answer(id, c))
    room.close(round)
    expect scores_seen_by(room.teacher, round)
      == ["ann 0/0 3/3", "ben 1/1 0/3", "cy 1/1 0/3", "di 0/1 0/3"]
    tab = di.open_tab("/rounds/{round}")
    expect tab.texts(css(".choice.right .letter")) == ["B"]
    expect tab.texts(css(".authors-key")) == ["Its author had marked A."]
  })
}

// ## Through the page

// Ticks or unticks these choices, and returns what the teacher was told before they saved.
fn correct_by_form(desk: BrowserTab, number: Str, letters: [Str], reason: Str) -> Text {
  desk.click("Correct question {number}")
  for letter in letters { desk.click("{letter} is right") }
  effect = desk.texts(css(".effect"))[0]
  desk.type("Why are you correcting it?", reason)
  desk.click("Save the correction")
  expect desk.count(css("dialog")) == 0
  effect
}

test "the teacher sees who gains and loses, and the results and gradebook follow" with test_tabs {
  play(() => {
    Disputed { room, round, ben, cy, anns, .. } = closed_dispute()
    (desk, number) = (room.teacher.open_tab("/rounds/{round}"), room.number_of(round, anns))
    (tab, card) = (ben.open_tab("/rounds/{round}"), "#question-{number}")
    expect tab.count(css(".correction, .authors-key")) == 0
    desk.click("Questions and keys")
    expect correct_by_form(desk, number, ["B"], "B is right too.")
      == "2 students would gain the mark, and 0 would lose it."
    expect becomes_true(10s, () => tab.is_visible("The key was corrected: B is right too."))
    expect tab.texts(css("{card} .choice.right .letter")) == ["A", "B"]
    expect tab.texts(css("{card} .verdict, {card} .tally, {card} .earned"))
      == ["Too easy", "3 of 3 got it right", "You got it right"]
    expect tab.count(css(".easy .dot")) == 2
    expect cy.open_tab("/rounds/{round}").texts(css(".big-score, {card} .earned"))
      == ["2 of 2", "0 of 3", "You got it right"]

    book = room.teacher.open_tab("/classes/{room.id}?tab=gradebook")
    expect book.texts(css("td:nth-child(2) .score")) == ["1 of 1", "1 of 1", "2 of 2", "2 of 2"]
    expect book.texts(css("td:nth-child(3) .score")) == ["1 of 3", "1 of 3", "0 of 3", "0 of 3"]
    expect downloaded_cells(book)[1..].map(row => row[3..].join(" "))
      == ["1 1 1 3", "1 1 1 3", "2 2 0 3", "2 2 0 3"]

    expect correct_by_form(desk, number, ["A"], "Only B is.")
      == "0 students would gain the mark, and 1 would lose it."
    expect becomes_true(10s, () => tab.texts(css("{card} .earned")) == ["You missed it"])
    expect correct_by_form(desk, number, ["A", "B"], "It was A after all.")
      == "1 student would gain the mark, and 2 would lose it."
    expect scores_seen_by(room.teacher, round) == with_a
    expect desk.texts(css(".correction")) == ["The key was corrected: It was A after all."]
    expect desk.texts(css("{card} .right .letter, .authors-key"))
      == ["Its author had marked A.", "A"]
  })
}

test "if the key changes as the teacher corrects it, they're shown how, and keep what they typed"
    with test_tabs {
  is_heard_in_time = each(true, false)
  play(() => {
    Disputed { room, round, anns, .. } = closed_dispute()
    desk = room.teacher.open_tab("/rounds/{round}")
    desk.click("Questions and keys")
    desk.click("Correct question {room.number_of(round, anns)}")
    desk.click("B is right")
    desk.type("Why are you correcting it?", "B is right too.")
    if not is_heard_in_time {
      desk.set_network(:late_request(2s))
      desk.click("Save the correction")
    }

    room.correct(round, anns, [b])
    wait(10s)
    if is_heard_in_time { desk.click("Save the correction") }
    expect desk.has_text(css("dialog"), "has changed since")
    expect scores_seen_by(room.teacher, round) == with_b
    expect desk.texts(css(".changed, .effect")) == [
      "1 student would gain the mark, and 0 would lose it.",
      "The key has been corrected since you began, from A to B.",
    ]
    expect desk.value("Why are you correcting it?") == "B is right too."

    desk.set_network(:ok)
    desk.click("Save the correction")
    expect scores_seen_by(room.teacher, round) == with_a_and_b
  })
}
