import test_tabs { BrowserTab, css, in_row }
import server/scenarios { becomes_true }
import ./classroom {
  Classroom, Played, a, all_scores, answered_quiz, b, closed_round, downloaded_cells, give,
  scores_seen_by,
}
import ./main { play }
import ./review

with scenarios

test "the teacher sees everyone's scores, and a student only their own" {
  play(() => {
    Played { room, round, ben, .. } = closed_round()
    expect scores_seen_by(room.teacher, round) == all_scores
    expect scores_seen_by(ben, round) == ["ben 2/3 4/6"]
    expect ben.send(Server.results.of_round(round)).questions.all(it => it.author is none)
  })
}

test "students get no results until the teacher closes the round, and can't answer after" {
  play(() => {
    Played { room, round, di, ann1, .. } = answered_quiz()
    expect scores_seen_by(di, round) fails e
      and e.message == "The results aren't out until the teacher closes the round."
    expect di.send(Server.rounds.close(round)) fails e and e.kind is :forbidden
    expect room.close(room.start_round("Genes")) fails e
      and e.message == "The quiz hasn't opened yet."

    room.close(round)
    expect give(di, [(ann1, a)]) fails e and e.message == "This round has closed."
    expect room.close(round) fails e and e.message == "This round has closed."
    expect room.open_quiz(round) fails e and e.message == "This round has closed."
  })
}

test "only a student's last answer counts" {
  play(() => {
    Played { room, round, ben, ann1, .. } = answered_quiz()
    give(ben, [(ann1, b)])
    room.close(round)
    expect scores_seen_by(room.teacher, round)[..2] == ["ann 1/3 2/6", "ben 1/3 4/6"]
  })
}

test "someone removed before closing has no score, and their answers don't count" {
  play(() => {
    Played { room, round, .. } = answered_quiz()
    room.remove("ben")
    room.close(round)
    expect scores_seen_by(room.teacher, round) == ["ann 1/3 2/6", "cy 2/4 0/3", "di 1/5 0/3"]
  })
}

test "joining or leaving the class after closing changes no score" {
  play(() => {
    Played { room, round, ben, .. } = closed_round()
    room.remove("ben")
    expect scores_seen_by(room.enroll("ed"), round).is_empty()
    expect scores_seen_by(room.teacher, round) == all_scores
    expect scores_seen_by(ben, round) fails e and e.kind is :not_found
  })
}

// ## Through the page

// The text of one part of each question's card, in the order of their prompts.
fn by_prompt(tab: BrowserTab, selector: Str) -> List<Text> {
  prompts = tab.texts(css(".prompt")).sorted()
  prompts.flat_map(prompt => tab.texts(in_row(prompt, css(selector))))
}

test "a student sees their two scores, and what each question earned them" with test_tabs {
  play(() => {
    Played { round, ann, .. } = closed_round()
    tab = ann.open_tab("/rounds/{round}")
    expect tab.texts(css(".big-score")) == ["1 of 3", "4 of 6"] and tab.count(css(".missing")) == 0
    prompts = tab.texts(css(".prompt"))
    expect prompts[..2].sorted() == ["A1", "A2"] and prompts[2..].sorted() == ["B1", "B2", "C1"]
    expect by_prompt(tab, ".verdict")
      == ["Sweet spot", "Too easy", "Sweet spot", "Too hard", "Unanswered"]
    expect by_prompt(tab, ".earned") == [
      "You earned 3 points",
      "You earned 1 point",
      "You got it right",
      "You missed it",
      "You didn't answer",
    ]
    expect by_prompt(tab, ".tally") == [
      "1 of 3 got it right",
      "3 of 3 got it right",
      "2 of 3 got it right",
      "0 of 1 got it right",
      "No answers",
    ]
    expect by_prompt(tab, ".choice:has(.yours) .choice-text") == ["Yes", "No"]
    expect tab.is_visible("Why: Because of B1.")
  })
}

test "the drawings put each question in its zone, and size each choice by its picks"
    with test_tabs {
  play(() => {
    Played { room, round, ben, ann1, ann2, ben1, ben2, .. } = closed_round()
    tab = ben.open_tab("/rounds/{round}")
    expect tab.texts(css(".hard .dot")) == [room.number_of(round, ben2)]
    expect tab.texts(css(".sweet .dot")) == [ann1, ben1].map(it => room.number_of(round, it))
    expect tab.texts(css(".easy .dot")) == [room.number_of(round, ann2)]
    expect tab.count(css(".score-bar [style*='67%']")) == 2  // Ben has 2 of 3, and 4 of 6.
    expect tab.texts(css(".dot.own")) == [ben2, ben1].map(it => room.number_of(round, it))
    card = "#question-{room.number_of(round, ben1)}"
    expect tab.texts(css("{card} .picks")) == ["2", "1", "0"]
    expect (tab.attribute(css("{card} .right .share"), "style") else "").contains("66%")
  })
}

test "a student is told what their writing is out of, or why they have no scores" with test_tabs {
  play(() => {
    Played { room, round, di, .. } = closed_round()
    tab = di.open_tab("/rounds/{round}")
    expect tab.texts(css(".big-score")) == ["1 of 5", "0 of 3"]
    expect tab.has_text(css("main"), "That's out of 3 for each question that the round asked for")
    expect tab.texts(css(".missing")) == ["You had 1 question missing"]
    newcomer = room.enroll("ed").open_tab("/rounds/{round}")
    expect newcomer.has_text(css("main"), "You weren't in the class when this round closed")
  })
}

test "the author of the only question has nothing to take, and it isn't counted if it's skipped"
    with test_tabs {
  play(() => {
    room = Classroom()
    (ann, _, round) = (room.enroll("ann"), room.enroll("ben"), room.start_round("Cells", quota: 1))
    _ = room.approved(ann, round, "Which?")
    room.open_quiz(round)
    tab = ann.open_tab("/rounds/{round}")
    expect tab.texts(css(".empty"))
      == ["This quiz has no questions by anyone else, so there's nothing for you to answer."]

    room.close(round)
    expect becomes_true(10s, () => tab.is_visible("There were no questions for you to take."))
    expect tab.texts(css(".big-score")) == ["0 of 0", "0 of 0"]
    expect tab.texts(css("article :is(.verdict, .tally, .earned)"))
      == ["Unanswered", "No answers", "Not counted"]
    expect scores_seen_by(room.teacher, round) == ["ann 0/0 0/0", "ben 0/1 0/3"]
  })
}

test "someone who was out of the class at closing isn't told that they earned or skipped anything"
    with test_tabs {
  play(() => {
    Played { room, round, ben, .. } = answered_quiz()
    room.remove("ben")
    room.close(round)
    room.let_in(ben, "ben")
    expect ben.open_tab("/rounds/{round}").texts(css(".earned")) == []
  })
}

type Absence = not_at_all | during_quiz | at_closing | after_closing

test "what a student's cards say adds up to the teacher's row for them, whenever they were away"
    with test_tabs {
  (absence, is_voided) = (each(Absence.all), each(false, true))
  play(() => {
    Played { room, round, ben, ann1, ben1, .. } = answered_quiz()
    if absence is :during_quiz | :at_closing { room.remove("ben") }
    if absence is :during_quiz { room.let_in(ben, "ben") }
    room.close(round)
    if absence is :after_closing { room.remove("ben") }
    if absence is :at_closing | :after_closing { room.let_in(ben, "ben") }
    if is_voided {
      for id in [ann1, ben1] {
        room.teacher.send(Server.review.void_question(id, "Faulty."))
      }
    }

    said = ben.open_tab("/rounds/{round}").texts(css(".earned"))
    (hits, misses, skips) = (
      said.count(it => it == "You got it right"),
      said.count(it => it == "You missed it"),
      said.count(it => it == "You didn't answer"),
    )
    points = said.filter_map(it => it.strip_prefix("You earned ")?.cut(' ').0.to_int()).sum()
    row = room.teacher.send(Server.results.of_round(round)).scores
      .first_where(it => it.name == "ben")
    expect hits == (row?.answering.points else 0) and hits + misses == (row?.answered else 0)
    expect hits + misses + skips == (row?.answering.out_of else 0)
    expect points == (row?.writing.points else 0)
  })
}

test "the teacher watches the answers come in, closes the round and sees the scores"
    with test_tabs {
  play(() => {
    Played { room, round, ann, ben2, cy1, .. } = answered_quiz()
    (desk, tab) = (room.teacher.open_tab("/rounds/{round}"), ann.open_tab("/rounds/{round}"))
    expect desk.texts(css(".stats dd")) == ["0 of 4", "10 of 15"]
    expect desk.texts(css(".score")) == ["2 of 3", "2 of 3", "3 of 4", "3 of 5"]
    tab.click(in_row("C1", "Yes"))
    expect becomes_true(10s, () => desk.texts(css(".stats dd")) == ["1 of 4", "11 of 15"])

    desk.click("Close the round")
    desk.click("Close it")
    expect becomes_true(10s, () => tab.texts(css(".big-score")) == ["2 of 3", "4 of 6"])
    expect desk.texts(css(".stats dd")) == ["2 of 5", "7 of 11"]
    expect desk.texts(css("td:nth-child(2) .score")) == ["2 of 3", "2 of 3", "2 of 4", "1 of 5"]
    expect desk.texts(css("td:nth-child(3) .score")) == ["4 of 6", "4 of 6", "1 of 6", "0 of 3"]
    expect desk.texts(in_row("di", css(".percent"))) == ["20%", "0%"]

    desk.click(css("th button", text: "Answering"))
    expect desk.texts(css("td:nth-child(2) .percent")) == ["20%", "50%", "67%", "67%"]
    desk.click("Questions and keys")
    numbers = [ben2, cy1].map(it => room.number_of(round, it))
    expect by_prompt(desk, ".byline")[3..]
      == ["Question {numbers[0]} · ben", "Question {numbers[1]} · cy"]
  })
}

test "the gradebook adds up the closed rounds, and only the teacher gets it" with test_tabs {
  play(() => {
    Played { room, ann, di, .. } = closed_round()
    for topic in ["Genes", "Still open"] {
      round = room.start_round(topic)
      question = room.approved(di, round, "D1")
      room.open_quiz(round)
      give(ann, [(question, a)])
      if topic == "Genes" { room.close(round) }
    }

    desk = room.teacher.open_tab("/classes/{room.id}?tab=gradebook")
    expect desk.is_visible("Totals over 2 closed rounds")
    expect desk.texts(css("td:nth-child(2) .score")) == ["2 of 4", "2 of 4", "2 of 5", "1 of 5"]
    expect desk.texts(css("td:nth-child(3) .score")) == ["4 of 12", "4 of 12", "0 of 9", "1 of 9"]
    desk.click(css("th button", text: "Writing"))
    expect desk.texts(css("td .name")) == ["cy", "di", "ann", "ben"]

    lines = downloaded_cells(desk).map(row => row.join("|"))
    expect lines.size == 9 and lines[1] == "Cells|ann|ann@example.com|1|3|4|6"
    expect lines[8] == "Genes|di|di@example.com|0|0|1|6"
    expect ann.send(Server.results.gradebook(room.id)) fails e and e.kind is :forbidden
  })
}
