import tasks
import test_tabs { BrowserTab, css }
import server/scenarios { TestClient, becomes_true, kill, start, wait }
import ./account { signed_in }
import ./classroom {
  Classroom, Disputed, Played, Quiz, a, all_sent_to, b, challenge, closed_dispute, closed_round,
  expect_only_good_reasons, give, open_dispute, opened_quiz, scores_seen_by, seen_by, with_a,
}
import ./disputes
import ./main { play }
import ./results
import ./review

with scenarios

// Each challenge that the teacher sees on a question, with the student's answer.
fn received(room: Classroom, round_id: Str, question_id: Str) -> List<(Text, Int?, Text)> {
  room.dispute(round_id, question_id).challenges
    .map(it => ("{it.name} {it.email}", it.chosen, it.reason))
}

test "a challenge waits for the closing, changes no score, and only the teacher is told of it" {
  play(() => {
    Disputed { room, round, ann, ben, cy, di, anns, bens } = open_dispute()
    expect challenge(cy, anns) fails e
      and e.message == "A question can't be challenged until the round has closed."

    room.close(round)
    before = (all_sent_to(ann, room, round), all_sent_to(ben, room, round))
    challenge(di, anns, "So is B.")
    challenge(cy, anns, "B is right.")
    expect scores_seen_by(room.teacher, round) == with_a
    expect (all_sent_to(ann, room, round), all_sent_to(ben, room, round)) == before
    expect cy.send(Server.challenges.mine(round)).map(it => it.reason) == ["B is right."]
    expect received(room, round, anns)
      == [("cy cy@example.com", b, "B is right."), ("di di@example.com", b, "So is B.")]
    expect received(room, round, bens).is_empty()
    expect cy.send(Server.disputes.list(round)) fails e and e.kind is :forbidden
  })
}

test "a student has one challenge on a question, and can withdraw it and make another" {
  play(() => {
    Disputed { room, round, ann, bens, .. } = closed_dispute()
    challenge(ann, bens, "First.")
    expect challenge(ann, bens, "Second.") fails e and e.message.starts_with("You've already")
    withdrawing = Server.challenges.withdraw(seen_by(ann, round, bens))
    ann.send(withdrawing)
    expect received(room, round, bens).is_empty()
    expect ann.send(withdrawing) fails e and e.kind is :not_found

    challenge(ann, bens, "First.")
    expect ann.send(withdrawing) fails e and e.message.contains("changed")
    expect received(room, round, bens) == [("ann ann@example.com", a, "First.")]
  })
}

test "a student can challenge their own question or one they skipped, but only one that counts" {
  play(() => {
    Quiz { room, round, ann, ann1, ann2, ben1, ben2, .. } = opened_quiz()
    room.close(round)
    room.teacher.send(Server.review.void_question(ben2, "Faulty."))
    for id in [ann1, ben1] {
      challenge(ann, id, "é".repeat(500))
      expect room.dispute(round, id).challenges.map(it => (it.is_author, it.chosen))
        == [(id == ann1, none)]
    }

    expect challenge(ann, ann2) fails e and e.message == "That question isn't in the quiz."
    expect challenge(ann, ben2) fails e and e.message == "That question has already been voided."
  })
}

test "a challenge needs a reason, and a student who was scored and is still in the class" {
  play(() => {
    Disputed { room, round, cy, di, anns, .. } = closed_dispute()
    expect_only_good_reasons(cy, Server.challenges.make(anns, "REASON"))
    expect challenge(room.enroll("ed"), anns) fails e
      and e.message.starts_with("You have no scores")
    expect challenge(room.teacher, anns) fails e and e.kind is :forbidden
    room.remove("di")
    expect challenge(di, anns) fails e and e.kind is :not_found
    expect received(room, round, anns).is_empty()

    room.let_in(di, "di")
    challenge(di, anns)
    withdrawing = Server.challenges.withdraw(seen_by(di, round, anns))
    room.remove("di")
    for person in [di, cy, room.teacher] { expect person.send(withdrawing) fails _ }
    expect received(room, round, anns) == [("di di@example.com", b, "B is right.")]
  })
}

// ## Settling

// What became of a student's challenge, as they're told.
fn fate(student: TestClient, round_id: Str, question_id: Str) -> Text {
  settlement = seen_by(student, round_id, question_id).value.settlement else return "open"
  "{settlement.ruling.name}: {settlement.reason}"
}

fn open_count(room: Classroom, round_id: Str) -> Int {
  room.teacher.send(Server.disputes.list(round_id)).sum(it => it.standing.open.size)
}

test "each ruling settles a question's open challenges, and no later one rewrites them" {
  play(() => {
    Disputed { room, round, ann, ben, cy, di, anns, bens } = closed_dispute()
    for student in [copy cy, copy di] { challenge(student, anns) }
    challenge(ann, bens)
    room.correct(round, anns, [a, b], "B is right too.")
    expect [fate(cy, round, anns), fate(di, round, anns), fate(ann, round, bens)]
      == ["corrected: B is right too.", "corrected: B is right too.", "open"]
    expect ben.send(Server.challenges.mine(round)).is_empty()

    for choice in [b, a] { room.correct(round, anns, [choice]) }
    expect fate(cy, round, anns) == "corrected: B is right too."
    expect cy.send(Server.challenges.withdraw(seen_by(cy, round, anns))) fails e
      and e.message == "Your teacher has settled that challenge."
    expect challenge(cy, anns) fails e and e.message.starts_with("You've already")
    expect room.keep(round, anns) fails e and e.message == "That question has no open challenge."

    before = (all_sent_to(cy, room, round), all_sent_to(di, room, round))
    challenge(ben, bens)
    room.keep(round, bens, "See page 12.")
    expect fate(ann, round, bens) == "kept: See page 12."
      and fate(ben, round, bens) == "kept: See page 12."
    expect (all_sent_to(cy, room, round), all_sent_to(di, room, round)) == before
    expect scores_seen_by(room.teacher, round) == with_a

    challenge(di, bens, "It's dead.")
    room.remove("di")
    expect open_count(room, round) == 1
    expect received(room, round, bens)[2] == ("di di@example.com", a, "It's dead.")
    room.teacher.send(Server.review.void_question(bens, "Ambiguous."))
    expect open_count(room, round) == 0
    expect scores_seen_by(room.teacher, round)
      == ["ann 0/0 3/3", "ben 1/1 0/0", "cy 0/1 0/3", "di 0/1 0/3"]
    expect challenge(cy, bens) fails e and e.message.ends_with("already been voided.")
    expect room.correct(round, bens, [b]) fails e and e.message.ends_with("already been voided.")

    room.let_in(di, "di")
    kill()
    start([])
    expect fate(di, round, bens) == "voided: Ambiguous."
      and fate(ann, round, bens) == "kept: See page 12."
    challenge(ben, anns)
    expect fate(ben, round, anns) == "open"
  })
}

test "only the class's teacher keeps a key, and they give a reply" {
  play(() => {
    Disputed { room, round, ann, cy, anns, .. } = closed_dispute()
    challenge(cy, anns)
    keeping = Server.disputes.keep_key(room.standing(round, anns), "REASON")
    for student in [ann, copy cy] {
      expect student.send(keeping) fails e and e.kind is :forbidden
    }

    expect signed_in("admin").send(keeping) fails e and e.kind is :not_found
    expect_only_good_reasons(room.teacher, keeping)
    expect fate(cy, round, anns) == "open"
  })
}

type Meanwhile = another | withdrawn | made_again | kept | other_question

test "keeping or correcting is refused if that question's open challenges have changed" {
  (meanwhile, is_keeping) = (each(Meanwhile.all), each(true, false))
  play(() => {
    Disputed { room, round, cy, di, anns, bens, .. } = closed_dispute()
    challenge(cy, anns)
    seen = room.standing(round, anns)
    match meanwhile {
      :another => challenge(di, anns)
      :withdrawn | :made_again => cy.send(Server.challenges.withdraw(seen_by(cy, round, anns)))
      :kept => room.keep(round, anns)
      :other_question => challenge(di, bens)
    }

    if meanwhile is :made_again { challenge(cy, anns) }
    before = room.dispute(round, anns)
    reply = room.teacher.post_call(
      if is_keeping {
        Server.disputes.keep_key(seen, "No.")
      } else {
        Server.disputes.correct_key(seen, [b], "Yes.")
      }
    )

    expect reply.contains("has changed since") == (meanwhile is not :other_question)
    expect (room.dispute(round, anns) == before) == (meanwhile is not :other_question)
  })
}

test "when challenges race a ruling, it settles none unread, and leaves none on a voided question" {
  ruling = each(Ruling.all)
  play(() => {
    Disputed { room, round, cy, di, anns, .. } = closed_dispute()
    challenge(cy, anns)
    seen = room.standing(round, anns)
    deciding = match ruling {
      :corrected => Server.disputes.correct_key(seen, [b], "So.")
      :kept => Server.disputes.keep_key(seen, "So.")
      :voided => Server.review.void_question(anns, "So.")
    }

    withdrawing = Server.challenges.withdraw(seen_by(cy, round, anns))
    simulate(only: [], () => {
      are_accepted = tasks
        .map_index(4, i => match i {
          0 => room.teacher.post_call(deciding)
          1 => cy.post_call(withdrawing)
          else => di.post_call(Server.challenges.make(anns, "Me too."))
        })
        .map(reply => reply.status() == 200)

      (is_decided, is_withdrawn) = (are_accepted[0], are_accepted[1])
      made = are_accepted[2..].count(it => it)
      if not is_withdrawn { expect fate(cy, round, anns) == "{ruling.name}: So." }
      if ruling is :voided {
        expect is_decided and made <= 1 and open_count(room, round) == 0
      } else {
        expect is_decided != is_withdrawn and made == 1 and fate(di, round, anns) == "open"
      }
    })
  })
}

// ## Through the page

fn challenge_by_form(tab: BrowserTab, number: Str, reason: Str) {
  tab.click("Challenge question {number}")
  tab.type("What's wrong with it?", reason)
  tab.click("Send the challenge")
}

test "a student challenges a question, withdraws, tries again and sees how it was settled"
    with test_tabs {
  (ruling, shown) = each<(Ruling, Text)>(
    (:corrected, "Settled by correcting the key: See page 12."),
    (:voided, "Settled by voiding the question: See page 12."),
    (:kept, "Settled by keeping the key: See page 12."),
  )
  play(() => {
    Disputed { room, round, ann, ben, bens, .. } = closed_dispute()
    (tab, authors) = (ann.open_tab("/rounds/{round}"), ben.open_tab("/rounds/{round}"))
    number = room.number_of(round, bens)
    withdraw = "Withdraw your challenge to question {number}"
    challenge_by_form(tab, number, "First.")
    expect tab.texts(css("#question-{number} .challenge.open .reason")) == ["First."]
    expect not tab.is_visible("Challenge question {number}") and tab.count(css("dialog")) == 0
    tab.click(withdraw)
    expect tab.count(css(".challenge")) == 0
    challenge_by_form(tab, number, "Second.")

    match ruling {
      :corrected => room.correct(round, bens, [b], "See page 12.")
      :voided => room.teacher.send(Server.review.void_question(bens, "See page 12."))
      :kept => room.keep(round, bens, "See page 12.")
    }

    expect becomes_true(10s, () => tab.texts(css(".challenge p")) == ["Second.", shown])
    expect not tab.is_visible(withdraw) and not tab.is_visible("Challenge question {number}")
    expect authors.count(css(".challenge")) == 0 and not authors.received_text().contains("Second.")
    expect authors.is_visible("Challenge question {number}") == (ruling is not :voided)
    expect not room.enroll("ed").open_tab("/rounds/{round}").has_text(css("main"), "Challenge")
  })
}

fn challenges_tab(room: Classroom, round_id: Str) -> BrowserTab {
  desk = room.teacher.open_tab("/rounds/{round_id}")
  desk.click(css("[role=tab]:nth-child(3)"))
  desk
}

test "the teacher sees the most challenged questions first, and ties by number" with test_tabs {
  play(() => {
    Played { room, round, ann, ben, di, .. } = closed_round()
    desk = challenges_tab(room, round)
    expect desk.is_visible("There are no open challenges.")

    ids = room.teacher.send(Server.results.of_round(round)).questions.map(it => it.submission.id)
    for student in [copy ann, copy ben] { challenge(student, ids[4]) }
    room.keep(round, ids[4])
    for number in [5, 4, 2] { challenge(di, ids[number - 1]) }
    challenge(ann, ids[3])
    wait(5s)
    expect desk.texts(css(".byline")).map(it => it.first_bytes(10))
      == ["Question 4", "Question 2", "Question 5"]
    expect desk.texts(css(".open-count"))
      == ["2 open challenges", "1 open challenge", "1 open challenge"]
    expect desk.texts(css("[role=tab] .badge")) == ["4"]
    expect desk.count(css("#question-5 .settlement")) == 2
  })
}

test "a reply stays typed when another challenge comes in, and then settles both" with test_tabs {
  play(() => {
    Disputed { room, round, ann, ben, bens, .. } = closed_dispute()
    challenge(ann, bens, "Viruses aren't.")
    desk = challenges_tab(room, round)
    expect desk.texts(css(".challenge :is(.name, .email, .answer, .reason)"))
      == ["ann", "ann@example.com", "Picked A", "Viruses aren't."]
    desk.click("Keep the key of question {room.number_of(round, bens)}")
    desk.type("Your reply", "See page 12.")
    challenge(ben, bens, "I slipped.")
    wait(each(0s, 5s))
    desk.click("Keep the key")
    expect desk.has_text(css("dialog"), "has changed since") and open_count(room, round) == 2
    expect desk.texts(css("dialog .answer, .changed")) == [
      "Picked A",
      "Wrote it",
      "ben (ben@example.com) has challenged it since you began: I slipped.",
    ]
    expect desk.value("Your reply") == "See page 12."

    desk.click("Keep the key")
    for student in [ann, ben] { expect fate(student, round, bens) == "kept: See page 12." }
    expect desk.count(css("dialog")) == 0 and desk.is_visible("There are no open challenges.")
  })
}

test "if the last challenge is withdrawn meanwhile, correcting is stopped once and voiding isn't"
    with test_tabs {
  is_voiding = each(false, true)
  play(() => {
    Disputed { room, round, cy, anns, .. } = closed_dispute()
    challenge(cy, anns)
    (desk, number) = (challenges_tab(room, round), room.number_of(round, anns))
    if is_voiding {
      desk.click("Void question {number}")
      desk.type("What's wrong with it?", "Faulty.")
    } else {
      desk.click("Correct question {number}")
      desk.click("B is right")
      desk.type("Why are you correcting it?", "B is right too.")
    }

    cy.send(Server.challenges.withdraw(seen_by(cy, round, anns)))
    wait(5s)
    if not is_voiding {
      desk.click("Save the correction")
      expect scores_seen_by(room.teacher, round) == with_a
      expect desk.texts(css(".changed"))
        == ["The challenge by cy (cy@example.com) has been withdrawn since you began."]
    }

    desk.click(if is_voiding { "Void it" } else { "Save the correction" })
    expect scores_seen_by(cy, round) == [if is_voiding { "cy 1/1 0/3" } else { "cy 2/2 0/3" }]
  })
}

test "a challenge that's kept during a correction stays kept, and a voided card tells of it all"
    with test_tabs {
  play(() => {
    room = Classroom()
    (ann, ben, cy) = (room.enroll("ann"), room.enroll("ben"), room.enroll("cy"))
    round = room.start_round("Cells", quota: 1)
    question = room.approved(ann, round, "Which?")
    room.open_quiz(round)
    give(ben, [(question, a)])
    room.close(round)
    challenge(cy, question)

    (desk, other) = (challenges_tab(room, round), challenges_tab(room, round))
    desk.click("Correct question 1")
    expect desk.texts(css("dialog .answer")) == ["Didn't answer"]
    desk.click("B is right")
    desk.type("Why are you correcting it?", "B too.")
    other.click("Keep the key of question 1")
    other.type("Your reply", "No.")
    other.click("Keep the key")
    wait(5s)
    expect desk.texts(css(".changed"))
      == ["The challenge by cy (cy@example.com) has been settled since you began."]

    desk.click("Save the correction")
    expect room.dispute(round, question).standing.right_choices == [a]
    expect desk.has_text(css("dialog"), "has changed since")
    expect desk.value("Why are you correcting it?") == "B too."
    desk.click("Save the correction")
    expect room.dispute(round, question).standing.right_choices == [a, b]
    expect fate(cy, round, question) == "kept: No."

    room.teacher.send(Server.review.void_question(question, "Unclear."))
    tab = ben.open_tab("/rounds/{round}")
    expect tab.texts(css("article :is(p.alert, .correction, .authors-key, .tally)")) == [
      "Voided: Unclear.",
      "The key was corrected: B too.",
      "Its author had marked A.",
      "It doesn't count for anyone.",
    ]
    expect tab.texts(css(".right .letter")) == ["A", "B"]
    expect tab.texts(css(".choice:has(.yours) .letter")) == ["A"]
    expect tab.count(css("article button")) == 0
    expect tab.texts(css(".big-score")) == ["0 of 0", "0 of 3"]
  })
}

test "the home screen, the list of rounds and the gradebook follow the open challenges"
    with test_tabs {
  play(() => {
    Disputed { room, round, ann, cy, di, anns, .. } = closed_dispute()
    (home, rounds, book) = (
      room.teacher.open_tab("/"),
      room.teacher.open_tab("/classes/{room.id}"),
      room.teacher.open_tab("/classes/{room.id}?tab=gradebook"),
    )
    expect home.count(css(".round-card")) == 0 and book.count(css(".alert")) == 0
    for student in [copy cy, copy di] { challenge(student, anns) }
    wait(5s)
    for tab in [copy home, copy rounds] { expect tab.texts(css(".to-do")) == ["2 open challenges"] }
    expect book.texts(css(".alert"))
      == ["These scores may change, since you have 2 open challenges to settle."]
    for student in [ann, cy] { expect student.open_tab("/").count(css(".round-card")) == 0 }

    room.correct(round, anns, [a, b], "B is right too.")
    wait(5s)
    expect home.count(css(".round-card")) == 0 and rounds.count(css(".to-do")) == 0
    expect book.count(css(".alert")) == 0
    expect book.texts(css("td:nth-child(2) .score")) == ["1 of 1", "1 of 1", "2 of 2", "2 of 2"]
  })
}
