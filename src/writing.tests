import test_tabs { css, in_row }
import server/scenarios
import ./classroom { Classroom, b, plan_for, wording_of, write }
import ./main { play }

with scenarios

test "a student can hand in as many questions as the round asks for, and no more" {
  play(() => {
    room = Classroom()
    (ann, ben, round) = (room.enroll("ann"), room.enroll("ben"), room.start_round("Cells"))
    _ = (write(ann, round, "A1"), write(ann, round, "A2"), write(ben, round, "B1"))
    expect write(ann, round, "A3") fails e and e.message.starts_with("You've already handed in all")
    ann.send(Server.writing.withdraw(Seen.of(ann.send(Server.writing.mine(round))[0])))
    _ = (write(ann, round, "A3"), write(ann, room.start_round("Genes"), "A4"))
    expect ann.send(Server.writing.mine(round)).map(it => it.wording.prompt) == ["A2", "A3"]
  })
}

test "twin choices are refused, whether they're handed in or made by an edit" {
  choices = each<List<state.ChoiceText>>(
    ["5 €", "5 €\u{200d}"],
    ["thế", "thế\u{200d}"],
    ["水", "水\u{200d}"],
    ["Rome", "Rome\u{200d}"],
    ["it’s", "it’\u{200c}s"],
    ["Rome", "Rome\u{2800}"],
  )
  play(() => {
    room = Classroom()
    (ann, round) = (room.enroll("ann"), room.start_round("Cells"))
    (id, twins) = (write(ann, round, "A1"), wording_of("A1", choices, key: b))
    expect ann.send(Server.writing.hand_in(round, twins)) fails e
      and e.message == "Two of the choices are the same."
    expect ann.send(Server.writing.revise(id, Edit.of(wording_of("A1"), twins))) fails e
      and e.message == "Two of the choices are the same."
  })
}

test "only a student of the class writes, and only its author changes a question" {
  play(() => {
    room = Classroom()
    (ann, ben, round) = (room.enroll("ann"), room.enroll("ben"), room.start_round("Cells"))
    id = write(ann, round, "A1")
    revising = Server.writing.revise(id, Edit.of(wording_of("A1"), wording_of("Spoiled")))
    withdrawing = Server.writing.withdraw(Seen.of(ann.send(Server.writing.mine(round))[0]))
    for other in [copy ben, copy room.teacher] {
      expect other.send(revising) fails e and e.message == "That isn't your question."
      expect other.send(withdrawing) fails e and e.message == "That isn't your question."
    }

    expect write(room.teacher, round, "T1") fails e and e.kind is :forbidden
    room.remove("ann")
    expect write(ann, round, "A2") fails e and e.kind is :not_found
    expect ann.send(revising) fails e and e.kind is :not_found
  })
}

test "a round can't be deleted or cut down from under its questions" {
  play(() => {
    room = Classroom()
    (ann, round) = (room.enroll("ann"), room.start_round("Cells"))
    _ = (write(ann, round, "A1"), write(ann, round, "A2"))
    fewer = Edit.of(plan_for("Cells"), plan_for("Cells", quota: 1))
    expect room.teacher.send(Server.rounds.replan(round, fewer)) fails e
      and e.message == "Someone has already handed in more than that."
    expect room.teacher.send(Server.rounds.delete(round)) fails e
      and e.message == "Students have handed in questions, so this round can't be deleted."
    _ = room.teacher.send(Server.rounds.replan(round, Edit.of(plan_for("Cells"), plan_for("Life"))))
  })
}

// ## Through the page

test "a student writes a question, is told what's missing, and hands it in" with test_tabs {
  play(() => {
    room = Classroom()
    tab = room.enroll("ann").open_tab("/rounds/{room.start_round("Cells")}")
    expect tab.is_visible("You've handed in 0 of 2")
    tab.type("Question", "What makes ATP?")
    tab.type("Choice A", "Nucleus")
    tab.type("Choice C", "Ribosome")
    tab.click("Add a choice")
    tab.type("Choice E", "Mitochondrion")
    tab.click("Hand in")
    expect tab.is_visible("Mark which choice is the right answer.")

    tab.click("E is right")
    tab.click("Hand in")
    expect tab.is_visible("You've handed in 1 of 2") and tab.is_visible("Waiting for review")
    expect tab.texts(css(".choice-text")) == ["Nucleus", "Ribosome", "Mitochondrion"]
    expect tab.texts(css(".right .choice-text")) == ["Mitochondrion"]
    expect tab.value("Question") == ""
  })
}

test "a student changes a key, and withdraws a question to make room" with test_tabs {
  play(() => {
    room = Classroom()
    (ann, round) = (room.enroll("ann"), room.start_round("Cells"))
    _ = (write(ann, round, "A1"), write(ann, round, "A2"))
    tab = ann.open_tab("/rounds/{round}")
    expect not tab.is_visible("Write a question")
    tab.click(in_row("A2", "Edit"))
    tab.click("C is right")
    tab.click("Hand in again")
    expect tab.texts(css(".right .choice-text")) == ["Yes", "Maybe"]

    tab.click(in_row("A1", "Withdraw"))
    tab.click("Withdraw it")
    expect tab.texts(css(".prompt")) == ["A2"] and tab.is_visible("Write a question")
  })
}

test "the form comes back blank after the last question is handed in and withdrawn" with test_tabs {
  play(() => {
    room = Classroom()
    (ann, round) = (room.enroll("ann"), room.start_round("Cells"))
    _ = write(ann, round, "A1")
    tab = ann.open_tab("/rounds/{round}")
    tab.type("Question", "A2")
    tab.type("Choice A", "Yes")
    tab.type("Choice B", "No")
    tab.click("B is right")
    tab.click("Hand in")
    tab.click(in_row("A2", "Withdraw"))
    tab.click("Withdraw it")
    expect tab.value("Question") == "" and not tab.is_checked("B is right")
  })
}
