// What happens when people act at once, screens fall behind, or the network or the server fails.
import calls { Edit }
import tasks
import test_tabs { css, in_row }
import server/scenarios { becomes_true, kill, start, wait }
import ./classroom {
  Classroom, Played, Quiz, a, all_scores, b, closed_round, opened_quiz, plan_for, scores_seen_by,
  wording_of, write, written_quiz,
}
import ./main { play }
import ./quiz
import ./review
import ./rounds
import ./writing

with scenarios

test "of four questions that a student sends at once, just the two asked for get in" {
  play(() => {
    Quiz { room, round, .. } = written_quiz()
    cy = room.enroll("cy")
    simulate(only: [], () => {
      replies =
        tasks.map_index(4, i => cy.post_call(Server.writing.hand_in(round, wording_of("C{i}"))))
      expect replies.count(reply => reply.status() == 200) == 2
      expect cy.send(Server.writing.mine(round)).size == 2
    })
  })
}

test "when a question races the lowering or deleting of its round, just one of them happens" {
  is_deleting = each(false, true)
  play(() => {
    room = Classroom()
    (ann, round) = (room.enroll("ann"), room.start_round("Cells"))
    if not is_deleting { _ = write(ann, round, "A1") }
    fewer = Edit.of(plan_for("Cells"), plan_for("Cells", quota: 1))
    simulate(only: [], () => {
      replies = tasks.map_index(2, i => if i == 0 {
        ann.post_call(Server.writing.hand_in(round, wording_of("A2")))
      } else if is_deleting {
        room.teacher.post_call(Server.rounds.delete(round))
      } else {
        room.teacher.post_call(Server.rounds.replan(round, fewer))
      })

      is_handed_in = replies[0].status() == 200
      expect (replies[1].status() == 200) != is_handed_in
      expect ann.post_call(Server.writing.mine(round)).contains("A2") == is_handed_in
      expect match (is_handed_in, is_deleting) {
        (true, true) => replies[1].contains("so this round can't be deleted")
        (true, false) => replies[1].contains("already handed in more than that")
        (false, true) => replies[0].contains("isn't in any of your classes")
        (false, false) => replies[0].contains("already handed in all the questions")
      }
    })
  })
}

test "when an edit races an approval, the edited question is never the one approved" {
  play(() => {
    Quiz { room, round, ann, ann2, .. } = written_quiz()
    approving = Server.review.approve(room.seen(round, ann2))
    revising = Server.writing.revise(ann2, Edit.of(wording_of("A2"), wording_of("Rude")))
    simulate(only: [], () => {
      replies = tasks.map_index(2, i => if i == 0 {
        room.teacher.post_call(approving)
      } else {
        ann.post_call(revising)
      })

      expect replies.count(reply => reply.status() == 200) == 1
      saved = room.seen(round, ann2).value
      expect (saved.status is :approved) == (saved.wording.prompt == "A2")
    })
  })
}

test "an answer that races the closing counts just if the student was told that it was saved" {
  play(() => {
    Quiz { room, round, ben, ann1, .. } = opened_quiz()
    (answering, closing) = (Server.quiz.answer(ann1, a), Server.rounds.close(round))
    simulate(only: [], () => {
      replies = tasks.map_index(2, i => if i == 0 {
        ben.post_call(answering)
      } else {
        room.teacher.post_call(closing)
      })

      points = if replies[0].status() == 200 { 1 } else { 0 }
      expect scores_seen_by(ben, round) == ["ben {points}/1 0/0"]
    })
  })
}

test "a question is handed in once, even if the server crashes or its disk fails" {
  play(() => {
    Quiz { room, round, .. } = written_quiz()
    cy = room.enroll("cy")
    same_call = cy.with_header("idempotency-key", "first-question")
    typed = wording_of("C1", key: b)
    handing_in = Server.writing.hand_in(round, typed)
    _ = simulate(() => same_call.post_call(handing_in))
    _ = same_call.send(handing_in)
    expect cy.send(Server.writing.mine(round)).map(it => it.wording) == [typed]
  })
}

test "the scores are the same after a restart" {
  play(() => {
    Played { room, round, .. } = closed_round()
    kill()
    start([])
    expect scores_seen_by(room.teacher, round) == all_scores
  })
}

// ## Through the page

test "a question is handed in once, whatever the network does" with test_tabs {
  play(() => {
    Quiz { room, round, .. } = written_quiz()
    tab = room.enroll("cy").open_tab("/rounds/{round}")
    tab.type("Question", "Is a virus a cell?")
    tab.type("Choice A", "Yes")
    tab.type("Choice B", "No")
    tab.click("B is right")
    tab.set_network(each(:lost_request(1), :lost_reply(1), :repeat(5s)))
    tab.click("Hand in")
    wait(45s)
    expect tab.texts(css(".prompt")) == ["Is a virus a cell?"]
  })
}

test "an answer that can't be saved goes back, and the student is told" with test_tabs {
  play(() => {
    Quiz { round, ben, ann1, .. } = opened_quiz()
    ben.send(Server.quiz.answer(ann1, b))
    tab = ben.open_tab("/rounds/{round}")
    tab.set_network(:offline)
    tab.click("Yes")
    expect tab.is_checked("Yes") and tab.is_visible("Saving")
    wait(1m)
    expect tab.is_checked("No") and tab.has_text(css("body"), "The server can't be reached")
  })
}

test "a student whose answer arrives after the closing is told so" with test_tabs {
  play(() => {
    Quiz { room, round, ben, .. } = opened_quiz()
    tab = ben.open_tab("/rounds/{round}")
    tab.set_network(:late_request(2s))
    tab.click("Yes")
    room.close(round)
    expect becomes_true(10s, () => tab.has_text(css("body"), "This round has closed."))
    expect becomes_true(10s, () => tab.is_visible("You didn't answer"))
  })
}

test "Approve is stopped once if the question changed on the teacher's screen" with test_tabs {
  play(() => {
    Quiz { room, round, ann, ann2, .. } = written_quiz()
    desk = room.teacher.open_tab("/rounds/{round}")
    _ = ann.send(Server.writing.revise(ann2, Edit.of(wording_of("A2"), wording_of("Changed"))))
    wait(5s)
    desk.click(in_row("Changed", "Approve"))
    expect desk.has_text(css("body"), "has changed since")
    expect room.seen(round, ann2).value.status is :waiting
    desk.click(in_row("Changed", "Approve"))
    expect room.seen(round, ann2).value.status is :approved
  })
}
