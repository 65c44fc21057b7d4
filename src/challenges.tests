import server/scenarios { TestClient }
import ./classroom { Classroom }
import ./disputes {
  Disputed, a, all_sent_to, b, closed_dispute, expect_only_good_reasons, open_dispute, with_a,
}
import ./main { play }
import ./quiz { Quiz, opened_quiz }
import ./results { scores_seen_by }

with scenarios

pub fn challenge(student: TestClient, question_id: Str, reason: Str = "B is right.") {
  student.send(Server.challenges.make(question_id, reason))
}

// A student's challenge to a question, as they see it now.
pub fn seen_by(student: TestClient, round_id: Str, question_id: Str) -> Seen<OwnChallenge> {
  own = student.send(Server.challenges.mine(round_id))
  Seen.of(own.first_where(it => it.question_id == question_id) else panic("they have none"))
}

// Each challenge that the teacher sees on a question, with the student's answer.
pub fn received(room: Classroom, round_id: Str, question_id: Str) -> List<(Text, Int?, Text)> {
  room.dispute(round_id, question_id).challenges
    .map(it => ("{it.name} {it.email}", it.chosen, it.reason))
}

test "a challenge waits for the closing, changes no score, and only the teacher is told of it" {
  play(() => {
    Disputed { room, round, ann, ben, cy, di, anns, bens } = open_dispute()
    expect challenge(cy, anns) fails e
      and e.message == "A question can't be challenged until the round has closed."

    room.close(round)
    before = (all_sent_to(ann, room, round), all_sent_to(ben, room, round))
    challenge(di, anns, "So is B.")
    challenge(cy, anns, "B is right.")
    expect scores_seen_by(room.teacher, round) == with_a
    expect (all_sent_to(ann, room, round), all_sent_to(ben, room, round)) == before
    expect cy.send(Server.challenges.mine(round)).map(it => it.reason) == ["B is right."]
    expect received(room, round, anns)
      == [("cy cy@example.com", b, "B is right."), ("di di@example.com", b, "So is B.")]
    expect received(room, round, bens).is_empty()
    expect cy.send(Server.disputes.list(round)) fails e and e.kind is :forbidden
  })
}

test "a student has one challenge on a question, and can withdraw it and make another" {
  play(() => {
    Disputed { room, round, ann, bens, .. } = closed_dispute()
    challenge(ann, bens, "First.")
    expect challenge(ann, bens, "Second.") fails e and e.message.starts_with("You've already")
    withdrawing = Server.challenges.withdraw(seen_by(ann, round, bens))
    ann.send(withdrawing)
    expect received(room, round, bens).is_empty()
    expect ann.send(withdrawing) fails e and e.kind is :not_found

    challenge(ann, bens, "First.")
    expect ann.send(withdrawing) fails e and e.message.contains("changed")
    expect received(room, round, bens) == [("ann ann@example.com", a, "First.")]
  })
}

test "a student can challenge their own question or one they skipped, but only one that counts" {
  play(() => {
    Quiz { room, round, ann, a1, a2, b1, b2, .. } = opened_quiz()
    room.close(round)
    room.teacher.send(Server.review.void_question(b2, "Faulty."))
    for id in [a1, b1] {
      challenge(ann, id, "é".repeat(500))
      expect room.dispute(round, id).challenges.map(it => (it.is_author, it.chosen))
        == [(id == a1, none)]
    }

    expect challenge(ann, a2) fails e and e.message == "That question isn't in the quiz."
    expect challenge(ann, b2) fails e and e.message == "That question has already been voided."
  })
}

test "a challenge needs a reason, and a student who was scored and is still in the class" {
  play(() => {
    Disputed { room, round, cy, di, anns, .. } = closed_dispute()
    expect_only_good_reasons(cy, Server.challenges.make(anns, "REASON"))
    expect challenge(room.enroll("ed"), anns) fails e
      and e.message.starts_with("You have no scores")
    expect challenge(room.teacher, anns) fails e and e.kind is :forbidden
    room.remove("di")
    expect challenge(di, anns) fails e and e.kind is :not_found
    expect received(room, round, anns).is_empty()

    room.let_in(di, "di")
    challenge(di, anns)
    withdrawing = Server.challenges.withdraw(seen_by(di, round, anns))
    room.remove("di")
    for person in [di, cy, room.teacher] { expect person.send(withdrawing) fails _ }
    expect received(room, round, anns) == [("di di@example.com", b, "B is right.")]
  })
}
