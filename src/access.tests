import calls { Edit, Seen }
import server/access_test { Customer }
import server/scenarios { Reply, TestClient, anonymous, wait }
import server/two_worlds
import ./account { joined, signed_in }
import ./challenges
import ./classes
import ./classroom {
  Classroom, Quiz, a, b, challenge, opened_quiz, plan_for, seen_by, wording_of, write, written_quiz,
}
import ./disputes
import ./excuses
import ./main { play }
import ./people { invited }
import ./quiz
import ./review
import ./roster
import ./rounds { Stage }
import ./writing { Wording }

// ## Accounts

const account_routes =
  "/_calls/account/* /_calls/people/* /_calls/reset/* /_calls/session /_calls/sign_out"

// This fails if a user can see or change what's another's, or use what's only for teachers. It
// finds each export by itself.
test "each route for accounts keeps users apart" with scenarios {
  set_time_limit(5m)
  access_test.run(play, set_up_users, [
    :shared("/_calls/account/join"),
    :shared("/_calls/reset/*"),
    :untested("/_calls/* except {account_routes}"),  // The test of classes, below, has these.
  ])
}

// This plays a scene twice, changing only a secret, and fails if any route then sends an outsider
// something different.
test "only teachers can tell what a student's email address is" with scenarios {
  set_time_limit(5m)
  two_worlds.run(play, worlds => {
    (admin, (bo, _)) = (signed_in("admin"), invited("bo"))
    _ = worlds.secretly_either(
      owner: admin,
      outsiders: [bo, anonymous()],
      () => admin.post_call(Server.people.invite("Ann", "ann@example.com", :student)),
      () => admin.post_call(Server.people.invite("Ann", "amy@example.com", :student)),
    )
  })
}

// List what a lower role may use after `except`, so that a route that's added later is refused too.
const only_for_admins = """
  /_calls/people/* except /_calls/people/list /_calls/people/invite /_calls/people/withdraw
  /_calls/people/set_disabled
  """

// This is called for each of two users, on one server. If the test can't make an export work, it
// prints a line to add here, and a release waits for that.
fn set_up_users(name: Str) -> Customer {
  (user, signed_out, admin) = (joined(name), joined("old-{name}"), signed_in("admin"))
  expect signed_out.post("/_calls/sign_out", "").status() == 204
  ((clerk, _), (leaver, leaver_id)) =
    (invited("clerk-{name}", :teacher), invited("left-{name}", :teacher))
  Customer {
    people: [user],
    staff: [copy admin, copy clerk],  // They may see every user's data.
    staff_only: ["/_calls/people/*", "/_calls/account/rename"],
    refused: [(signed_out, "/_calls/account/my_name"), (clerk, only_for_admins)],
    leavers: [(leaver, admin.new_call(Server.people.set_disabled(leaver_id, true)))],
  }
}

// ## Classes

test "each other route keeps classes apart, and students out of what's the teacher's"
    with scenarios {
  set_time_limit(10m)
  access_test.run(play, set_up_class, [
    :untested(account_routes),  // The test of accounts, above, has these.

    // Anyone who has a class's code may ask to join, even after being removed, and then sees its
    // name and teacher. roster.tests checks that they see no more.
    :shared_input("/_calls/roster/ask_to_join", "code"),
    :outlives_removal("/_calls/classes/mine"),
  ])
}

const not_for_students = """
  /_calls/* except {account_routes} /_calls/classes/mine /_calls/classes/one /_calls/quiz/*
  /_calls/results/of_round /_calls/roster/ask_to_join /_calls/rounds/list /_calls/rounds/one
  /_calls/rounds/under_way /_calls/writing/* /_calls/challenges/*
  """

// Makes a class with a round in each stage, and one that's empty. The test reads the oldest, so
// that's the closed one, which has the most to show.
fn set_up_class(name: Str) -> Customer {
  room = Classroom(teacher_name: name, name: "Class of {name}")
  (ann, ben, leaver) =
    (room.enroll("ann-{name}"), room.enroll("ben-{name}"), room.enroll("left-{name}"))
  for stage in Stage.all.reversed() {
    round_id = room.start_round("Round of {name}")
    room.take_excuse_back(round_id, "ann-{name}")
    room.excuse(round_id, "left-{name}")
    if stage is :writing { work_on_drafts(room, ann, round_id, "Draft of {name}") }
    question_id = room.approved(ann, round_id, "Question of {name}")
    if stage is :writing { continue }
    room.open_quiz(round_id)
    _ = ben.send(Server.quiz.sheet(round_id))
    ben.send(Server.quiz.answer(question_id, a))
    if stage is :answering { continue }
    room.close(round_id)
    dispute(room, ann, ben, round_id, question_id, "Challenge of {name}")
  }

  _ = room.start_round("Empty round of {name}")
  removal = room.teacher.new_call(Server.roster.remove(room.id, room.id_of("left-{name}")))
  Customer {
    people: [room.teacher, ann, ben],
    refused: [(ben, not_for_students)],
    leavers: [(leaver, removal)],
  }
}

// The test can't make up these calls by itself, and copies them from here.
fn work_on_drafts(room: Classroom, author: TestClient, round_id: Str, prompt: Str) {
  author.send(Server.writing.withdraw(room.seen(round_id, write(author, round_id, prompt))))
  id = write(author, round_id, prompt)
  room.teacher.send(Server.review.send_back(room.seen(round_id, id), "Too vague."))
  _ = author.send(Server.writing.revise(id, Edit.of(wording_of(prompt), wording_of(prompt))))
  _ = author.send(Server.writing.mine(round_id))
}

// Nor these. It leaves one challenge settled and one open.
fn dispute(
  room: Classroom,
  first: TestClient,
  second: TestClient,
  round_id: Str,
  id: Str,
  reason: Str,
) {
  room.correct(round_id, id, [b, a])
  challenge(first, id, reason)
  room.keep(round_id, id)
  challenge(second, id, reason)
  second.send(Server.challenges.withdraw(seen_by(second, round_id, id)))
  challenge(second, id, reason)
}

// ## Secrets

// two_worlds can't always make up these calls, so a scene ends with its outsider trying them.
fn pry(outsider: TestClient, room: Classroom, round_id: Str, question_id: Str) {
  (wording, plan) = (room.seen(round_id, question_id).value.wording, plan_for("Cells"))
  _ = outsider.post_call(Server.classes.rename(room.id, Edit.of("Biology", "Botany")))
  _ = outsider.post_call(Server.quiz.answer(question_id, a))
  _ = outsider.post_call(Server.rounds.close(round_id))
  _ = outsider.post_call(Server.rounds.open_quiz(room.lineup(round_id)))
  _ = outsider.post_call(Server.rounds.replan(round_id, Edit.of(plan, plan)))
  _ = outsider.post_call(Server.writing.revise(question_id, Edit.of(wording, wording)))
  _ = outsider.post_call(Server.challenges.make(question_id, "Whose is it?"))
  student_id = room.teacher.send(Server.roster.list(room.id)).students[0].id
  _ = outsider.post_call(Server.excuses.set_excused(round_id, student_id, true))
}

test "before closing, a classmate can't tell what a key is, even by answering" with scenarios {
  set_time_limit(5m)
  is_open = each(false, true)
  two_worlds.run(play, worlds => {
    Quiz { room, round: round_id, ann, ben, ann2, .. } = written_quiz()
    first = wording_of("A2")
    second = Wording { ..first, right_choice: b, explanation: "For another reason." }
    _ = worlds.secretly_either(
      owner: ann,
      outsiders: [ben],
      () => ann.post_call(Server.writing.revise(ann2, Edit.of(first, first))),
      () => ann.post_call(Server.writing.revise(ann2, Edit.of(first, second))),
    )

    room.teacher.send(Server.review.approve(room.seen(round_id, ann2)))
    if is_open {
      room.open_quiz(round_id)
      ben.send(Server.quiz.answer(ann2, a))
    }
  })
}

test "before closing, not even its author can tell how a question is being answered"
    with scenarios {
  set_time_limit(5m)
  two_worlds.run(play, worlds => {
    Quiz { room, round: round_id, ann, ben, ann1, .. } = opened_quiz()
    cy = room.enroll("cy")
    _ = worlds.secretly(
      owner: ben,
      outsiders: [ann, cy],
      () => ben.post_call(Server.quiz.answer(ann1, a)),
    )

    for outsider in [ann, cy] { pry(outsider, room, round_id, ann1) }
  })
}

test "a student can never tell which classmate wrote a question" with scenarios {
  set_time_limit(10m)
  stage = each(Stage.all)
  two_worlds.run(play, worlds => {
    room = Classroom()
    (ann, ben, cy) = (room.enroll("ann"), room.enroll("ben"), room.enroll("cy"))
    round_id = room.start_round("Cells")
    handing_in = Server.writing.hand_in(round_id, wording_of("Whose?"))
    _ = worlds.secretly_either(
      owner: room.teacher,
      outsiders: [cy],
      () => ann.post_call(handing_in),
      () => ben.post_call(handing_in),
    )

    id = room.teacher.send(Server.review.list(round_id))[0].submission.id
    room.teacher.send(Server.review.approve(room.seen(round_id, id)))
    if stage is not :writing { room.open_quiz(round_id) }
    _ = cy.post_call(Server.quiz.answer(id, a))
    _ = cy.post_call(Server.review.void_question(id, "Whose is it?"))
    if stage is :closed { room.close(round_id) }
    pry(cy, room, round_id, id)
  })
}

fn hand_in_after(delay: Duration, first: TestClient, second: TestClient, round_id: Str) -> Reply {
  wait(delay)
  _ = write(first, round_id, "When?")
  second.post_call(Server.writing.hand_in(round_id, wording_of("When?")))
}

// A student can see who is typing when, so the time would give the author away. The authors change
// places too, so that the teacher's list differs, which two_worlds needs.
test "a student can never tell when a classmate's question was handed in" with scenarios {
  set_time_limit(10m)
  is_closed = each(false, true)
  two_worlds.run(play, worlds => {
    room = Classroom()
    (ann, ben, cy) = (room.enroll("ann"), room.enroll("ben"), room.enroll("cy"))
    round_id = room.start_round("Cells")
    _ = worlds.secretly_either(
      owner: room.teacher,
      outsiders: [cy],
      () => hand_in_after(2s, ann, ben, round_id),
      () => hand_in_after(1s, ben, ann, round_id),
    )

    for listed in room.teacher.send(Server.review.list(round_id)) {
      room.teacher.send(Server.review.approve(Seen.of(listed.submission)))
    }

    room.open_quiz(round_id)
    for asked in cy.send(Server.quiz.sheet(round_id)) { cy.send(Server.quiz.answer(asked.id, a)) }

    if is_closed { room.close(round_id) }
    pry(cy, room, round_id, cy.send(Server.quiz.sheet(round_id))[0].id)
  })
}

// The results show each question's note, so one of these is mended and gets into the quiz.
test "a classmate can never tell why a question was sent back" with scenarios {
  set_time_limit(10m)
  (stage, is_mended) =
    each<(Stage, Bool)>((:writing, false), (:answering, false), (:closed, false), (:closed, true))
  two_worlds.run(play, worlds => {
    Quiz { room, round: round_id, ann, ben, ann2, .. } = written_quiz()
    seen = room.seen(round_id, ann2)
    _ = worlds.secretly_either(
      owner: ann,
      outsiders: [ben],
      () => room.teacher.post_call(Server.review.send_back(seen, "B is right too.")),
      () => room.teacher.post_call(
        Server.review.send_back(seen, "Anyone could guess that it's A.")
      ),
    )

    _ = ann.send(Server.writing.mine(round_id))
    if is_mended {
      _ = ann.send(Server.writing.revise(ann2, Edit.of(wording_of("A2"), wording_of("A3"))))
      room.teacher.send(Server.review.approve(room.seen(round_id, ann2)))
    }

    if stage is not :writing { room.open_quiz(round_id) }
    _ = ben.post_call(Server.quiz.answer(ann2, a))
    if stage is :closed { room.close(round_id) }
    pry(ben, room, round_id, ann2)
  })
}

test "before closing, a classmate can't tell why a question was voided" with scenarios {
  set_time_limit(5m)
  two_worlds.run(play, worlds => {
    Quiz { room, round: round_id, ben, ann1, .. } = opened_quiz()
    _ = worlds.secretly_either(
      owner: room.teacher,
      outsiders: [ben],
      () => room.teacher.post_call(Server.review.void_question(ann1, "B is right too.")),
      () => room.teacher.post_call(Server.review.void_question(ann1, "C is right too.")),
    )

    pry(ben, room, round_id, ann1)
  })
}

test "after closing, a student can't tell which classmate got a question right" with scenarios {
  set_time_limit(5m)
  two_worlds.run(play, worlds => {
    Quiz { room, round: round_id, ann, ben, ann1, .. } = opened_quiz()
    cy = room.enroll("cy")
    for student in [copy ben, copy cy] { student.send(Server.quiz.answer(ann1, b)) }
    _ = worlds.secretly_either(
      owner: room.teacher,
      outsiders: [ann],
      () => ben.post_call(Server.quiz.answer(ann1, a)),
      () => cy.post_call(Server.quiz.answer(ann1, a)),
    )

    room.close(round_id)
    pry(ann, room, round_id, ann1)
  })
}

test "before closing, not even its author can tell that a key was corrected" with scenarios {
  set_time_limit(5m)
  two_worlds.run(play, worlds => {
    Quiz { room, round: round_id, ann, ben, ann1, .. } = opened_quiz()
    ben.send(Server.quiz.answer(ann1, b))
    correcting = Server.disputes.correct_key(room.standing(round_id, ann1), [b], "Typo.")
    _ = worlds.secretly(
      owner: room.teacher,
      outsiders: [ann, ben],
      () => room.teacher.post_call(correcting),
    )
    for outsider in [ann, ben] {
      _ = outsider.post_call(correcting)
      pry(outsider, room, round_id, ann1)
    }
  })
}

test "not even its author can tell that a question was challenged, or what the reply was"
    with scenarios {
  set_time_limit(10m)
  is_settled = each(false, true)
  two_worlds.run(play, worlds => {
    Quiz { room, round: round_id, ann, ben, ann1, .. } = opened_quiz()
    room.close(round_id)
    keeping = Server.disputes.keep_key(room.standing(round_id, ann1), "Is anyone there?")
    _ = worlds.secretly(owner: ben, outsiders: [ann], () => {
      reply = ben.post_call(Server.challenges.make(ann1, "B is right."))
      if is_settled { room.keep(round_id, ann1) }
      reply
    })

    _ = ann.post_call(keeping)
    pry(ann, room, round_id, ann1)
    ann.send(Server.challenges.withdraw(seen_by(ann, round_id, ann1)))
  })
}

// Even in the counts after closing, an excused student looks like one who skipped everything.
test "a student can never tell who else is excused" with scenarios {
  set_time_limit(10m)
  stage = each(Stage.all)
  two_worlds.run(play, worlds => {
    Quiz { room, round: round_id, ann, ben, ann1, .. } = written_quiz()
    ben_id = room.id_of("ben")
    if stage is not :writing { room.open_quiz(round_id) }
    _ = worlds.secretly(owner: room.teacher, outsiders: [ann], () => {
      _ = ben.post_call(Server.quiz.answer(ann1, a))
      room.teacher.post_call(Server.excuses.set_excused(round_id, ben_id, true))
    })

    if stage is :closed { room.close(round_id) }
    for is_excused in [true, false] {
      _ = ann.post_call(Server.excuses.set_excused(round_id, ben_id, is_excused))
    }

    pry(ann, room, round_id, ann1)
  })
}

fn join_and_write(room: Classroom, round_id: Str, mailbox: Str) -> Reply {
  (sam, _) = invited(mailbox, called: "Sam Lee")
  room.let_in(sam, mailbox)
  sam.post_call(Server.writing.hand_in(round_id, wording_of("Whose?")))
}

// Every account here has the same password, so the outsider could otherwise sign in as Sam.
test "a student can never tell what a classmate's address is" with scenarios {
  set_time_limit(10m)
  stage = each(Stage.all)
  two_worlds.run(play, except: ["POST /_calls/account/sign_in"], worlds => {
    room = Classroom()
    (cy, round_id) = (room.enroll("cy"), room.start_round("Cells"))
    _ = worlds.secretly_either(
      owner: room.teacher,
      outsiders: [cy],
      () => join_and_write(room, round_id, "sam.a"),
      () => join_and_write(room, round_id, "sam.b"),
    )

    id = room.teacher.send(Server.review.list(round_id))[0].submission.id
    room.teacher.send(Server.review.approve(room.seen(round_id, id)))
    if stage is not :writing { room.open_quiz(round_id) }
    _ = cy.post_call(Server.quiz.answer(id, a))
    _ = cy.post_call(Server.review.void_question(id, "Whose is it?"))
    if stage is :closed { room.close(round_id) }
    pry(cy, room, round_id, id)
  })
}
