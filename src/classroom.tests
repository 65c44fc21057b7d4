// Everything that the scenes about a class share: the class, what its people do, what they're sent,
// and some rounds to start from. A helper that only one file needs stays in that file.
import calls { Seen }
import csv
import test_tabs { BrowserTab }
import server/scenarios { TestClient, becomes_true }
import ./account { joined }
import ./challenges { OwnChallenge }
import ./classes
import ./disputes { Dispute, Standing }
import ./excuses
import ./people { invited }
import ./quiz
import ./results
import ./review
import ./roster
import ./rounds { Lineup, Plan }
import ./scoring { Score }
import ./state { ChoiceText }
import ./writing { Submission, Wording }

// ## A class

pub data Classroom { id: Text, teacher: TestClient }

pub fn Classroom.new(teacher_name: Str = "tess", name: Str = "Biology") -> Classroom {
  (teacher, _) = invited(teacher_name, :teacher)
  Classroom { id: teacher.send(Server.classes.create(name)), teacher }
}

pub fn Classroom.code(self) -> Text { @teacher.send(Server.roster.list(@id)).code }

pub fn Classroom.id_of(self, name: Str) -> Text {
  listed = @teacher.send(Server.roster.list(@id))
  everyone = listed.students + listed.waiting
  everyone.first_where(it => it.email == "{name}@example.com")?.id else panic("they aren't listed")
}

// Makes an account for a student, and lets them in.
pub fn Classroom.enroll(self, name: Str) -> TestClient {
  student = joined(name)
  @let_in(student, name)
  student
}

pub fn Classroom.let_in(self, student: TestClient, name: Str) {
  student.send(Server.roster.ask_to_join(@code()))
  @teacher.send(Server.roster.let_in(@id, @id_of(name)))
}

pub fn Classroom.remove(self, name: Str) { @teacher.send(Server.roster.remove(@id, @id_of(name))) }

// A class of four. They join in reverse order of name, so that a list which isn't sorted shows.
pub data Biology {
  room: Classroom,
  ann: TestClient,
  ben: TestClient,
  cy: TestClient,
  di: TestClient,
}

pub fn Biology.new() -> Biology {
  room = Classroom()
  (di, cy, ben, ann) =
    (room.enroll("di"), room.enroll("cy"), room.enroll("ben"), room.enroll("ann"))
  Biology { room, ann, ben, cy, di }
}

// ## Playing a round

pub fn plan_for(topic: Str, quota: Int = 2) -> Plan { Plan { topic, instructions: "", quota } }

// Returns the round's id.
pub fn Classroom.start_round(self, topic: Str, quota: Int = 2) -> Text {
  @teacher.send(Server.rounds.create(@id, plan_for(topic, quota)))
}

// These are the positions of choices A, B and C. A question's key is A unless a test gives another.
pub const a = 0
pub const b = 1
pub const c = 2

const usual_choices: List<ChoiceText> = ["Yes", "No", "Maybe"]

pub fn wording_of(prompt: Str, choices: [ChoiceText] = usual_choices, key: Int = a) -> Wording {
  Wording { prompt, choices, right_choice: key, explanation: "Because of {prompt}." }
}

// Returns the question's id.
pub fn write(
  author: TestClient,
  round_id: Str,
  prompt: Str,
  choices: [ChoiceText] = usual_choices,
  key: Int = a,
) -> Text {
  author.send(Server.writing.hand_in(round_id, wording_of(prompt, choices, key)))
}

// A question as the teacher sees it now.
pub fn Classroom.seen(self, round_id: Str, id: Str) -> Seen<Submission> {
  listed = @teacher.send(Server.review.list(round_id)).map(it => it.submission)
  Seen.of(listed.first_where(it => it.id == id) else panic("it isn't listed"))
}

// Has `author` write a question and the teacher approve it, and returns its id.
pub fn Classroom.approved(
  self,
  author: TestClient,
  round_id: Str,
  prompt: Str,
  choices: [ChoiceText] = usual_choices,
  key: Int = a,
) -> Text {
  id = write(author, round_id, prompt, choices, key)
  @teacher.send(Server.review.approve(@seen(round_id, id)))
  id
}

pub fn Classroom.lineup(self, round_id: Str) -> Seen<Lineup> {
  Seen.of(@teacher.send(Server.rounds.one(round_id)).lineup else panic("the teacher gets one"))
}

pub fn Classroom.open_quiz(self, round_id: Str) {
  @teacher.send(Server.rounds.open_quiz(@lineup(round_id)))
}

pub fn give(student: TestClient, answers: [(Text, Int)]) {
  for (question_id, choice) in answers { student.send(Server.quiz.answer(question_id, choice)) }
}

pub fn Classroom.close(self, round_id: Str) { @teacher.send(Server.rounds.close(round_id)) }

pub fn Classroom.excuse(self, round_id: Str, name: Str) {
  @teacher.send(Server.excuses.set_excused(round_id, @id_of(name), true))
}

pub fn Classroom.take_excuse_back(self, round_id: Str, name: Str) {
  @teacher.send(Server.excuses.set_excused(round_id, @id_of(name), false))
}

pub fn challenge(student: TestClient, question_id: Str, reason: Str = "B is right.") {
  student.send(Server.challenges.make(question_id, reason))
}

// A student's challenge to a question, as they see it now.
pub fn seen_by(student: TestClient, round_id: Str, question_id: Str) -> Seen<OwnChallenge> {
  own = student.send(Server.challenges.mine(round_id))
  Seen.of(own.first_where(it => it.question_id == question_id) else panic("they have none"))
}

pub fn Classroom.dispute(self, round_id: Str, id: Str) -> Dispute {
  listed = @teacher.send(Server.disputes.list(round_id))
  listed.first_where(it => it.standing.question_id == id) else panic("it isn't in the quiz")
}

// A question's right choices and open challenges, as the teacher sees them now.
pub fn Classroom.standing(self, round_id: Str, id: Str) -> Seen<Standing> {
  Seen.of(@dispute(round_id, id).standing)
}

pub fn Classroom.correct(self, round_id: Str, id: Str, marked: List<Int>, reason: Str = "Typo.") {
  @teacher.send(Server.disputes.correct_key(@standing(round_id, id), marked, reason))
}

pub fn Classroom.keep(self, round_id: Str, id: Str, reply: Str = "See page 12.") {
  @teacher.send(Server.disputes.keep_key(@standing(round_id, id), reply))
}

// ## What people are sent

// The quiz is in a random order, so this looks up a question's number.
pub fn Classroom.number_of(self, round_id: Str, id: Str) -> Text {
  questions = @teacher.send(Server.results.of_round(round_id)).questions
  "{questions.first_where(it => it.submission.id == id)?.number else panic("it isn't in the quiz")}"
}

// Each line has a name, the score for answering, and the score for writing.
pub fn scores_seen_by(viewer: TestClient, round_id: Str) -> List<Text> {
  viewer.send(Server.results.of_round(round_id)).scores.map(it => {
    if it.is_excused { "{it.name} excused" } else { line_of(it.name, it.answering, it.writing) }
  })
}

// The gradebook's totals, in the same form.
pub fn Classroom.totals(self) -> List<Text> {
  totals = @teacher.send(Server.results.gradebook(@id)).totals
  expect not totals.any(it => it.is_excused)
  totals.map(it => line_of(it.name, it.answering, it.writing))
}

fn line_of(name: Str, answering: Score, writing: Score) -> Text {
  "{name} {answering.points}/{answering.out_of} {writing.points}/{writing.out_of}"
}

// Downloads the gradebook, and returns its cells.
pub fn downloaded_cells(desk: BrowserTab) -> List<List<Text>> {
  earlier = desk.downloads().size
  desk.click("Download for a spreadsheet")
  expect becomes_true(5s, () => desk.downloads().size > earlier)
  file = desk.downloads()[earlier].text()
  var reader = csv.reader(file, ',')
  reader.read_all()
}

// The reply to each query that a student's screens make.
pub fn all_sent_to(student: TestClient, room: Classroom, round_id: Str) -> List<Text> {
  [
    student.post_call(Server.classes.mine()),
    student.post_call(Server.classes.one(room.id)),
    student.post_call(Server.rounds.list(room.id)),
    student.post_call(Server.rounds.under_way()),
    student.post_call(Server.rounds.one(round_id)),
    student.post_call(Server.writing.mine(round_id)),
    student.post_call(Server.quiz.sheet(round_id)),
    student.post_call(Server.results.of_round(round_id)),
    student.post_call(Server.challenges.mine(round_id)),
  ].map(reply => reply.body)
}

// Sends a call with bad reasons in place of "REASON", which its type wouldn't let a test pass.
pub fn expect_only_good_reasons(sender: TestClient, call: calls.ExportCall<()>) {
  for reason in ["", " ", "\u{a0}\u{200b}", "x".repeat(501)] {
    reply = sender.post(call.path, call.body.replace("REASON", reason))
    expect reply.contains("Give a reason of up to 500 characters.")
  }
}

// ## Rounds to start from

// Ann has an approved question and one that's waiting, and Ben has two that are approved.
pub data Quiz {
  room: Classroom,
  round: Text,
  ann: TestClient,
  ben: TestClient,
  ann1: Text,
  ann2: Text,
  ben1: Text,
  ben2: Text,
}

pub fn written_quiz() -> Quiz {
  room = Classroom()
  (ann, ben, round) = (room.enroll("ann"), room.enroll("ben"), room.start_round("Cells"))
  (ann1, ann2) = (room.approved(ann, round, "A1"), write(ann, round, "A2"))
  (ben1, ben2) = (room.approved(ben, round, "B1"), room.approved(ben, round, "B2"))
  Quiz { room, round, ann, ben, ann1, ann2, ben1, ben2 }
}

pub fn opened_quiz() -> Quiz {
  quiz = written_quiz()
  quiz.room.open_quiz(quiz.round)
  quiz
}

pub data Played {
  room: Classroom,
  round: Text,
  ann: TestClient,
  ben: TestClient,
  di: TestClient,
  ann1: Text,
  ann2: Text,
  ben1: Text,
  ben2: Text,
  cy1: Text,
}

// Leaves the quiz open, with these answers. Ann wrote A1 and A2, and so on. Di's question was never
// approved.
//
//         A1  A2  B1  B2  C1
//   ann           A   B   -
//   ben   A   A           -
//   cy    B   A   A   -
//   di    C   A   B   -   -
pub fn answered_quiz() -> Played {
  Biology { room, ann, ben, cy, di } = Biology()
  round = room.start_round("Cells")
  _ = write(di, round, "D1")
  (ann1, ann2) = (room.approved(ann, round, "A1"), room.approved(ann, round, "A2"))
  (ben1, ben2) = (room.approved(ben, round, "B1"), room.approved(ben, round, "B2"))
  cy1 = room.approved(cy, round, "C1")
  room.open_quiz(round)

  give(ann, [(ben1, a), (ben2, b)])
  give(ben, [(ann1, a), (ann2, a)])
  give(cy, [(ann1, b), (ann2, a), (ben1, a)])
  give(di, [(ann1, c), (ann2, a), (ben1, b)])
  Played { room, round, ann, ben, di, ann1, ann2, ben1, ben2, cy1 }
}

pub fn closed_round() -> Played {
  played = answered_quiz()
  played.room.close(played.round)
  played
}

pub const all_scores: List<Text> = ["ann 1/3 4/6", "ben 2/3 4/6", "cy 2/4 0/3", "di 1/5 0/3"]

// `anns` and `bens` are the ids of their questions.
pub data Disputed {
  room: Classroom,
  round: Text,
  ann: TestClient,
  ben: TestClient,
  cy: TestClient,
  di: TestClient,
  anns: Text,
  bens: Text,
}

// Leaves the quiz open. On Ann's question Ben picked A, and Cy and Di picked B. Everyone got Ben's
// right.
pub fn open_dispute() -> Disputed {
  Biology { room, ann, ben, cy, di } = Biology()
  round = room.start_round("Cells", quota: 1)
  anns = room.approved(ann, round, "Which organelle?", ["Alpha", "Beta", "Gamma", "Delta"])
  bens = room.approved(ben, round, "Is it alive?", ["Yes", "No"])
  room.open_quiz(round)
  ben.send(Server.quiz.answer(anns, a))
  for student in [copy cy, copy di] { student.send(Server.quiz.answer(anns, b)) }
  for student in [copy ann, copy cy, copy di] { student.send(Server.quiz.answer(bens, a)) }
  Disputed { room, round, ann, ben, cy, di, anns, bens }
}

pub fn closed_dispute() -> Disputed {
  disputed = open_dispute()
  disputed.room.close(disputed.round)
  disputed
}

// The scores when Ann's question has these right choices.
pub const with_a: List<Text> = ["ann 1/1 3/3", "ben 1/1 1/3", "cy 1/2 0/3", "di 1/2 0/3"]
pub const with_a_and_b: List<Text> = ["ann 1/1 1/3", "ben 1/1 1/3", "cy 2/2 0/3", "di 2/2 0/3"]
pub const with_b: List<Text> = ["ann 1/1 3/3", "ben 0/1 1/3", "cy 2/2 0/3", "di 2/2 0/3"]
