// The class that most scenes start from.
import calls { Seen }
import server/scenarios { TestClient }
import ./account { joined }
import ./classes
import ./disputes { Dispute, Standing }
import ./excuses
import ./people { invited }
import ./results
import ./review
import ./roster
import ./rounds { Lineup, Plan }
import ./writing { Submission, Wording }

pub data Classroom { id: Text, teacher: TestClient }

pub fn Classroom.new(teacher_name: Str = "tess", name: Str = "Biology") -> Classroom {
  (teacher, _) = invited(teacher_name, :teacher)
  Classroom { id: teacher.send(Server.classes.create(name)), teacher }
}

pub fn Classroom.code(self) -> Text { @teacher.send(Server.roster.list(@id)).code }

pub fn Classroom.id_of(self, name: Str) -> Text {
  listed = @teacher.send(Server.roster.list(@id))
  everyone = listed.students + listed.waiting
  everyone.first_where(it => it.email == "{name}@example.com")?.id else panic("they aren't listed")
}

// Makes an account for a student, and lets them in.
pub fn Classroom.enroll(self, name: Str) -> TestClient {
  student = joined(name)
  @let_in(student, name)
  student
}

pub fn Classroom.let_in(self, student: TestClient, name: Str) {
  student.send(Server.roster.ask_to_join(@code()))
  @teacher.send(Server.roster.let_in(@id, @id_of(name)))
}

pub fn Classroom.remove(self, name: Str) { @teacher.send(Server.roster.remove(@id, @id_of(name))) }

pub fn plan_for(topic: Str, quota: Int = 2) -> Plan { Plan { topic, instructions: "", quota } }

// Returns the round's id.
pub fn Classroom.start_round(self, topic: Str) -> Text {
  @teacher.send(Server.rounds.create(@id, plan_for(topic)))
}

// These are positions among the choices that `wording_of` gives a question.
pub const wrong = 0
pub const right = 1

pub fn wording_of(prompt: Str) -> Wording {
  Wording {
    prompt,
    choices: ["No", "Yes", "Maybe"],
    right_choice: right,
    explanation: "Because of {prompt}.",
  }
}

// Returns the question's id.
pub fn write(author: TestClient, round_id: Str, prompt: Str) -> Text {
  author.send(Server.writing.hand_in(round_id, wording_of(prompt)))
}

// A question as the teacher sees it now.
pub fn Classroom.seen(self, round_id: Str, id: Str) -> Seen<Submission> {
  listed = @teacher.send(Server.review.list(round_id)).map(it => it.submission)
  Seen.of(listed.first_where(it => it.id == id) else panic("it isn't listed"))
}

// Has `author` write a question and the teacher approve it, and returns its id.
pub fn Classroom.approved(self, author: TestClient, round_id: Str, prompt: Str) -> Text {
  id = write(author, round_id, prompt)
  @teacher.send(Server.review.approve(@seen(round_id, id)))
  id
}

pub fn Classroom.lineup(self, round_id: Str) -> Seen<Lineup> {
  Seen.of(@teacher.send(Server.rounds.one(round_id)).lineup else panic("the teacher gets one"))
}

pub fn Classroom.open_quiz(self, round_id: Str) {
  @teacher.send(Server.rounds.open_quiz(@lineup(round_id)))
}

pub fn Classroom.close(self, round_id: Str) { @teacher.send(Server.rounds.close(round_id)) }

pub fn Classroom.excuse(self, round_id: Str, name: Str) {
  @teacher.send(Server.excuses.set_excused(round_id, @id_of(name), true))
}

pub fn Classroom.take_excuse_back(self, round_id: Str, name: Str) {
  @teacher.send(Server.excuses.set_excused(round_id, @id_of(name), false))
}

pub fn Classroom.dispute(self, round_id: Str, id: Str) -> Dispute {
  listed = @teacher.send(Server.disputes.list(round_id))
  listed.first_where(it => it.standing.question_id == id) else panic("it isn't in the quiz")
}

// A question's right choices and open challenges, as the teacher sees them now.
pub fn Classroom.standing(self, round_id: Str, id: Str) -> Seen<Standing> {
  Seen.of(@dispute(round_id, id).standing)
}

pub fn Classroom.correct(self, round_id: Str, id: Str, marked: List<Int>, reason: Str = "Typo.") {
  @teacher.send(Server.disputes.correct_key(@standing(round_id, id), marked, reason))
}

pub fn Classroom.keep(self, round_id: Str, id: Str, reply: Str = "See page 12.") {
  @teacher.send(Server.disputes.keep_key(@standing(round_id, id), reply))
}

// The quiz is in a random order, so this looks up the numbers of the questions with these prompts.
pub fn Classroom.numbers_of(self, round_id: Str, prompts: [Str]) -> List<Text> {
  questions = @teacher.send(Server.results.of_round(round_id)).questions
  prompts.map(prompt => {
    found = questions.first_where(it => it.submission.wording.prompt == prompt)
    "{found?.number else panic("it isn't in the quiz")}"
  })
}
