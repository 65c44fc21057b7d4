// Plays generated rounds on the server and on a plain model of NOTES.md, and compares the scores
// and the challenges after every step. This shares nothing with the code or its claims.
import calls { Edit, Seen }
import server/scenarios { TestClient }
import ./challenges { OwnChallenge }
import ./classroom { Classroom, b, scores_seen_by, wording_of, write }
import ./disputes
import ./excuses
import ./main { play }
import ./quiz
import ./review
import ./roster
import ./rounds
import ./writing

with scenarios

// Each student has one question in the quiz, so a Student names a question too.
type Student = ann | ben | cy | di
type Choice = first | second | third  // Each key is the second, so that a slip to 0 would show.

// What became of the other question that the round asks them for.
type Second = never_written | withdrawn | waiting | sent_back | handed_in_again

type Step =
  | answer(Student, Student, Choice)
  | void(Student)
  | correct(Student, marked: [Bool; 3])
  | challenge(Student, Student)
  | withdraw(Student, Student)
  | keep(Student)
  | leave_or_return(Student)
  | excuse(Student)
  | take_excuse_back(Student)
  | close

type Steps = List<Step> where it.size <= 12

data Model {
  seconds: [Second; 4],
  in_class: List<Student> = Student.all.map(it => it),
  at_closing: List<Student>? = none,
  excused: List<Student> = [],
  voided: List<Student> = [],
  picked: Map<(Student, Student), Choice> = Map(),  // by who answered, and whose question
  right: List<[Bool; 3]> = List.filled(4, [false, true, false]),  // by whose question, and choice
  challenges: Map<(Student, Student), Text> = Map(),  // by who made it, and whose question
}

// Returns whether the step is allowed. `reason` is what the teacher says, if it's their step.
fn Model.take_step(edit self, step: Step, reason: Str) -> Bool {
  match step {
    :answer(student, author, choice) => {
      if @at_closing is not none or not @in_class.has(student) { return false }
      if student == author or @voided.has(author) { return false }
      @picked[(student, author)] = choice
    }
    :void(author) => {
      if @voided.has(author) { return false }
      @voided.push(author)
      _ = @settle(author, "voided {reason}")
    }
    :correct(author, marked) => {
      if @voided.has(author) or marked == @right[Int(author)] { return false }
      if marked.count(it => it) is 0 | 3 { return false }
      @right[Int(author)] = marked
      _ = @settle(author, "corrected {reason}")
    }
    :challenge(student, author) => {
      if not (@at_closing else []).has(student) or not @in_class.has(student) { return false }
      if @excused.has(student) { return false }
      if @voided.has(author) or @challenges.has((student, author)) { return false }
      @challenges[(student, author)] = "open"
    }
    :withdraw(student, author) => {
      if not @in_class.has(student) or @challenges.get((student, author)) != "open" { return false }
      _ = @challenges.swap_remove((student, author))
    }
    :keep(author) => return @settle(author, "kept {reason}")
    :leave_or_return(student) =>
      @in_class = Student.all.filter(it => @in_class.has(it) != (it == student))
    :excuse(student) => return @set_excused(student, true)
    :take_excuse_back(student) => return @set_excused(student, false)
    :close => {
      if @at_closing is not none { return false }
      @at_closing = @in_class
    }
  }

  true
}

// Returns whether it's allowed.
fn Model.set_excused(edit self, student: Student, is_excused: Bool) -> Bool {
  wanted = Student.all.filter(it => if it == student { is_excused } else { @excused.has(it) })
  if not @in_class.has(student) or (@at_closing is not none and wanted != @excused) { return false }
  @excused = wanted
  true
}

// Returns whether any was open.
fn Model.settle(edit self, author: Student, how: Str) -> Bool {
  waiting = Student.all.filter(student => @challenges.get((student, author)) == "open")
  for student in waiting { @challenges[(student, author)] = how }
  not waiting.is_empty()
}

fn Model.is_right(self, student: Student, author: Student) -> Bool? {
  @right[Int(author)][Int(try @picked.get((student, author)))]
}

fn Model.listed(self) -> List<Student> { @at_closing else @in_class }
fn Model.scored(self) -> List<Student> { @listed().filter(it => not @excused.has(it)) }

fn Model.line_for(self, student: Student) -> Text {
  if @excused.has(student) { return "{student.name} excused" }
  could_take = Student.all.filter(author => author != student and not @voided.has(author))
  points = could_take.count(author => @is_right(student, author) == true)
  "{student.name} {points}/{could_take.size} {@writing_score(student)}"
}

fn Model.writing_score(self, author: Student) -> Text {
  given = @scored().filter_map(student => @is_right(student, author))
  out_of = if @seconds[Int(author)] is :waiting | :handed_in_again { 3 } else { 6 }
  if @voided.has(author) or given.is_empty() { return "0/{out_of - 3}" }
  points = if (given.count(it => it), given.size) is (1, 2) | (1, 3) | (2, 3) { 3 } else { 1 }
  "{points}/{out_of}"
}

// The lists are in the order of Student's cases.
data Game {
  room: Classroom,
  round: Text,
  students: List<TestClient>,
  ids: List<Text>,
  questions: List<Text>,
}

fn Game.new(seconds: [Second; 4]) -> Game {
  room = Classroom()
  (students, round) = (Student.all.map(it => room.enroll(it.name)), room.start_round("Cells"))
  questions = students.map(author => room.approved(author, round, "Which?", key: b))
  for i, second in seconds {
    if second is :never_written { continue }
    (id, wording) = (write(students[i], round, "And?"), wording_of("And?"))
    seen = room.seen(round, id)
    if second is :withdrawn { students[i].send(Server.writing.withdraw(seen)) }
    if second is :sent_back | :handed_in_again {
      room.teacher.send(Server.review.send_back(seen, "Too vague."))
    }

    if second is :handed_in_again {
      _ = students[i].send(Server.writing.revise(id, Edit.of(wording, wording)))
    }
  }

  room.open_quiz(round)
  ids = Student.all.map(it => room.id_of(it.name))
  Game { room, round, students, ids, questions }
}

// Returns whether the server accepted it.
fn Game.take_step(self, step: Step, reason: Str) -> Bool {
  reply = match step {
    :answer(student, author, choice) =>
      @students[Int(student)].post_call(Server.quiz.answer(@questions[Int(author)], Int(choice)))
    :void(author) =>
      @room.teacher.post_call(Server.review.void_question(@questions[Int(author)], reason))
    :correct(author, marked) => {
      seen = @room.standing(@round, @questions[Int(author)])
      @room.teacher.post_call(
        Server.disputes.correct_key(seen, [2, 0, 1].filter(i => marked[i]), reason)
      )
    }
    :challenge(student, author) =>
      @students[Int(student)].post_call(Server.challenges.make(@questions[Int(author)], "Why?"))
    :withdraw(student, author) => {
      question_id = @questions[Int(author)]
      made =
        @room.dispute(@round, question_id).challenges.first_where(it => it.name == student.name)
      own = OwnChallenge {
        id: made?.id else "",
        question_id,
        reason: "Why?",
        settlement: made?.settlement,
      }

      @students[Int(student)].post_call(Server.challenges.withdraw(Seen.of(own)))
    }
    :keep(author) => {
      seen = @room.standing(@round, @questions[Int(author)])
      @room.teacher.post_call(Server.disputes.keep_key(seen, reason))
    }
    :leave_or_return(student) => {
      // Asking is refused for someone who is in the class already.
      asked = @students[Int(student)].post_call(Server.roster.ask_to_join(@room.code()))
      id = @room.id_of(student.name)
      if asked.status() == 200 {
        @room.teacher.post_call(Server.roster.let_in(@room.id, id))
      } else {
        @room.teacher.post_call(Server.roster.remove(@room.id, id))
      }
    }
    :excuse(student) | :take_excuse_back(student) => @room.teacher.post_call(
      Server.excuses.set_excused(@round, @ids[Int(student)], step is :excuse(_))
    )
    :close => @room.teacher.post_call(Server.rounds.close(@round))
  }

  reply.status() == 200
}

fn in_words(settlement: challenges.Settlement?) -> Text {
  if settlement is some(settled) { "{settled.ruling.name} {settled.reason}" } else { "open" }
}

fn Game.author_of(self, question_id: Text) -> Student {
  Student.all[@questions.find(question_id) else panic("it's in the quiz")]
}

// All of the challenges, as the teacher sees them.
fn Game.challenges(self) -> Map<(Student, Student), Text> {
  var found = Map<(Student, Student), Text>()
  for dispute in @room.teacher.send(Server.disputes.list(@round)) {
    for it in dispute.challenges {
      student = Student.from_name(it.name) else panic("it's a student's")
      found[(student, @author_of(dispute.standing.question_id))] = in_words(it.settlement)
    }
  }

  found
}

// Everyone first has a go at every question, so that the later steps have scores to change.
fn first_answers(picks: [Choice?; 16]) -> List<Step> {
  var steps = List<Step>()
  for i, pick in picks {
    if pick is some(choice) {
      steps.push(:answer(Student.all[i / 4], Student.all[i % 4], choice))
    }
  }

  steps
}

// Likewise, some challenge as soon as the round closes, so that there's something to settle.
fn first_challenges(are_made: [Bool; 8]) -> List<Step> {
  List
    .filled_by(8, i => i)
    .filter(i => are_made[i])
    .map(i => Step.challenge(Student.all[i % 4], Student.all[i / 4]))
}

test "the server scores any round as a plain model does" (
  seconds: [Second; 4],
  picks: [Choice?; 16],
  challenged: [Bool; 8],
  during: Steps,
  afterward: Steps,
) {
  set_time_limit(5m)
  play(() => {
    game = Game(seconds)
    var model = Model { seconds }
    steps = first_answers(picks) + during + [Step.close] + first_challenges(challenged) + afterward
    for i, step in steps {
      expect game.take_step(step, "at {i}") == model.take_step(step, "at {i}")
      expect game.challenges() == model.challenges
      expect scores_seen_by(game.room.teacher, game.round)
        == model.listed().map(it => model.line_for(it))
    }

    open = model.challenges.count((_, it) => it == "open")
    to_do = game.room.teacher.send(Server.rounds.one(game.round)).to_do
    expect if open == 0 { to_do is none } else { to_do == some(:settle(open)) }
    for student in model.in_class {
      told = game.students[Int(student)].send(Server.challenges.mine(game.round))
      var made = copy model.challenges
      made.retain((key, _) => key.0 == student)
      expect Map.of(
        told,
        it => ((student, game.author_of(it.question_id)), in_words(it.settlement)),
      ) == made

      own = model.listed().filter(it => it == student).map(it => model.line_for(it))
      expect scores_seen_by(game.students[Int(student)], game.round) == own
    }
  })
}
