// Plays generated rounds on the server and on a plain model of NOTES.md, and compares the scores
// after every step. This shares nothing with the code or its claims.
import calls { Edit }
import server/scenarios { TestClient }
import ./classroom { Classroom, right, wording_of, write, wrong }
import ./main { play }
import ./quiz
import ./results { scores_seen_by }
import ./review
import ./roster
import ./rounds
import ./writing

with scenarios

// Each student has one question in the quiz, so a Student names a question too.
type Student = ann | bo | cy | di
type Pick = skip | miss | hit

// What became of the other question that the round asks them for.
type Second = never_written | withdrawn | waiting | sent_back | handed_in_again

type Step =
  | answer(Student, Student, is_right: Bool)
  | void(Student)
  | leave_or_return(Student)
  | close

type Steps = List<Step> where it.size <= 8

data Model {
  seconds: [Second; 4],
  in_class: List<Student> = Student.all.map(it => it),
  at_closing: List<Student>? = none,
  voided: List<Student> = [],
  is_right: Map<(Student, Student), Bool> = Map(),  // by who answered, and whose question
}

// Returns whether the step is allowed.
fn Model.take_step(edit self, step: Step) -> Bool {
  match step {
    :answer(student, author, is_right) => {
      if @at_closing is not none or not @in_class.has(student) { return false }
      if student == author or @voided.has(author) { return false }
      @is_right[(student, author)] = is_right
    }
    :void(author) => {
      if @voided.has(author) { return false }
      @voided.push(author)
    }
    :leave_or_return(student) =>
      @in_class = Student.all.filter(it => @in_class.has(it) != (it == student))
    :close => {
      if @at_closing is not none { return false }
      @at_closing = @in_class
    }
  }

  true
}

fn Model.scored(self) -> List<Student> { @at_closing else @in_class }

fn Model.line_for(self, student: Student) -> Text {
  could_take = Student.all.filter(author => author != student and not @voided.has(author))
  points = could_take.count(author => @is_right.get((student, author)) == true)
  "{student.name} {points}/{could_take.size} {@writing_score(student)}"
}

fn Model.writing_score(self, author: Student) -> Text {
  given = @scored().filter_map(student => @is_right.get((student, author)))
  out_of = if @seconds[Int(author)] is :waiting | :handed_in_again { 3 } else { 6 }
  if @voided.has(author) or given.is_empty() { return "0/{out_of - 3}" }
  points = if (given.count(it => it), given.size) is (1, 2) | (1, 3) | (2, 3) { 3 } else { 1 }
  "{points}/{out_of}"
}

// `students` and `questions` are in the order of Student's cases.
data Game { room: Classroom, round: Text, students: List<TestClient>, questions: List<Text> }

fn Game.new(seconds: [Second; 4]) -> Game {
  room = Classroom()
  (students, round) = (Student.all.map(it => room.enroll(it.name)), room.start_round("Cells"))
  questions = students.map(author => room.approved(author, round, "Which?"))
  for i, second in seconds {
    if second is :never_written { continue }
    (id, wording) = (write(students[i], round, "And?"), wording_of("And?"))
    seen = room.seen(round, id)
    if second is :withdrawn { students[i].send(Server.writing.withdraw(seen)) }
    if second is :sent_back | :handed_in_again {
      room.teacher.send(Server.review.send_back(seen, "Too vague."))
    }

    if second is :handed_in_again {
      _ = students[i].send(Server.writing.revise(id, Edit.of(wording, wording)))
    }
  }

  room.open_quiz(round)
  Game { room, round, students, questions }
}

// Returns whether the server accepted it.
fn Game.take_step(self, step: Step) -> Bool {
  reply = match step {
    :answer(student, author, is_right) => @students[Int(student)].post_call(
      Server.quiz.answer(@questions[Int(author)], if is_right { right } else { wrong })
    )
    :void(author) =>
      @room.teacher.post_call(Server.review.void_question(@questions[Int(author)], "Faulty."))
    :leave_or_return(student) => {
      // Asking is refused for someone who is in the class already.
      asked = @students[Int(student)].post_call(Server.roster.ask_to_join(@room.code()))
      id = @room.id_of(student.name)
      if asked.status() == 200 {
        @room.teacher.post_call(Server.roster.let_in(@room.id, id))
      } else {
        @room.teacher.post_call(Server.roster.remove(@room.id, id))
      }
    }
    :close => @room.teacher.post_call(Server.rounds.close(@round))
  }

  reply.status() == 200
}

// Everyone first has a go at every question, so that the later steps have scores to change.
fn first_answers(picks: [Pick; 16]) -> List<Step> {
  var steps = List<Step>()
  for i, pick in picks {
    if pick is not :skip {
      steps.push(:answer(Student.all[i / 4], Student.all[i % 4], pick is :hit))
    }
  }

  steps
}

test "the server scores any round as a plain model does" (
  seconds: [Second; 4],
  picks: [Pick; 16],
  during: Steps,
  afterward: Steps,
) {
  set_time_limit(5m)
  play(() => {
    game = Game(seconds)
    var model = Model { seconds }
    for step in first_answers(picks) + during + [Step.close] + afterward {
      expect game.take_step(step) == model.take_step(step)
      expect scores_seen_by(game.room.teacher, game.round)
        == model.scored().map(it => model.line_for(it))
    }

    for student in model.in_class {
      own = model.scored().filter(it => it == student).map(it => model.line_for(it))
      expect scores_seen_by(game.students[Int(student)], game.round) == own
    }
  })
}
