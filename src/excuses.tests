import test_tabs { css }
import server/scenarios { TestClient }
import ./account { joined, signed_in }
import ./classroom { Classroom, plan_for, write }
import ./disputes { all_sent_to, ask }
import ./main { play }
import ./review
import ./roster
import ./rounds
import ./to_do

with scenarios

data Biology { room: Classroom, ann: TestClient, ben: TestClient, cy: TestClient, di: TestClient }

fn Biology.new() -> Biology {
  room = Classroom()
  (ann, ben, cy, di) =
    (room.enroll("ann"), room.enroll("ben"), room.enroll("cy"), room.enroll("di"))
  Biology { room, ann, ben, cy, di }
}

// Returns the id of a round that asks for one question.
fn Biology.start(self, topic: Str) -> Text {
  @room.teacher.send(Server.rounds.create(@room.id, plan_for(topic, quota: 1)))
}

// Returns the id of an approved question with the choices A and B, whose key is A.
fn Biology.question_by(self, author: TestClient, round_id: Str, prompt: Str) -> Text {
  ask(@room, author, round_id, prompt, ["A", "B"])
}

fn Biology.excused_from(self, round_id: Str) -> List<Text> {
  @room.teacher.send(Server.to_do.writers(round_id)).filter(it => it.is_excused).map(it => it.name)
}

test "an excuse is for one student and one round, and giving it twice changes nothing" {
  play(() => {
    class = Biology()
    Biology { room, ann, ben, cy, di } = class
    (cells, genes) = (class.start("Cells"), class.start("Genes"))
    _ = (class.question_by(ann, cells, "Ann's"), class.question_by(ben, cells, "Ben's"))
    before = [copy ann, copy ben, copy cy].map(it => all_sent_to(it, room, cells))
    (as_di, in_genes) = (all_sent_to(di, room, cells), di.send(Server.rounds.one(genes)))

    for _ in 0..2 {
      room.excuse(cells, "di")
      expect class.excused_from(cells) == ["di"] and class.excused_from(genes).is_empty()
      expect di.send(Server.rounds.one(cells)).is_excused
      expect di.send(Server.rounds.one(genes)) == in_genes
      expect [copy ann, copy ben, copy cy].map(it => all_sent_to(it, room, cells)) == before
    }

    for _ in 0..2 {
      room.take_excuse_back(cells, "di")
      expect class.excused_from(cells).is_empty() and all_sent_to(di, room, cells) == as_di
    }
  })
}

test "only the class's teacher excuses, or takes that back, and only a student of the class" {
  play(() => {
    class = Biology()
    Biology { room, ann, di, .. } = class
    plants = class.start("Plants")
    joined("ed").send(Server.roster.ask_to_join(room.code()))
    excusing = Server.excuses.set_excused(plants, room.id_of("di"), true)
    expect di.send(excusing) fails e and e.kind is :forbidden
    expect ann.send(excusing) fails e and e.kind is :forbidden
    expect signed_in("admin").send(excusing) fails e and e.kind is :not_found
    expect room.excuse(plants, "ed") fails e and e.message == "That student isn't in the class."
    room.teacher.send(Server.roster.let_in(room.id, room.id_of("ed")))
    expect class.excused_from(plants).is_empty()

    for name in ["di", "cy"] { room.excuse(plants, name) }
    expect di.send(Server.excuses.set_excused(plants, room.id_of("di"), false)) fails e
      and e.kind is :forbidden
    expect class.excused_from(plants) == ["cy", "di"]
    room.take_excuse_back(plants, "cy")
    expect class.excused_from(plants) == ["di"]
  })
}

// What a student's home screen and list of rounds say is left to do.
fn to_dos(room: Classroom, student: TestClient) -> List<Text> {
  ["/", "/classes/{room.id}"].flat_map(screen => student.open_tab(screen).texts(css(".to-do")))
}

test "an excused student has nothing left to write, mend or answer" with test_tabs {
  play(() => {
    class = Biology()
    Biology { room, ann, di, .. } = class
    cells = class.start("Cells")
    caught_up = List.filled(2, Text("You're all caught up"))
    expect to_dos(room, di) == ["1 question to write", "1 question to write"]
    room.excuse(cells, "di")
    expect to_dos(room, di) == caught_up
    room.teacher.send(Server.review.send_back(room.seen(cells, write(di, cells, "Di's")), "Vague."))
    expect to_dos(room, di) == caught_up

    _ = class.question_by(ann, cells, "Ann's")
    room.open_quiz(cells)
    expect to_dos(room, di) == caught_up
    room.take_excuse_back(cells, "di")
    expect to_dos(room, di) == ["1 question to answer", "1 question to answer"]
  })
}

test "a round that someone is excused from can be deleted, and their other excuses stay" {
  play(() => {
    class = Biology()
    (cells, genes) = (class.start("Cells"), class.start("Genes"))
    for round in [copy cells, copy genes] { class.room.excuse(round, "di") }
    class.room.teacher.send(Server.rounds.delete(cells))
    expect class.di.send(Server.rounds.under_way()).map(it => (it.id, it.is_excused))
      == [(genes, true)]
  })
}
