import tasks
import test_tabs { css, in_row }
import server/scenarios { TestClient, becomes_true, kill, start }
import ./account { joined, signed_in }
import ./classroom {
  Biology, Classroom, a, all_sent_to, b, challenge, downloaded_cells, give, scores_seen_by, write,
}
import ./main { play }
import ./results
import ./review
import ./roster
import ./rounds
import ./to_do

with scenarios

fn excused_from(room: Classroom, round_id: Str) -> List<Text> {
  room.teacher.send(Server.to_do.writers(round_id)).filter(it => it.is_excused).map(it => it.name)
}

test "an excuse is for one student and one round, and giving it twice changes nothing" {
  play(() => {
    Biology { room, ann, ben, cy, di } = Biology()
    (cells, genes) = (room.start_round("Cells", quota: 1), room.start_round("Genes", quota: 1))
    _ = (room.approved(ann, cells, "Ann's"), room.approved(ben, cells, "Ben's"))
    before = [copy ann, copy ben, copy cy].map(it => all_sent_to(it, room, cells))
    (as_di, in_genes) = (all_sent_to(di, room, cells), di.send(Server.rounds.one(genes)))

    for _ in 0..2 {
      room.excuse(cells, "di")
      expect excused_from(room, cells) == ["di"] and excused_from(room, genes).is_empty()
      expect di.send(Server.rounds.one(cells)).is_excused
      expect di.send(Server.rounds.one(genes)) == in_genes
      expect [copy ann, copy ben, copy cy].map(it => all_sent_to(it, room, cells)) == before
    }

    for _ in 0..2 {
      room.take_excuse_back(cells, "di")
      expect excused_from(room, cells).is_empty() and all_sent_to(di, room, cells) == as_di
    }
  })
}

test "only the class's teacher excuses, or takes that back, and only a student of the class" {
  play(() => {
    Biology { room, ann, di, .. } = Biology()
    plants = room.start_round("Plants", quota: 1)
    joined("ed").send(Server.roster.ask_to_join(room.code()))
    excusing = Server.excuses.set_excused(plants, room.id_of("di"), true)
    expect di.send(excusing) fails e and e.kind is :forbidden
    expect ann.send(excusing) fails e and e.kind is :forbidden
    expect signed_in("admin").send(excusing) fails e and e.kind is :not_found
    expect room.excuse(plants, "ed") fails e and e.message == "That student isn't in the class."
    room.teacher.send(Server.roster.let_in(room.id, room.id_of("ed")))
    expect excused_from(room, plants).is_empty()

    for name in ["di", "cy"] { room.excuse(plants, name) }
    expect di.send(Server.excuses.set_excused(plants, room.id_of("di"), false)) fails e
      and e.kind is :forbidden
    expect excused_from(room, plants) == ["cy", "di"]
    room.take_excuse_back(plants, "cy")
    expect excused_from(room, plants) == ["di"]
  })
}

// What a student's home screen and list of rounds say is left to do.
fn to_dos(room: Classroom, student: TestClient) -> List<Text> {
  ["/", "/classes/{room.id}"].flat_map(screen => student.open_tab(screen).texts(css(".to-do")))
}

test "an excused student has nothing left to write, mend or answer" with test_tabs {
  play(() => {
    Biology { room, ann, di, .. } = Biology()
    cells = room.start_round("Cells", quota: 1)
    caught_up = List.filled(2, Text("You're all caught up"))
    expect to_dos(room, di) == ["1 question to write", "1 question to write"]
    room.excuse(cells, "di")
    expect to_dos(room, di) == caught_up
    room.teacher.send(Server.review.send_back(room.seen(cells, write(di, cells, "Di's")), "Vague."))
    expect to_dos(room, di) == caught_up

    _ = room.approved(ann, cells, "Ann's")
    room.open_quiz(cells)
    expect to_dos(room, di) == caught_up
    room.take_excuse_back(cells, "di")
    expect to_dos(room, di) == ["1 question to answer", "1 question to answer"]
  })
}

test "a round that someone is excused from can be deleted, and their other excuses stay" {
  play(() => {
    Biology { room, di, .. } = Biology()
    (cells, genes) = (room.start_round("Cells", quota: 1), room.start_round("Genes", quota: 1))
    for round in [copy cells, copy genes] { room.excuse(round, "di") }
    room.teacher.send(Server.rounds.delete(cells))
    expect di.send(Server.rounds.under_way()).map(it => (it.id, it.is_excused)) == [(genes, true)]
  })
}

// ## Scores

// Leaves the quiz open, with nobody excused. Di has answered nothing. Returns the round's id.
fn play_cells(class: Biology) -> Text {
  Biology { room, ann, ben, cy, .. } = class
  round = room.start_round("Cells", quota: 1)
  (anns, bens) = (room.approved(ann, round, "Ann's"), room.approved(ben, round, "Ben's"))
  room.open_quiz(round)
  give(ann, [(bens, a)])
  give(ben, [(anns, a)])
  give(cy, [(anns, b), (bens, a)])
  round
}

const cells_without_di: List<Text> = ["ann 1/1 3/3", "ben 1/1 1/3", "cy 1/2 0/3", "di excused"]

// Leaves the quiz open. Only Di gets Ann's question wrong, and only Ann gets Di's right.
fn ann_and_di_write(class: Biology, round_id: Str) {
  Biology { room, ann, ben, cy, di } = class
  (anns, dis) = (room.approved(ann, round_id, "Ann's"), room.approved(di, round_id, "Di's"))
  room.open_quiz(round_id)
  give(ann, [(dis, a)])
  for student in [copy ben, copy cy] { give(student, [(anns, a), (dis, b)]) }
  give(di, [(anns, b)])
}

fn got_anns_right(room: Classroom, round_id: Str) -> Text {
  questions = room.teacher.send(Server.results.of_round(round_id)).questions
  anns = questions.first_where(it => it.author == "ann") else panic("it's in the quiz")
  "{anns.tally.right} of {anns.tally.respondents}"
}

test "a round doesn't score an excused student, who reads its keys but can't challenge" {
  play(() => {
    class = Biology()
    Biology { room, cy, di, .. } = class
    cells = play_cells(class)
    room.excuse(cells, "di")
    room.close(cells)
    expect scores_seen_by(room.teacher, cells) == cells_without_di
    kill()
    start([])
    expect scores_seen_by(room.teacher, cells) == cells_without_di
    expect room.totals() == ["ann 1/1 3/3", "ben 1/1 1/3", "cy 1/2 0/3", "di 0/0 0/0"]
    expect scores_seen_by(di, cells) == ["di excused"]
    expect scores_seen_by(cy, cells) == ["cy 1/2 0/3"]

    questions = di.send(Server.results.of_round(cells)).questions
    expect questions.map(it => it.right_choices) == [[a], [a]]
    expect challenge(di, questions[0].submission.id) fails e
      and e.message == "You have no scores in this round, so you can't challenge its questions."
  })
}

test "an excuse that's taken back leaves no trace, and one that stands outlasts a removal" {
  play(() => {
    class = Biology()
    Biology { room, di, .. } = class
    cells = play_cells(class)
    room.excuse(cells, "di")
    room.close(cells)

    genes = room.start_round("Genes", quota: 1)
    expect excused_from(room, genes).is_empty()
    ann_and_di_write(class, genes)
    expect got_anns_right(room, genes) == "2 of 3"
    room.excuse(genes, "di")
    expect got_anns_right(room, genes) == "2 of 2"
    room.take_excuse_back(genes, "di")
    expect got_anns_right(room, genes) == "2 of 3"
    room.close(genes)
    expect room.totals() == ["ann 2/2 6/6", "ben 2/3 1/6", "cy 2/4 0/6", "di 0/1 3/3"]

    plants = room.start_round("Plants", quota: 1)
    room.excuse(plants, "di")
    room.remove("di")
    room.let_in(di, "di")
    expect excused_from(room, plants) == ["di"]
    ann_and_di_write(class, plants)
    room.close(plants)
    expect got_anns_right(room, plants) == "2 of 2"
    expect scores_seen_by(room.teacher, plants)
      == ["ann 1/1 1/3", "ben 1/2 0/3", "cy 1/2 0/3", "di excused"]
    expect room.totals() == ["ann 3/3 7/9", "ben 3/5 1/9", "cy 3/6 0/9", "di 0/1 3/3"]
  })
}

test "a question that only an excused student answered drops out of its author's score" {
  play(() => {
    Biology { room, ann, di, .. } = Biology()
    cells = room.start_round("Cells", quota: 1)
    anns = room.approved(ann, cells, "Ann's")
    room.open_quiz(cells)
    room.excuse(cells, "di")
    give(di, [(anns, a)])
    room.close(cells)
    expect scores_seen_by(ann, cells) == ["ann 0/0 0/0"]
  })
}

test "once a round has closed, nobody is excused from it and no excuse is taken back" {
  play(() => {
    class = Biology()
    Biology { room, .. } = class
    cells = play_cells(class)
    room.excuse(cells, "di")
    room.close(cells)
    too_late = "This round has closed, so it's too late to change who is excused."
    expect room.excuse(cells, "cy") fails e and e.message == too_late
    expect room.take_excuse_back(cells, "di") fails e and e.message == too_late

    // These ask for what's so already.
    room.excuse(cells, "di")
    room.take_excuse_back(cells, "cy")
    expect scores_seen_by(room.teacher, cells) == cells_without_di
  })
}

test "an excuse that races the closing counts just if the teacher was told that it was saved" {
  is_excusing = each(true, false)
  play(() => {
    class = Biology()
    Biology { room, di, .. } = class
    cells = play_cells(class)
    if not is_excusing { room.excuse(cells, "di") }
    setting = Server.excuses.set_excused(cells, room.id_of("di"), is_excusing)
    calls_made = [setting, Server.rounds.close(cells)]
    simulate(only: [], () => {
      replies = tasks.map_index(2, i => room.teacher.post_call(calls_made[i]))
      expect replies[1].status() == 200
      is_excused = (replies[0].status() == 200) == is_excusing
      expect scores_seen_by(di, cells) == [if is_excused { "di excused" } else { "di 0/2 0/3" }]
    })
  })
}

// ## The teacher's screens

test "the teacher excuses a student from the round's table, while it's in writing" with test_tabs {
  play(() => {
    Biology { room, ann, .. } = Biology()
    cells = room.start_round("Cells", quota: 1)
    _ = room.approved(ann, cells, "Ann's")
    desk = room.teacher.open_tab("/rounds/{cells}")
    desk.click("Students")
    desk.click("Excuse di@example.com")
    expect desk.texts(css(".score")) == ["1 of 1", "0 of 1", "0 of 1", "Excused"]
    expect desk.texts(in_row("Excused", css(".name, .email"))) == ["di", "di@example.com"]
    desk.click("Take back the excuse for di@example.com")
    expect desk.texts(css(".score")) == ["1 of 1", "0 of 1", "0 of 1", "0 of 1"]
  })
}

test "an excused student keeps their row, and is left out of the counts and totals" with test_tabs {
  play(() => {
    class = Biology()
    Biology { room, .. } = class
    cells = play_cells(class)
    desk = room.teacher.open_tab("/rounds/{cells}")
    expect desk.texts(css(".stats dd")) == ["3 of 4", "4 of 6"]
    desk.click("Excuse di@example.com")
    expect desk.texts(css(".stats dd")) == ["3 of 3", "4 of 4"]
    expect desk.texts(css(".score")) == ["1 of 1", "1 of 1", "2 of 2", "Excused"]
    expect desk.texts(in_row("Excused", css(".name, .email"))) == ["di", "di@example.com"]

    // Cy has answered everything.
    desk.click("Excuse cy@example.com")
    expect desk.texts(css(".stats dd")) == ["2 of 2", "2 of 2"]
    desk.click("Take back the excuse for cy@example.com")

    desk.click("Close the round")
    expect desk.has_text(css("dialog"), "you can't change who is excused")
    desk.click("Close it")
    expect desk.texts(css("td:nth-child(2) .score")) == ["1 of 1", "1 of 1", "1 of 2", "Excused"]
    expect desk.texts(css("td:nth-child(3) .score")) == ["3 of 3", "1 of 3", "0 of 3", "Excused"]
    expect desk.texts(css("td .email"))[3] == "di@example.com" and desk.count(css("td button")) == 0

    desk.visit("/classes/{room.id}?tab=gradebook")
    expect desk.texts(in_row("di@example.com", css(".score"))) == ["0 of 0", "0 of 0"]
    expect downloaded_cells(desk)[3..].map(row => row.join("|")) == [
      "Cells|cy|cy@example.com|1|2|0|3",
      "Cells|di|di@example.com|Excused|Excused|Excused|Excused",
    ]
  })
}

test "an excused student who is out of the class at closing has no row" with test_tabs {
  play(() => {
    Biology { room, ann, di, .. } = Biology()
    round = room.start_round("Fungi", quota: 1)
    _ = room.approved(ann, round, "Ann's")
    room.excuse(round, "di")
    room.open_quiz(round)
    room.remove("di")
    room.close(round)
    room.let_in(di, "di")

    desk = room.teacher.open_tab("/rounds/{round}")
    expect desk.texts(css("td .name")) == ["ann", "ben", "cy"]
    desk.visit("/classes/{room.id}?tab=gradebook")
    expect downloaded_cells(desk)[1..].map(row => row[1]) == ["ann", "ben", "cy"]
  })
}

// ## The student's screens

test "the round's screen tells just the excused student so, for as long as they are"
    with test_tabs {
  play(() => {
    Biology { room, ann, cy, di, .. } = Biology()
    cells = room.start_round("Cells", quota: 1)
    (tab, other) = (di.open_tab("/rounds/{cells}"), cy.open_tab("/rounds/{cells}"))
    room.excuse(cells, "di")
    expect becomes_true(10s, () => tab.has_text(css("main"), "You're excused from this round"))
    expect tab.is_visible("Hand in") and other.count(css(".excused")) == 0

    _ = room.approved(ann, cells, "Ann's")
    room.open_quiz(cells)
    expect becomes_true(10s, () => tab.is_visible("0 of 1 answered"))
    expect tab.count(css(".excused")) == 1 and not tab.has_text(css("main"), "counts as wrong")
    room.take_excuse_back(cells, "di")
    expect becomes_true(10s, () => tab.count(css(".excused")) == 0)
    expect tab.has_text(css("main"), "counts as wrong")
  })
}

test "an excused student reads every key and their own picks, with no scores or challenges"
    with test_tabs {
  is_out_at_closing = each(false, true)
  play(() => {
    class = Biology()
    Biology { room, di, .. } = class
    plants = room.start_round("Plants", quota: 1)
    room.excuse(plants, "di")
    ann_and_di_write(class, plants)
    if is_out_at_closing { room.remove("di") }
    room.close(plants)
    if is_out_at_closing { room.let_in(di, "di") }

    tab = di.open_tab("/rounds/{plants}")
    expect tab.texts(css(".alert")) == [
      "You were excused from this round, so you have no scores in it, and your answers didn't count.",
    ]
    expect tab.texts(css(".prompt")) == ["Di's", "Ann's"]
    expect tab.texts(css(".right .choice-text")) == ["Yes", "Yes"]
    expect tab.texts(css(".choice:has(.yours) .choice-text")) == ["No"]
    expect tab.texts(css(".tally")) == ["1 of 3 got it right", "2 of 2 got it right"]
    expect tab.count(css(".big-score, .earned, article button")) == 0
  })
}
