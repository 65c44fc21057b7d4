// The gradebook and its download, even when it's left open while its scores change.
import test_tabs { BrowserTab, css }
import server/scenarios { TestClient, becomes_true, wait }
import ./classroom { Biology, Classroom, a, b, challenge, downloaded_cells, give }
import ./main { play }
import ./results
import ./review
import ./scoring { Score }

with scenarios, test_tabs

test "the gradebook has everyone whom a round scored, and its download keeps a topic as text" {
  play(() => {
    room = Classroom()
    (ann, ben) = (room.enroll("ann"), room.enroll("ben"))
    play_round(room, "=1+1", ann, ben, a)
    room.remove("ben")
    play_round(room, `Cells, "part 2"`, ann, room.enroll("cy"), b)

    book = room.teacher.open_tab("/classes/{room.id}?tab=gradebook")
    expect book.texts(css("td .name")) == ["ann", "ben", "cy"]
    expect on_screen(book) == ["0 of 0", "2 of 6", "1 of 1", "0 of 3", "0 of 1", "0 of 3"]
    expect downloaded_cells(book)[1..].map(row => row.join("|")) == [
      "'=1+1|ann|ann@example.com|0|0|1|3",
      "'=1+1|ben|ben@example.com|1|1|0|3",
      `Cells, "part 2"|ann|ann@example.com|0|0|1|3`,
      `Cells, "part 2"|cy|cy@example.com|0|1|0|3`,
    ]
    expect book.downloads()[0].body.starts_with("\u{feff}Round,")
  })
}

fn play_round(room: Classroom, topic: Str, author: TestClient, classmate: TestClient, pick: Int) {
  round = room.start_round(topic, quota: 1)
  question = room.approved(author, round, "Which?")
  room.open_quiz(round)
  give(classmate, [(question, pick)])
  room.close(round)
}

// ## While it's open

data Asked { round: Text, question: Text }

// Ann writes the round's only question. Ben picks A, Cy picks B and Di skips it. It's left open.
fn open_round(class: Biology, topic: Str) -> Asked {
  round = class.room.start_round(topic, quota: 1)
  question = class.room.approved(class.ann, round, "Which?")
  class.room.open_quiz(round)
  give(class.ben, [(question, a)])
  give(class.cy, [(question, b)])
  Asked { round, question }
}

// Closes the round "Cells", and opens the gradebook.
fn open_book(class: Biology) -> (Asked, BrowserTab) {
  cells = open_round(class, "Cells")
  class.room.close(cells.round)
  (cells, class.room.teacher.open_tab("/classes/{class.room.id}?tab=gradebook"))
}

// Both of these give each student's score for answering and then for writing.
fn on_screen(book: BrowserTab) -> List<Text> { book.texts(css("td .score")) }

fn in_download(book: BrowserTab) -> List<Text> {
  downloaded_cells(book)[1..].flat_map(row => ["{row[3]} of {row[4]}", "{row[5]} of {row[6]}"])
}

const at_closing: List<Text> = [
  "0 of 0", "3 of 3", "1 of 1", "0 of 3", "0 of 1", "0 of 3", "0 of 1", "0 of 3",
]

const corrected: List<Text> = [
  "0 of 0", "3 of 3", "0 of 1", "0 of 3", "1 of 1", "0 of 3", "0 of 1", "0 of 3",
]

const voided: List<Text> = [
  "0 of 0", "0 of 0", "0 of 0", "0 of 3", "0 of 0", "0 of 3", "0 of 0", "0 of 3",
]

test "an open gradebook and its download follow a correction, a voiding and a closing" {
  play(() => {
    class = Biology()
    (cells, book) = open_book(class)
    expect on_screen(book) == at_closing and in_download(book) == at_closing

    desk = class.room.teacher.open_tab("/rounds/{cells.round}")
    desk.click("Questions and keys")
    for control in ["Correct question 1", "A is right", "B is right"] { desk.click(control) }
    desk.type("Why are you correcting it?", "It's B.")
    desk.click("Save the correction")
    expect in_download(book) == corrected
    expect becomes_true(5s, () => on_screen(book) == corrected)

    desk.click("Void question 1")
    desk.type("What's wrong with it?", "It's neither.")
    desk.click("Void it")
    expect in_download(book) == voided
    expect becomes_true(5s, () => on_screen(book) == voided)

    desk.visit("/rounds/{open_round(class, "Genes").round}")
    desk.click("Close the round")
    desk.click("Close it")
    expect becomes_true(5s, () => book.is_visible("Totals over 2 closed rounds"))
    expect on_screen(book)
      == ["0 of 0", "3 of 3", "1 of 1", "0 of 6", "0 of 1", "0 of 6", "0 of 1", "0 of 6"]
    expect in_download(book) == voided + at_closing
  })
}

test "with the network down there's no download, and the teacher is told" {
  play(() => {
    (_, book) = open_book(Biology())
    book.set_network(:offline)
    book.click("Download for a spreadsheet")
    wait(1m)
    expect book.downloads().is_empty()
    expect book.has_text(css("main"), "The download failed.")

    book.set_network(:ok)
    wait(10s)
    expect book.downloads().is_empty() and in_download(book) == at_closing
    expect not book.has_text(css("main"), "The download failed.")
  })
}

test "older scores that are still on their way reach neither the download nor the table" {
  play(() => {
    class = Biology()
    (cells, book) = open_book(class)
    book.set_network(:late_reply(10s), only: "/_calls/results/gradebook")
    class.room.correct(cells.round, cells.question, [b])
    wait(500ms)
    expect on_screen(book) == at_closing
    class.room.teacher.send(Server.review.void_question(cells.question, "Faulty."))
    expect in_download(book) == voided
    wait(15s)
    expect on_screen(book) == voided
  })
}

test "the scores aren't fetched again while a class writes, answers or challenges" {
  play(() => {
    class = Biology()
    (cells, book) = open_book(class)
    _ = open_round(class, "Genes")
    challenge(class.cy, cells.question)
    wait(10s)
    expect book.has_text(css("main"), "1 open challenge")
    expect book.received_text().split_text(`"totals"`).list().size - 1 == 1
  })
}

// Each acts on the first or the second round, unless that's against the rules by then.
type Which = Int where 0 <= it <= 1
type Change = correct(Which) | void(Which) | challenge(Which) | close_second

// What's wrong with the gradebook's tab while a change is made.
type Trouble = nothing | hidden | late_scores | lost_scores | offline

fn try_change(class: Biology, asked: [Asked], change: Change) {
  match change {
    :correct(i) => {
      Asked { round, question } = asked[i]
      is_a = class.room.dispute(round, question).standing.right_choices == [a]
      class.room.correct(round, question, [if is_a { b } else { a }])
    }
    :void(i) => class.room.teacher.send(Server.review.void_question(asked[i].question, "Faulty."))
    :challenge(i) => challenge(class.cy, asked[i].question)
    :close_second => class.room.close(asked[1].round)
  } catch refusal {
    expect refusal.kind is :invalid
  }
}

fn cause(book: BrowserTab, trouble: Trouble) {
  scores = "/_calls/results/gradebook"
  match trouble {
    :nothing => {}
    :hidden => book.hide()
    :late_scores => book.set_network(:late_reply(1500ms), only: scores, optional: true)
    :lost_scores => book.set_network(:lost_request(1_000), only: scores, optional: true)
    :offline => book.set_network(:offline, optional: true)
  }
}

fn figures(answering: Score, writing: Score) -> List<Text> {
  [answering, writing].map(score => "{score.points} of {score.out_of}")
}

test "a download has every change that was saved before it, and the table catches up by itself" (
  steps: [(Change, Trouble, Bool); 5],
) {
  set_time_limit(5m)
  play(() => {
    class = Biology()
    (cells, book) = open_book(class)
    asked = [cells, open_round(class, "Genes")]
    for (change, trouble, is_downloaded) in steps {
      cause(book, trouble)
      try_change(class, asked, change)
      saved = class.room.teacher.send(Server.results.gradebook(class.room.id))
      if trouble is :lost_scores | :offline {
        wait(1m)
      } else if is_downloaded {
        book.show()
        rows = saved.rounds.flat_map(it => it.scores)
        expect in_download(book) == rows.flat_map(it => figures(it.answering, it.writing))
      }

      book.show()
      book.set_network(:ok)
      totals = saved.totals.flat_map(it => figures(it.answering, it.writing))
      expect becomes_true(10s, () => on_screen(book) == totals)
      wait(2s)
      expect on_screen(book) == totals
    }
  })
}
