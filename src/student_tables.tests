// The teacher's tables of students: their pages, their sorting, and what they say when empty.
import test_tabs { BrowserTab, css }
import server/scenarios { becomes_true }
import ./classroom { Biology, Classroom, a, b, downloaded_cells, give }
import ./main { play }

with scenarios, test_tabs

fn names(desk: BrowserTab) -> List<Text> { desk.texts(css("td .name")) }

fn sorted_by(desk: BrowserTab, column: Str) -> List<Text> {
  desk.click(css("th button", text: column))
  names(desk)
}

test "each table has 100 students to a page, and stays on its page when one is excused" {
  set_time_limit(2m)
  play(() => {
    room = Classroom()
    everyone = List.filled_by(101, i => "s{(i + 1).zero_pad(3)}")
    students = everyone.map(name => room.enroll(name))
    round = room.start_round("Cells", quota: 1)
    question = room.approved(students[0], round, "Which?")
    room.open_quiz(round)
    give(students[1], [(question, a)])

    desk = room.teacher.open_tab("/rounds/{round}")
    expect names(desk) == everyone[..100]
    desk.click("Next page")
    expect names(desk) == ["s101"]
    desk.click("Excuse s101@example.com")
    expect names(desk) == ["s101"] and desk.texts(css("td .score")) == ["Excused"]
    expect desk.texts(css(".stats dd")) == ["2 of 100", "1 of 99"]

    room.close(round)
    for (screen, shown) in [
      ("/rounds/{round}", "Excused"),
      ("/classes/{room.id}?tab=gradebook", "0 of 0"),
    ] {
      desk.visit(screen)
      expect names(desk) == everyone[..100]
      desk.click("Next page")
      expect names(desk) == ["s101"] and desk.texts(css("td .score")) == [shown, shown]
    }

    expect downloaded_cells(desk).map(row => row[1]) == ["Student"] + everyone
  })
}

test "answering sorts by percentage and the others by points, and whoever is excused stays last" {
  play(() => {
    Biology { room, ann, cy, di, .. } = Biology()
    round = room.start_round("Cells")
    (ann1, ann2) = (room.approved(ann, round, "A1"), room.approved(ann, round, "A2"))
    cy1 = room.approved(cy, round, "C1")
    room.excuse(round, "ben")
    desk = room.teacher.open_tab("/rounds/{round}")
    desk.click("Students")
    expect sorted_by(desk, "Handed in") == ["di", "cy", "ann", "ben"]
    expect sorted_by(desk, "Handed in") == ["ann", "cy", "di", "ben"]

    room.open_quiz(round)
    give(cy, [(ann1, a), (ann2, a)])
    give(di, [(ann1, b), (cy1, a)])
    give(ann, [(cy1, b)])
    room.close(round)
    desk.reload()
    expect desk.texts(css("td:nth-child(2) .score")) == ["0 of 1", "Excused", "2 of 2", "1 of 3"]
    expect desk.texts(css("td:nth-child(3) .score")) == ["4 of 6", "Excused", "3 of 6", "0 of 6"]
    expect sorted_by(desk, "Answering") == ["ann", "di", "cy", "ben"]
    expect sorted_by(desk, "Answering") == ["cy", "di", "ann", "ben"]
    expect sorted_by(desk, "Writing") == ["di", "cy", "ann", "ben"]
    expect sorted_by(desk, "Writing") == ["ann", "cy", "di", "ben"]
  })
}

test "a table with no rows says why" {
  play(() => {
    room = Classroom()
    round = room.start_round("Cells", quota: 1)
    desk = room.teacher.open_tab("/rounds/{round}")
    desk.click("Students")
    expect desk.is_visible("This class has no students yet.")
    book = room.teacher.open_tab("/classes/{room.id}?tab=gradebook")
    expect book.is_visible("Scores appear here when you close a round.")
    expect not book.is_visible("Download for a spreadsheet")

    _ = room.approved(room.enroll("ann"), round, "Which?")
    room.open_quiz(round)
    room.remove("ann")
    room.close(round)
    for tab in [desk, copy book] {
      expect becomes_true(10s, () => tab.is_visible("There are no scores yet."))
    }

    expect downloaded_cells(book).map(row => row[0]) == ["Round"]
  })
}
