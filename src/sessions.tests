// A session ends once nobody has used it for 30 minutes.
import test_tabs { BrowserTab, css }
import server/scenarios { kill, start, wait }
import ./account { sign_in_by_form, signed_in }
import ./classes
import ./classroom { Classroom, Played, Quiz, a, b, challenge, closed_round, give, opened_quiz }
import ./main { play }
import ./quiz

with scenarios, test_tabs

const warning =
  "On a shared computer, sign out when you finish. Closing the browser doesn't sign you out."

// It shows nothing of the screen that was open, and asks for a sign-in.
fn is_locked(tab: BrowserTab) -> Bool {
  tab.is_visible("Sign in") and not tab.is_visible(css("main")) and tab.title() == "Sign in again"
}

test "whoever opens the app 35 minutes after the teacher left gets the sign-in form" {
  play(() => {
    _ = Classroom()
    tab = test_tabs.open_tab("/")
    sign_in_by_form(tab, "tess", "a-password")
    expect tab.is_visible("Biology")
    tab.close()
    wait(35m)
    later = test_tabs.open_tab("/")
    expect not later.is_visible("Biology")
    expect later.is_visible("Sign in") and later.is_visible(warning)
  })
}

test "a student who answers every 20 minutes stays signed in for two hours" {
  set_time_limit(2m)
  play(() => {
    Quiz { round, ben, .. } = opened_quiz()
    tab = ben.open_tab("/rounds/{round}")
    for choice in [0, 1, 2, 0, 1, 2] {
      wait(20m)
      tab.click(["Yes", "No", "Maybe"][choice])
      expect ben.send(Server.quiz.sheet(round))[0].chosen == choice
    }
  })
}

test "screens that are left open hide themselves, and keep what was typed for its author" {
  set_time_limit(5m)
  play(() => {
    Quiz { room, round, ann, ben, ann1, .. } = opened_quiz()
    tab = ann.open_tab("/rounds/{room.start_round("Genes")}")
    tab.type("Question", "Which of these is")
    desk = room.teacher.open_tab("/rounds/{round}")
    desk.click("Questions and keys")
    for minutes in 0..35 by 5 {
      expect minutes == 30 or desk.is_visible("A1")
      give(ben, [(ann1, if minutes % 2 == 0 { a } else { b })])
      wait(5m)
    }

    expect is_locked(tab) and is_locked(desk) and not desk.is_visible("A1")
    expect desk.is_visible(warning)
    expect room.teacher.send(Server.classes.mine()) fails e and e.kind is :signed_out
    sign_in_by_form(tab, "ann", "a-password")
    expect tab.value("Question") == "Which of these is"
    wait(29m)
    expect tab.is_visible("Write a question")
  })
}

test "an open dialog is hidden too, and its typing is only there for the same person" {
  set_time_limit(5m)
  returning = each("tess", "ann")
  play(() => {
    Played { room, round, .. } = closed_round()
    desk = room.teacher.open_tab("/rounds/{round}")
    desk.click("Questions and keys")
    desk.click("Correct question 1")
    desk.type("Why are you correcting it?", "Page 12 says")
    _ = desk.bounding_box(css("dialog"))  // Only a real browser draws one dialog over another.
    wait(35m)
    for _ in 0..3 { desk.press("escape") }
    expect is_locked(desk) and not desk.is_visible("Which choices are right?")

    sign_in_by_form(desk, returning, "a-password")
    if returning == "tess" {
      expect desk.value("Why are you correcting it?") == "Page 12 says"
    } else {
      expect desk.is_visible(css("main")) and not desk.screen().contains("Page 12")
    }
  })
}

// What may happen to the teacher's open gradebook, and whether that's them using this session.
table Event           | is_use: Bool {
  follows_a_link      | true
  sorts_the_table     | true
  types_in_a_dialog   | true
  scrolls             | true
  works_in_second_tab | true
  student_challenges  | false
  corrects_elsewhere  | false
  server_restarts     | false
  network_blinks      | false
  network_goes_down   | false
  tab_is_covered      | false
}

fn cause(event: Event, played: Played, tab: BrowserTab) {
  Played { room, round, ann, ben1, .. } = played
  match event {
    :follows_a_link => tab.click("People")
    :sorts_the_table => tab.click(css("th button", text: "Writing"))
    :types_in_a_dialog => tab.press("x")
    :scrolls => tab.scroll_by(css("main"), 0, 100)
    :works_in_second_tab => room.teacher.open_tab("/").close()
    :student_challenges => challenge(ann, ben1)
    :corrects_elsewhere =>
      Classroom { ..room, teacher: signed_in("tess") }.correct(round, ben1, [b])
    :server_restarts => {
      kill()
      start([])
    }
    :network_blinks => {
      tab.set_network(:offline)
      wait(10s)
      tab.set_network(:ok)
    }
    :network_goes_down => tab.set_network(:offline)
    :tab_is_covered => tab.hide()
  }
}

test "a session and its screen last 30 minutes from their owner's last use, whatever else happens" {
  set_time_limit(5m)
  event = each(Event.all)
  play(() => {
    played = closed_round()
    tab = played.room.teacher.open_tab("/classes/{played.room.id}?tab=gradebook")
    if event is :types_in_a_dialog { tab.click("Rename") }
    wait(20m)
    cause(event, played, tab)
    wait(if event.is_use { 29m } else { 9m })
    expect tab.is_visible(css("main")) and not tab.is_visible("Sign in")
    wait(2m)
    expect is_locked(tab)
    expect played.room.teacher.send(Server.classes.mine()) fails e and e.kind is :signed_out
  })
}
