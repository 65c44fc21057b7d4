// A session ends once nobody has used it for 30 minutes.
import test_tabs { BrowserTab, css, in_row }
import server/scenarios { wait }
import ./account { sign_in_by_form }
import ./classes
import ./classroom { Classroom, right, wrong }
import ./main { play }
import ./quiz { Quiz, opened_quiz }
import ./results { give }

with scenarios, test_tabs

const warning =
  "On a shared computer, sign out when you finish. Closing the browser doesn't sign you out."

// It shows nothing of the screen that was open, and asks for a sign-in.
fn is_locked(tab: BrowserTab) -> Bool {
  tab.is_visible("Sign in") and not tab.is_visible(css("main")) and tab.title() == "Sign in again"
}

test "whoever opens the app 35 minutes after the teacher left gets the sign-in form" {
  play(() => {
    _ = Classroom()
    tab = test_tabs.open_tab("/")
    sign_in_by_form(tab, "tess", "a-password")
    expect tab.is_visible("Biology")
    tab.close()
    wait(35m)
    later = test_tabs.open_tab("/")
    expect not later.is_visible("Biology")
    expect later.is_visible("Sign in") and later.is_visible(warning)
  })
}

test "a student who answers every 20 minutes stays signed in for two hours" {
  set_time_limit(2m)
  play(() => {
    Quiz { round, bo, .. } = opened_quiz()
    tab = bo.open_tab("/rounds/{round}")
    for choice in [0, 1, 2, 0, 1, 2] {
      wait(20m)
      tab.click(["No", "Yes", "Maybe"][choice])
      expect bo.send(Server.quiz.sheet(round))[0].chosen == choice
    }
  })
}

test "screens that are left open hide themselves, and keep what was typed for its author" {
  set_time_limit(2m)
  play(() => {
    Quiz { room, round, ann, bo, a1, .. } = opened_quiz()
    tab = ann.open_tab("/rounds/{room.start_round("Genes")}")
    tab.type("Question", "Which of these is")
    desk = room.teacher.open_tab("/rounds/{round}")
    desk.click("Questions and keys")
    for minutes in 0..35 by 5 {
      expect minutes == 30 or desk.is_visible("A1")
      give(bo, [(a1, if minutes % 2 == 0 { right } else { wrong })])
      wait(5m)
    }

    expect is_locked(tab) and is_locked(desk) and not desk.is_visible("A1")
    expect desk.is_visible(warning)
    expect room.teacher.send(Server.classes.mine()) fails e and e.kind is :signed_out
    sign_in_by_form(tab, "ann", "a-password")
    expect tab.value("Question") == "Which of these is"
    wait(29m)
    expect tab.is_visible("Write a question")
  })
}
