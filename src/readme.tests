// Follows README.md's example step by step, in one tab.
import test_tabs { BrowserTab, css, open_tab }
import server/scenarios
import ./account { join_by_form, sign_in_by_form }
import ./main { play }

fn change_places(tab: BrowserTab, name: Str) {
  tab.click("Sign out")
  sign_in_by_form(tab, name, "a-password")
}

test "README.md's round ends with the scores that it shows" with scenarios, test_tabs {
  set_time_limit(2m)
  play(() => {
    tab = open_tab("/")
    sign_in_by_form(tab, "admin", "a-password")
    tab.type("Class name", "Biology")
    tab.click("Create class")
    code = copy tab.texts(css(".class-code"))[0]
    tab.click("New round")
    tab.type("Topic", "Cells")
    tab.type("Questions from each student", "1")
    tab.click("Start round")

    for name in ["ann", "ben", "cy"] {
      tab.click("Sign out")
      join_by_form(tab, name)
      tab.type("Class code", code)
      tab.click("Ask to join")
    }

    change_places(tab, "admin")
    tab.click("Biology")
    tab.click(css("[role=tab]:nth-child(2)"))
    for name in ["ann", "ben", "cy"] { tab.click("Let in {name}@example.com") }

    change_places(tab, "ann")
    tab.click("Cells")
    tab.type("Question", "What makes ATP?")
    tab.type("Choice A", "Mitochondrion")
    tab.type("Choice B", "Nucleus")
    for control in ["A is right", "Hand in"] { tab.click(control) }

    change_places(tab, "admin")
    for control in ["Cells", "Approve", "Open the quiz", "Open it"] { tab.click(control) }
    change_places(tab, "ben")
    for control in ["Cells", "Mitochondrion"] { tab.click(control) }
    change_places(tab, "cy")
    for control in ["Cells", "Nucleus"] { tab.click(control) }

    change_places(tab, "admin")
    for control in ["Cells", "Close the round", "Close it"] { tab.click(control) }
    expect tab.texts(css("td :is(.name, .score)"))
      == ["ann", "0 of 0", "3 of 3", "ben", "1 of 1", "0 of 3", "cy", "0 of 1", "0 of 3"]
  })
}
