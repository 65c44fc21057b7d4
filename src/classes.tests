import test_tabs { css }
import server/scenarios { anonymous }
import ./account { joined, signed_in }
import ./main { play }
import ./people { invited }

with scenarios

test "a teacher creates a class, which other teachers don't see" with test_tabs {
  play(() => {
    tab = invited("tess", :teacher).0.open_tab("/")
    tab.type("Class name", "Biology")
    tab.click("Create class")
    expect tab.texts(css("h1")) == ["Biology"]
    tab.click("Classes")
    expect tab.texts(css(".class-card h2")) == ["Biology"]
    expect invited("tom", :teacher).0.send(Server.classes.mine()).is_empty()
  })
}

test "a student or a visitor can't create a class" with test_tabs {
  play(() => {
    ann = joined("ann")
    expect not ann.open_tab("/").is_visible("Create class")
    expect ann.send(Server.classes.create("Mine")) fails e
      and e.message == "Only a teacher can create a class."
    expect anonymous().send(Server.classes.create("Mine")) fails e and e.kind is :signed_out
  })
}

test "a teacher who is made a student loses their classes" {
  play(() => {
    (tess, tess_id) = invited("tess", :teacher)
    class_id = tess.send(Server.classes.create("Biology"))
    signed_in("admin").send(Server.people.set_role(tess_id, :student))
    expect tess.send(Server.classes.mine()).is_empty()
    expect tess.send(Server.classes.one(class_id)) fails e and e.kind is :not_found
  })
}
