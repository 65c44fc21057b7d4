import test_tabs { css }
import server/scenarios { anonymous }
import ./account { joined, signed_in }
import ./classroom { Classroom }
import ./main { play }
import ./people { invited }

with scenarios

test "a teacher creates a class, which other teachers don't see" with test_tabs {
  play(() => {
    tab = invited("tess", :teacher).0.open_tab("/")
    tab.type("Class name", "Biology")
    tab.click("Create class")
    expect tab.texts(css("h1")) == ["Biology"]
    tab.click("Classes")
    expect tab.texts(css(".class-card h2")) == ["Biology"]
    expect invited("tom", :teacher).0.send(Server.classes.mine()).is_empty()
  })
}

test "a student or a visitor can't create a class" with test_tabs {
  play(() => {
    ann = joined("ann")
    expect not ann.open_tab("/").is_visible("Create class")
    expect ann.send(Server.classes.create("Mine")) fails e
      and e.message == "Only a teacher can create a class."
    expect anonymous().send(Server.classes.create("Mine")) fails e and e.kind is :signed_out
  })
}

test "a teacher who is made a student loses their classes" {
  play(() => {
    (tess, tess_id) = invited("tess", :teacher)
    class_id = tess.send(Server.classes.create("Biology"))
    _ = signed_in("admin").send(Server.people.set_role(tess_id, :student))
    expect tess.send(Server.classes.mine()).is_empty()
    expect tess.send(Server.classes.one(class_id)) fails e and e.kind is :not_found
  })
}

test "a teacher renames their class and themselves, and a student can do neither" with test_tabs {
  play(() => {
    room = Classroom()
    (ann, desk) = (room.enroll("ann"), room.teacher.open_tab("/classes/{room.id}"))
    desk.click("Rename")
    desk.type("Class name", "Botany")
    desk.click("Save")
    desk.click("Account")
    desk.type("The name that your students see", "Ms Okafor")
    desk.click("Change name")
    expect ann.open_tab("/").texts(css(".class-card hgroup > *")) == ["Botany", "Ms Okafor"]

    expect not ann.open_tab("/account").is_visible("Change name")
    expect ann.send(Server.account.rename(Edit.of("ann", "ben"))) fails e and e.kind is :forbidden
    expect ann.send(Server.classes.rename(room.id, Edit.of("Botany", "Recess"))) fails e
      and e.kind is :forbidden
  })
}
