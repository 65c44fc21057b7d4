import test_tabs { css }
import server/scenarios { becomes_true }
import ./account { joined }
import ./classes
import ./classroom { Classroom }
import ./main { play }
import ./people { invited }
import ./rounds

with scenarios

test "a student asks to join, and the class opens once the teacher lets them in" with test_tabs {
  play(() => {
    room = Classroom()
    (desk, tab) =
      (room.teacher.open_tab("/classes/{room.id}?tab=students"), joined("ann").open_tab("/"))
    tab.type("Class code", "nope")
    tab.click("Ask to join")
    expect tab.is_visible("No class has that code. Check it with your teacher.")
    tab.type("Class code", desk.texts(css(".class-code"))[0].lower_ascii())
    tab.click("Ask to join")
    expect tab.is_visible("Waiting for the teacher to let you in")
    expect room.teacher.open_tab("/").is_visible("1 waiting to join")

    expect becomes_true(10s, () => desk.is_visible("ann@example.com"))
    desk.click("Let in ann@example.com")
    expect desk.is_visible("1 student")
    expect becomes_true(10s, () => tab.is_visible("1 student"))
    tab.click("Biology")
    expect tab.texts(css("h1")) == ["Biology"] and not tab.is_visible(css(".class-code"))

    desk.click("Remove ann@example.com")
    desk.click(css("dialog button", text: "Remove"))
    expect desk.is_visible("0 students")
    expect becomes_true(10s, () => tab.is_visible("That isn't one of your classes."))
  })
}

test "a request that's turned down can be made again, and canceling a removal keeps the student"
    with test_tabs {
  play(() => {
    room = Classroom()
    (_, ben) = (room.enroll("ann"), joined("ben"))
    ben.send(Server.roster.ask_to_join(room.code()))
    (desk, tab) = (room.teacher.open_tab("/classes/{room.id}?tab=students"), ben.open_tab("/"))
    addresses = css(".list small")
    expect desk.texts(addresses) == ["ben@example.com", "ann@example.com"]
    expect tab.is_visible("Biology")
    desk.click("Turn down ben@example.com")
    expect desk.texts(addresses) == ["ann@example.com"]
    expect becomes_true(10s, () => not tab.is_visible("Biology"))

    ben.send(Server.roster.ask_to_join(room.code()))
    expect becomes_true(10s, () => desk.is_visible("Let in ben@example.com"))
    desk.click("Remove ann@example.com")
    desk.click("Cancel")
    desk.reload()
    expect desk.texts(addresses) == ["ben@example.com", "ann@example.com"]
    expect desk.is_visible("1 student")
  })
}

test "someone who is waiting or was removed sees nothing of the class" {
  play(() => {
    room = Classroom()
    (ann, ben) = (joined("ann"), room.enroll("ben"))
    ann.send(Server.roster.ask_to_join(room.code()))
    room.remove("ben")
    _ = (room.enroll("cy"), room.start_round("Cells"))
    expect ann.send(Server.classes.mine())
      == [classes.ClassCard { id: room.id, name: "Biology", teacher: "tess" }]
    expect ben.send(Server.classes.mine()).is_empty()
    for outsider in [ann, ben] {
      expect outsider.send(Server.rounds.under_way()).is_empty()
      expect outsider.send(Server.classes.one(room.id)) fails e and e.kind is :not_found
    }
  })
}

test "only the class's teacher sees or changes its roster" {
  play(() => {
    room = Classroom()
    (ann, ben, (tom, _)) = (joined("ann"), room.enroll("ben"), invited("tom", :teacher))
    ann.send(Server.roster.ask_to_join(room.code()))
    stranger = "That isn't one of your classes."
    for (caller, why) in [
      (ann, stranger),
      (tom, stranger),
      (ben, "Only the teacher can do that."),
    ] {
      expect caller.send(Server.roster.list(room.id)) fails e and e.message == why
      expect caller.send(Server.roster.let_in(room.id, room.id_of("ann"))) fails e
        and e.message == why
      expect caller.send(Server.roster.remove(room.id, room.id_of("ben"))) fails e
        and e.message == why
      expect caller.send(Server.roster.replace_code(room.id)) fails e and e.message == why
    }
  })
}

test "nobody joins their own class, joins twice, or joins by a code that was replaced" {
  play(() => {
    room = Classroom()
    asking = Server.roster.ask_to_join(room.code())
    expect room.teacher.send(asking) fails e and e.message == "That's your own class."
    expect room.enroll("ann").send(asking) fails e and e.message == "You're already in that class."
    room.teacher.send(Server.roster.replace_code(room.id))
    expect joined("ben").send(asking) fails e and e.message.starts_with("No class has that code.")
    _ = room.enroll("cy")
  })
}
