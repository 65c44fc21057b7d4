// Where a teacher gives out the class's code, and lets students in or removes them.
import avatar { Avatar }
import icons { Icon }
import widgets/dialog
import widgets/toasts
import ../../src/roster { Student }
import ./layout { Loading }
import ./names { Name }

pub view RosterPanel(class_id: Text) {
  live listed = Server.roster.list(class_id)

  if @listed is some(listed) {
    <ClassCode class_id={class_id} code={listed.code}/>
    if not listed.waiting.is_empty() {
      <hgroup>
        <h2>"Waiting to join"</h2>
        <p>
          "Check each address. With a second account, a student could answer their own questions."
        </p>
      </hgroup>
      <ul class="list">
        for student in listed.waiting { <RequestRow class_id={class_id} student={student}/> }
      </ul>
    }
    <h2>{listed.students.size.with_noun("student", "students")}</h2>
    if listed.students.is_empty() {
      <p class="empty">"Students appear here once they've entered the code."</p>
    } else {
      <ul class="list">
        for student in listed.students { <StudentRow class_id={class_id} student={student}/> }
      </ul>
    }
  } else {
    <Loading failure={@listed.failure}/>
  }
}

view ClassCode(class_id: Text, code: Text) {
  fn replace() {
    detail = "The old one will stop working. Students who have joined stay in the class."
    if await dialog.confirm("Replace the class code?", detail: detail, accept: "Replace") {
      await Server.roster.replace_code(class_id)
    }
  }

  <div class="card row">
    <div>
      <p class="muted">"Students create an account, and then enter this code."</p>
      <p class="class-code">{code}</p>
    </div>
    <div class="row end">
      <button on.click={if await Clipboard.write(code) { toasts.show("The code is copied.") }}>
        <Icon name={icons.clipboard}/>"Copy"
      </button>
      <button class="ghost" on.click={await replace()}>"New code"</button>
    </div>
  </div>
}

view RequestRow(class_id: Text, student: Student) {
  <PersonRow student={student}>
    <button
      class="primary"
      aria-label="Let in {student.email}"
      on.click={await Server.roster.let_in(class_id, student.id)}
    >
      "Let in"
    </button>
    <button
      class="ghost"
      aria-label="Turn down {student.email}"
      on.click={await Server.roster.remove(class_id, student.id)}
    >
      "Turn down"
    </button>
  </PersonRow>
}

view StudentRow(class_id: Text, student: Student) {
  var is_asking = false

  <PersonRow student={student}>
    <button class="ghost" aria-label="Remove {student.email}" on.click={@is_asking = true}>
      "Remove"
    </button>
    if @is_asking {
      <RemovalDialog class_id={class_id} student={student} on.close={@is_asking = false}/>
    }
  </PersonRow>
}

// This isn't a `dialog.confirm`, whose title is a string and so can't hold a Name.
view RemovalDialog(class_id: Text, student: Student, on.close) {
  <dialog.AlertDialog aria-labelledby="removal-title" on.close={on.close()}>
    <h2 id="removal-title">"Remove "<Name name={student.name}/>"?"</h2>
    <p class="muted">
      "Their answers won't count in rounds that are still open. Closed rounds stay as they are."
    </p>
    <footer>
      <button autofocus on.click={on.close()}>"Cancel"</button>
      <button class="danger" on.click={await Server.roster.remove(class_id, student.id)}>
        "Remove"
      </button>
    </footer>
  </dialog.AlertDialog>
}

view PersonRow(student: Student, children: view()) {
  <li>
    <Avatar name={student.name}/>
    <div><Name name={student.name}/><small>{student.email}</small></div>
    children()
  </li>
}
