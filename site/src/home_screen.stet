// The first screen, with the classes that someone teaches or is in.
import router
import ../../src/account
import ../../src/classes { ClassCard }
import ../../src/roster
import ../../src/rounds
import ./layout { Field, Shell }
import ./names { Name }
import ./round_list { RoundTile }

view HomeScreen() at "/" in Shell {
  live cards = await Server.classes.mine()
  live under_way = await Server.rounds.under_way()
  live is_teacher = await Server.account.is_teacher()

  <title>"Your classes"</title>
  <h1>"Your classes"</h1>
  <div class="with-aside">
    <div class="stack">
      <ClassTiles cards={@cards} is_teacher={@is_teacher}/>
      if not @under_way.is_empty() { <h2>"Rounds under way"</h2> }
      for card in @under_way { <RoundTile card={card} shows_class={true}/> }
    </div>
    <aside>
      if @is_teacher { <NewClassForm/> } else { <JoinClassForm/> }
    </aside>
  </div>
}

view ClassTiles(cards: List<ClassCard>, is_teacher: Bool) {
  if not cards.is_empty() {
    <div class="class-cards">
      for card in cards { <ClassTile card={card}/> }
    </div>
  } else if is_teacher {
    <p class="empty">"Create your first class, and you'll get a code to give your students."</p>
  } else {
    <p class="empty">
      "You aren't in a class yet. Ask your teacher for its code. If you're a teacher yourself, ask this site's admin for that role."
    </p>
  }
}

view ClassTile(card: ClassCard) {
  <article class="card stack class-card">
    <hgroup>
      <h2>
        if card.place is :waiting {
          {card.name}
        } else {
          <a class="card-link" href="/classes/{card.id}">{card.name}</a>
        }
      </h2>
      <p><Name name={card.teacher}/></p>
    </hgroup>
    <p class="row">
      if card.place is :waiting {
        <span class="status warning">"Waiting for the teacher to let you in"</span>
      } else {
        <span class="muted">{card.student_count.with_noun("student", "students")}</span>
      }
      if card.waiting_count > 0 {
        <span class="badge warning">"{card.waiting_count} waiting to join"</span>
      }
    </p>
  </article>
}

view NewClassForm() {
  <form
    class="card short-form"
    on.submit={
      id = await Server.classes.create(form)
      router.push("/classes/{id}?tab=students")
    }
  >
    <h2>"Start a class"</h2>
    <Field
      label="Class name"
      name="name"
      placeholder="Biology, period 3"
      required
      autocomplete="off"
    />
    <button class="primary">"Create class"</button>
  </form>
}

view JoinClassForm() {
  <form
    class="card short-form"
    on.submit={
      await Server.roster.ask_to_join(form)
      form.reset()
    }
  >
    <h2>"Join a class"</h2>
    <Field label="Class code" name="code" required autocomplete="off" autocapitalize="characters"/>
    <button class="primary">"Ask to join"</button>
  </form>
}
