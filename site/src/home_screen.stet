// The first screen, with the classes that someone teaches or is in.
import ../../src/account
import ../../src/classes { ClassCard }
import ./layout { Field, Shell }

view HomeScreen() at "/" in Shell {
  live cards = await Server.classes.mine()
  live is_teacher = await Server.account.is_teacher()

  <title>"Your classes"</title>
  <h1>"Your classes"</h1>
  if @cards.is_empty() {
    <p class="empty">
      if @is_teacher {
        "Create your first class, and you'll get a code to give your students."
      } else {
        "You aren't in a class yet. Ask your teacher for its code."
      }
    </p>
  } else {
    <div class="class-cards">
      for card in @cards { <ClassTile card={card}/> }
    </div>
  }
  if @is_teacher { <NewClassForm/> }
}

view ClassTile(card: ClassCard) {
  <article class="card stack class-card">
    <hgroup><h2>{card.name}</h2><p>{card.teacher}</p></hgroup>
  </article>
}

view NewClassForm() {
  <form
    class="card short-form"
    on.submit={
      _ = await Server.classes.create(form)
      form.reset()
    }
  >
    <h2>"Start a class"</h2>
    <Field
      label="Class name"
      name="name"
      placeholder="Biology, period 3"
      required
      autocomplete="off"
    />
    <button class="primary">"Create class"</button>
  </form>
}
