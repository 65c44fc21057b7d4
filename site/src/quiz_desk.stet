// Where a student answers their classmates' questions.
import widgets/tabs
import ../../src/quiz { QuizQuestion }
import ../../src/rounds { RoundCard }
import ./layout { Loading }
import ./own_questions { LockedQuestions }
import ./question_parts { letter_for }

table Tab | label: Str {
  quiz    | "Quiz"
  own     | "Your questions"
}

pub view QuizDesk(round: RoundCard) {
  live sheet = Server.quiz.sheet(round.id)
  var tab = Tab.quiz

  <tabs.Tabs id="quiz" aria-label="Round" items={Tab.all} selected={@tab} on.select={@tab = value}>
    view label(item) { {item.label} }
  </tabs.Tabs>
  <tabs.Panel id="quiz">
    if @tab is :own {
      <LockedQuestions round_id={round.id}/>
    } else if @sheet is some(questions) {
      <Sheet questions={questions} is_excused={round.is_excused}/>
    } else {
      <Loading failure={@sheet.failure}/>
    }
  </tabs.Panel>
}

view Sheet(questions: List<QuizQuestion>, is_excused: Bool) {
  if questions.is_empty() {
    <p class="empty">
      "This quiz has no questions by anyone else, so there's nothing for you to answer."
    </p>
  } else {
    <div class="with-aside">
      <div class="stack">
        for question in questions { <QuestionToAnswer question={question}/> }
      </div>
      <SheetProgress questions={questions} is_excused={is_excused}/>
    </div>
  }
}

view QuestionToAnswer(question: QuizQuestion) {
  // A pick shows at once, and goes back with a notice if it can't be saved.
  live pending = Server.quiz.answer.pending_for(question.id)?.choice
  live chosen = if @pending is none { question.chosen } else { @pending }

  <article class="card stack" id="question-{question.number}">
    <div class="row">
      <span class="muted">"Question {question.number}"</span>
      if @pending is not none {
        <span class="status end">"Saving"</span>
      } else if question.chosen is not none {
        <span class="status primary end">"Saved"</span>
      }
    </div>
    <h3 class="prompt">{question.prompt}</h3>

    // With the browser's own radio buttons, an arrow key that's meant to scroll would pick one.
    <div class="choices" role="radiogroup" aria-label="Question {question.number}">
      for i, text in question.choices key i {
        <button
          class="plain choice"
          class.chosen={@chosen == i}
          role="radio"
          aria-label={text}
          aria-checked={@chosen == i}
          on.click={Server.quiz.answer(question.id, i)}
        >
          <span class="letter">{letter_for(i)}</span>
          <span class="choice-text">{text}</span>
        </button>
      }
    </div>
  </article>
}

view SheetProgress(questions: List<QuizQuestion>, is_excused: Bool) {
  live answered = questions.count(question => question.chosen is not none)

  <aside class="card stack">
    <h3 role="status">"{@answered} of {questions.size} answered"</h3>
    <nav class="jumps" aria-label="Questions">
      for question in questions {
        <a href="#question-{question.number}" class.done={question.chosen is not none}>
          "{question.number}"
        </a>
      }
    </nav>
    <p class="muted">
      if @answered == questions.size {
        "That's all of them, and there's nothing to hand in. "
      } else if not is_excused {
        "One that you skip counts as wrong. "
      }
      "You can change your answers until your teacher closes the round."
    </p>
    <small class="muted">
      "A missing number is a question of your own, or one that was voided."
    </small>
  </aside>
}
