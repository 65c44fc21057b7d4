// A question with its key, and how the class answered it.
import ../../src/results { QuestionResult }
import ./names { Name }
import ./question_parts { ChoicesWithKey, Explanation, StatusBadge, authors_key, letters_for }
import ./verdicts { VerdictBadge }

// The children go at the end of its last line, and `challenges` just above that.
pub view ResultCard(question: QuestionResult, challenges: view(), children: view()) {
  live wording = question.submission.wording
  live is_voided = question.submission.status is :voided

  <article class="card stack" class.voided={@is_voided} id="question-{question.number}">
    <div class="row">
      <span class="muted byline">
        "Question {question.number}"
        if question.author is some(name) { " · " <Name name={name}/> }
      </span>
      <span class="end">
        if @is_voided {
          <StatusBadge status={:voided}/>
        } else {
          <VerdictBadge verdict={question.tally.verdict()}/>
        }
      </span>
    </div>
    <h3 class="prompt">{@wording.prompt}</h3>
    if @is_voided {
      <p class="alert typed">"Voided: {question.submission.teacher_note}"</p>
    }
    if question.correction_reason is some(reason) {
      <div class="alert">
        <div>
          <div class="typed correction">"The key was corrected: {reason}"</div>
          <small class="authors-key">
            "Its author had marked {letters_for(authors_key(@wording))}."
          </small>
        </div>
      </div>
    }
    <ChoicesWithKey
      choices={@wording.choices}
      right_choices={question.right_choices}
      picks={question.picks}
      chosen={question.chosen}
    />
    <Explanation text={@wording.explanation}/>
    challenges()
    <div class="row last-line">
      <span class="muted tally">
        if @is_voided {
          "It doesn't count for anyone."
        } else if question.tally.respondents == 0 {
          "No answers"
        } else {
          "{question.tally.right} of {question.tally.respondents} got it right"
        }
      </span>
      children()
    </div>
  </article>
}
