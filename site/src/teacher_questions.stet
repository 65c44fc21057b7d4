// The quiz's questions as the teacher sees them, with their challenges and what can be done.
import icons { Icon }
import ../../src/challenges { Ruling }
import ../../src/disputes { Dispute }
import ../../src/results { QuestionResult }
import ./challenge_parts { ReceivedNote, count_open }
import ./dispute_dialogs { CorrectionDialog, KeepDialog, VoidDialog }
import ./result_card { ResultCard }

// Both lists are in the quiz's order. The dialogs are drawn here, so that what's typed in one stays
// if its card moves or goes.
pub view TeacherQuestions(
  questions: List<QuestionResult>,
  disputes: List<Dispute>,
  only_challenged: Bool,
) {
  live shown = if only_challenged { most_challenged_first(questions, disputes) } else { questions }
  var deciding: (Ruling, Int)? = none

  if @shown.is_empty() { <p class="empty">"There are no open challenges."</p> }
  <div class="question-grid">
    for question in @shown {
      <DisputeCard
        question={question}
        dispute={disputes[question.number - 1]}
        on.decide={@deciding = (value, question.number)}
      />
    }
  </div>
  if @deciding is some((ruling, number)) {
    (question, dispute) = (questions[number - 1], disputes[number - 1])
    match ruling {
      :corrected => <CorrectionDialog
        question={question}
        dispute={dispute}
        on.close={@deciding = none}
      />
      :kept => <KeepDialog question={question} dispute={dispute} on.close={@deciding = none}/>
      :voided => <VoidDialog question={question} on.close={@deciding = none}/>
    }
  }
}

fn most_challenged_first(questions: [QuestionResult], disputes: [Dispute]) -> List<QuestionResult> {
  questions
    .filter(it => not disputes[it.number - 1].standing.open.is_empty())
    .sorted_by(it => (-disputes[it.number - 1].standing.open.size, it.number))
}

view DisputeCard(question: QuestionResult, dispute: Dispute, on.decide: Ruling) {
  live open_count = dispute.standing.open.size

  <ResultCard question={question}>
    view challenges() {
      if @open_count > 0 {
        <div><span class="badge warning open-count">{count_open(@open_count)}</span></div>
      }
      for challenge in dispute.challenges { <ReceivedNote challenge={challenge}/> }
    }
    if question.submission.status is :approved {
      <div class="row end">
        if @open_count > 0 {
          <button
            class="ghost"
            aria-label="Keep the key of question {question.number}"
            on.click={on.decide(:kept)}
          >
            <Icon name={icons.check}/>"Keep"
          </button>
        }
        <button
          class="ghost"
          aria-label="Correct question {question.number}"
          on.click={on.decide(:corrected)}
        >
          <Icon name={icons.pencil}/>"Correct"
        </button>
        <button
          class="ghost"
          aria-label="Void question {question.number}"
          on.click={on.decide(:voided)}
        >
          <Icon name={icons.ban}/>"Void"
        </button>
      </div>
    }
  </ResultCard>
}
