// What a student sees of a closed round: their two scores, and every question with its key.
import icons { Icon }
import ../../share/sweet_spot { top_points }
import ../../src/challenges { OwnChallenge }
import ../../src/results { QuestionResult }
import ../../src/rounds { RoundCard }
import ../../src/score_rows { StudentScores }
import ../../src/scoring { Score }
import ./layout { Loading }
import ./own_challenges { ChallengeButton, OwnChallengeNote }
import ./question_parts { count_questions }
import ./result_card { ResultCard }
import ./scores { ScoreBar }
import ./verdicts { Spectrum }

pub view StudentResults(round: RoundCard) {
  live found = Server.results.of_round(round.id)
  live challenged = Server.challenges.mine(round.id)

  if @found is some(found) and @challenged is some(challenged) {
    own_scores = found.scores.first_where(it => not it.is_excused)
    if own_scores is some(mine) {
      <TwoScores mine={mine}/>
    } else if not round.is_excused {
      <p class="alert">
        "You weren't in the class when this round closed, so you have no scores in it."
      </p>
    }
    <div class="card stack">
      <hgroup>
        <h2>"Where the questions landed"</h2>
        <p>"They go from the hardest to the easiest, with any of yours in purple."</p>
      </hgroup>
      <Spectrum questions={found.questions}/>
    </div>
    is_scored = own_scores is not none
    <Questions
      heading="Your questions"
      questions={found.questions.filter(it => it.is_own)}
      challenged={challenged}
      is_scored={is_scored}
    />
    <Questions
      heading="Your classmates' questions"
      questions={found.questions.filter(it => not it.is_own)}
      challenged={challenged}
      is_scored={is_scored}
    />
  } else {
    <Loading failure={@found.failure else @challenged.failure}/>
  }
}

view TwoScores(mine: StudentScores) {
  <div class="question-grid">
    <ScoreCard heading="Answering" score={mine.answering}>
      if mine.answering.out_of == 0 {
        "There were no questions for you to take."
      } else {
        "That's out of the questions that you could take, so not your own or any that were voided."
      }
    </ScoreCard>
    <ScoreCard heading="Writing" score={mine.writing}>
      "That's out of {top_points} for each question that the round asked for, except any of yours that was voided, had no answer that counts, or was still waiting when the quiz opened."
      if mine.missing > 0 {
        " "
        <strong class="missing">"You had {count_questions(mine.missing)} missing"</strong>
        " (never written, or sent back and not handed in again)."
      }
    </ScoreCard>
  </div>
}

view ScoreCard(heading: Str, score: Score, children: view()) {
  <div class="card stack">
    <h2>{heading}</h2>
    <p class="big-score"><strong>"{score.points}"</strong>" of {score.out_of}"</p>
    <ScoreBar score={score}/>
    <p class="muted">children()</p>
  </div>
}

view Questions(
  heading: Str,
  questions: List<QuestionResult>,
  challenged: List<OwnChallenge>,
  is_scored: Bool,
) {
  if not questions.is_empty() {
    <h2>{heading}</h2>
    <div class="question-grid">
      for question in questions {
        own = challenged.first_where(it => it.question_id == question.submission.id)
        <ResultCard question={question}>
          view challenges() {
            if own is some(challenge) {
              <OwnChallengeNote challenge={challenge} number={question.number} key={challenge.id}/>
            }
          }
          if is_scored and question.submission.status is :approved {
            <Earned question={question}/>
            if own is none { <ChallengeButton question={question}/> }
          }
        </ResultCard>
      }
    </div>
  }
}

view Earned(question: QuestionResult) {
  <span class="end earned">
    if question.is_own and question.tally.respondents == 0 {
      <span class="badge">"Not counted"</span>
    } else if question.is_own {
      points = question.tally.verdict().points()
      <span class="badge primary">"You earned {points.with_noun("point", "points")}"</span>
    } else if question.chosen is none {
      <span class="badge">"You didn't answer"</span>
    } else if question.right_choices.any(choice => question.chosen == choice) {
      <span class="badge success"><Icon name={icons.check}/>"You got it right"</span>
    } else {
      <span class="badge danger"><Icon name={icons.x}/>"You missed it"</span>
    }
  </span>
}
