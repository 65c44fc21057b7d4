// One round. What it shows depends on its stage, and on whether the teacher or a student is
// looking.
import icons { Icon }
import ../../src/rounds
import ./layout { Shell }
import ./own_questions { WritingDesk }
import ./quiz_desk { QuizDesk }
import ./review_desk { ReviewDesk }
import ./round_controls { RoundControls }
import ./stages { StageSteps }
import ./student_results { StudentResults }
import ./teacher_results { TeacherResults }

view RoundScreen(id: Text) at "/rounds/{id}" in Shell {
  live round = await Server.rounds.one(id)

  <title>{@round.plan.topic}</title>
  <header>
    <hgroup>
      <a class="back" href="/classes/{@round.class_id}">
        <Icon name={icons.chevron_left}/>{@round.class_name}
      </a>
      <h1>{@round.plan.topic}</h1>
      if not @round.plan.instructions.is_blank() { <p class="typed">{@round.plan.instructions}</p> }
    </hgroup>
    if @round.is_teacher { <RoundControls round={@round}/> }
  </header>
  <StageSteps current={@round.stage}/>
  if @round.is_excused {
    <p class="alert excused">
      if @round.stage is :closed {
        "You were excused from this round, so you have no scores in it, and your answers didn't count."
      } else {
        "You're excused from this round, so it won't score you. You can still take part for practice, but your answers won't count."
      }
    </p>
  }
  match (@round.stage, @round.is_teacher) {
    (:writing, true) => <ReviewDesk round={@round}/>
    (:writing, false) => <WritingDesk round={@round}/>
    (_, true) => <TeacherResults round={@round}/>
    (:answering, false) => <QuizDesk round={@round}/>
    (:closed, false) => <StudentResults round={@round}/>
  }
}
