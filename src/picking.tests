// How a student picks a choice in the quiz, and what mustn't pick one.
import test_tabs { BrowserTab, css, in_row, wait }
import server/scenarios { TestClient }
import ./classroom { Classroom }
import ./main { play }
import ./quiz
import ./state { ChoiceText }

with scenarios, test_tabs

const choices: List<ChoiceText> = ["Oak", "Ash", "Elm", "Yew"]

// Ben has a quiz open, of five questions with four choices each. It's taller than his window.
data Sitting { ben: TestClient, round: Text, tab: BrowserTab }

fn Sitting.new() -> Sitting {
  room = Classroom()
  (ann, ben) = (room.enroll("ann"), room.enroll("ben"))
  round = room.start_round("Trees", quota: 5)
  for _ in 0..5 { _ = room.approved(ann, round, "Which?", choices) }
  room.open_quiz(round)
  tab = ben.open_tab("/rounds/{round}")
  Sitting { ben, round, tab }
}

fn Sitting.saved(self) -> List<Int?> { @ben.send(Server.quiz.sheet(@round)).map(it => it.chosen) }

// A choice's control. Both positions count from 0.
fn control(question: Int, choice: Int) -> Text {
  in_row("Question {question + 1}", choices[choice])
}

// This is how far down the window the first question is, once the page has come to rest.
fn Sitting.top(self) -> F64 {
  wait(1s)
  @tab.bounding_box(css("#question-1")).y
}

test "the arrow keys scroll the quiz, and Tab and Space answer it" {
  set_time_limit(2m)
  play(() => {
    sitting = Sitting()
    tab = sitting.tab
    tab.click(control(0, 0))
    at_first = sitting.top()
    for _ in 0..3 { tab.press("down") }
    expect sitting.saved() == [0, none, none, none, none]
    further_down = sitting.top()
    expect further_down < at_first
    for key in ["up", "left", "right"] { tab.press(key) }
    expect sitting.top() > further_down

    tab.scroll_by(css("#question-1"), 0, 10_000)
    at_bottom = sitting.top()
    tab.press("down")
    expect at_bottom < -500.0 and sitting.top() == at_bottom
    expect sitting.saved() == [0, none, none, none, none]

    for (question, choice) in [(0, 1), (0, 2), (0, 3), (1, 0), (1, 1), (1, 2)] {
      tab.press("tab")
      expect tab.is_focused(control(question, choice))
      expect sitting.saved() == [0, none, none, none, none]
    }

    tab.press("space")
    expect sitting.saved() == [0, 2, none, none, none]
  })
}

type Key = down | up | left | right | home | end | tab | space | enter | escape
type Position = Int where 0 <= it <= 3

// `elsewhere` is a pick that Ben makes on another device.
type Step =
  | click(Position, Position)
  | press_on(Position, Position, Key)
  | press(Key)
  | elsewhere(Position, Position)
  | reload

// The question and the choice that have the focus.
fn focused(tab: BrowserTab) -> (Int, Int)? {
  for question in 0..5 {
    for choice in 0..choices.size {
      if tab.is_focused(control(question, choice)) { return (question, choice) }
    }
  }

  none
}

// Returns the question and the choice that this picks on purpose, if any.
fn Sitting.take_step(self, step: Step) -> (Int, Int)? {
  match step {
    :click(question, choice) => {
      @tab.click(control(question, choice))
      (question, choice)
    }
    :press_on(question, choice, key) => {
      @tab.focus(control(question, choice))
      @take_step(:press(key))
    }
    :press(key) => {
      is_deliberate = key is :space | :enter
      target = if is_deliberate { focused(@tab) } else { none }

      // Elsewhere on the screen, those two could follow a link.
      if not is_deliberate or target is not none { @tab.press(key.name) }
      target
    }
    :elsewhere(question, choice) => {
      @ben.send(Server.quiz.answer(@ben.send(Server.quiz.sheet(@round))[question].id, choice))
      (question, choice)
    }
    :reload => {
      @tab.reload()
      none
    }
  }
}

test "the saved answers, and those that show as picked, are just the ones that were picked on purpose" (
  steps: [Step; 8],
) {
  set_time_limit(5m)
  play(() => {
    sitting = Sitting()
    var picked: List<Int?> = [none, none, none, none, none]
    for step in steps {
      if sitting.take_step(step) is some((question, choice)) { picked[question] = choice }
      wait(1s)
      expect sitting.saved() == picked
      shown = picked.filter_map(it => it.map(choice => choices[choice]))
      expect sitting.tab.texts(css(".chosen .choice-text")) == shown
      expect sitting.tab.texts(css("[aria-checked=true] .choice-text")) == shown
    }
  })
}
