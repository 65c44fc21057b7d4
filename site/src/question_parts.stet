// The pieces that a question is drawn from, on any screen.
import avatar { Avatar }
import icons { Icon }
import ../../src/writing { Status, Wording }
import ./names { Name }

pub fn letter_for(position: Int) -> Text { "ABCDEF"[position..position + 1] }

// Gives "A", "A and B" or "A, B and D".
pub fn letters_for(positions: [Int]) -> Text {
  letters = positions.map(position => letter_for(position))
  if letters.size < 2 { return letters.join("") }
  "{letters[..letters.size - 1].join(", ")} and {letters[letters.size - 1]}"
}

expect letters_for([1]) == "B" and letters_for([0, 1, 3]) == "A, B and D"

pub fn authors_key(wording: Wording) -> List<Int> {
  if wording.right_choice is some(choice) { [choice] } else { [] }
}

pub fn count_questions(count: Int) -> Text { count.with_noun("question", "questions") }

pub view Author(name: Str) {
  <div class="row"><Avatar name={name}/><span class="author muted"><Name name={name}/></span></div>
}

pub view StatusBadge(status: Status) {
  match status {
    :waiting => <span class="badge">"Waiting for review"</span>
    :sent_back => <span class="badge warning">"Sent back"</span>
    :approved => <span class="badge success">"Approved"</span>
    :voided => <span class="badge danger">"Voided"</span>
  }
}

// Once there are answers, `picks` counts those who picked each choice, and `chosen` is the
// viewer's.
pub view ChoicesWithKey(
  choices: [Text],
  right_choices: [Int],
  picks: [Int] = [],
  chosen: Int? = none,
) {
  live respondents = picks.sum()

  <ol class="choices">
    for i, text in choices key i {
      <li class="choice" class.right={right_choices.has(i)}>
        <span class="letter">{letter_for(i)}</span>
        <span class="choice-text">{text}</span>
        if chosen == i { <span class="badge primary yours">"You"</span> }
        if right_choices.has(i) {
          <span class="key-mark"><Icon name={icons.check}/>"Right"</span>
        }
        if @respondents > 0 {
          <span class="picks">"{picks[i]}"</span>
          <span class="sr-only">"picked this"</span>
          <span class="share" style.width="{100 * picks[i] / @respondents}%"></span>
        }
      </li>
    }
  </ol>
}

pub view Explanation(text: Str) {
  if not text.is_blank() { <p class="typed muted"><strong>"Why: "</strong>{text}</p> }
}
