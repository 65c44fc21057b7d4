// A question as its author types it.
import calls
import ../share/limits { max_choices }
import ./lookalikes { as_shown }
import ./state { ChoiceText, Key, Paragraph, Prompt, Question }

// `right_choice` is a position in `choices`, some of which may be blank.
pub data Wording {
  prompt: Prompt,
  choices: List<ChoiceText> = ["", "", "", ""],
  right_choice: Int?,
  explanation: Paragraph,
}

pub fn Wording.new(question: Question, key: Key) -> Wording {
  Wording {
    prompt: question.prompt,
    choices: question.choices,
    right_choice: key.choice,
    explanation: key.explanation,
  }
}

// Returns the choices that aren't blank, and the key to them, or tells the author what to mend.
pub fn Wording.choices_and_key(self) -> (List<ChoiceText>, Key) {
  claim if succeeds {
    2 <= result.0.size <= 6 and 0 <= result.1.choice < result.0.size
  }

  // The key follows the choice that the author marked.
  claim if succeeds {
    @right_choice is some(marked) and @choices.get(marked) == result.0.get(result.1.choice)
  }

  // Classmates see the choices, so their order mustn't depend on which is right.
  claim if succeeds { result.0 == filled_in(@choices) }

  var choices = List<ChoiceText>(), right: Int? = none
  for position, text in @choices {
    invariant if right is some(at) {
      0 <= at < choices.size
        and @right_choice is some(marked)
        and @choices.get(marked) == choices.get(at)
    }

    if as_shown(text).is_empty() { continue }
    if @right_choice == position { right = choices.size }
    choices.push(text)
  }

  if not 2 <= choices.size <= max_choices { fail calls.invalid("Give 2 to {max_choices} choices.") }

  // Case counts, since a question may be about Co and CO.
  if Set.of(choices.map(text => as_shown(text))).size < choices.size {
    fail calls.invalid("Two of the choices are the same.")
  }

  choice = right else fail calls.invalid("Mark which choice is the right answer.")
  (choices, Key { choice, explanation: @explanation })
}

pub spec fn filled_in(choices: [ChoiceText]) -> [ChoiceText] {
  choices.filter(text => not as_shown(text).is_empty())
}
