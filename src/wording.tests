fn tidied(choices: [ChoiceText], right_choice: Int?) -> (List<ChoiceText>, Int) {
  (kept, key) =
    Wording { prompt: "Which?", choices, right_choice, explanation: "" }.choices_and_key()
  (kept, key.choice)
}

test "the key follows its choice when blank ones are dropped" {
  expect tidied(["", "Co", " ", "CO", "C"], 3) == (["Co", "CO", "C"], 1)
}

test "a question needs 2 to 6 different choices" {
  expect tidied(["a", "b", "c", "d", "e", "f"], 5).1 == 5
  expect tidied(["a", "\u{a0}"], 0) fails e and e.message == "Give 2 to 6 choices."
  expect tidied(["a", "b", "c", "d", "e", "f", "g"], 0) fails e
    and e.message == "Give 2 to 6 choices."
  expect tidied(["a", "b", "a "], 1) fails e and e.message == "Two of the choices are the same."
}

test "the key has to be one of the choices" {
  expect tidied(["a", "b", ""], each(none, some(-1), some(2), some(3))) fails e
    and e.message == "Mark which choice is the right answer."
}

test "two choices that look the same are refused, and one that shows nothing is blank" {
  expect tidied(["cell wall", "cell  wall"], 0) fails e
    and e.message == "Two of the choices are the same."
  expect tidied(["a", "\u{200b}"], 0) fails e and e.message == "Give 2 to 6 choices."
}
