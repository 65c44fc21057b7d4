fn tidied(choices: [ChoiceText], right_choice: Int?) -> (List<ChoiceText>, Int) {
  (kept, key) =
    Wording { prompt: "Which?", choices, right_choice, explanation: "" }.choices_and_key()
  (kept, key.choice)
}

test "the key follows its choice when blank ones are dropped" {
  expect tidied(["", "Co", " ", "CO", "C"], 3) == (["Co", "CO", "C"], 1)
}

test "a question needs 2 to 6 different choices" {
  expect tidied(["a", "b", "c", "d", "e", "f"], 5).1 == 5
  expect tidied(["a", "\u{a0}"], 0) fails e and e.message == "Give 2 to 6 choices."
  expect tidied(["a", "b", "c", "d", "e", "f", "g"], 0) fails e
    and e.message == "Give 2 to 6 choices."
  expect tidied(["a", "b", "a "], 1) fails e and e.message == "Two of the choices are the same."
}

test "the key has to be one of the choices" {
  expect tidied(["a", "b", ""], each(none, some(-1), some(2), some(3))) fails e
    and e.message == "Mark which choice is the right answer."
}

test "two choices that look the same are refused, and one that shows nothing is blank" {
  expect tidied(["cell wall", "cell  wall"], 0) fails e
    and e.message == "Two of the choices are the same."
  expect tidied(["a", "\u{200b}"], 0) fails e and e.message == "Give 2 to 6 choices."
}

// Each of these changes the text below without changing what the page shows.
table Disguise     | plain: Str | disguised: Str {
  two_spaces       | " "        | "  "
  no_break_space   | " "        | "\u{a0}"
  line_break       | " "        | "\n"
  leading_tab      | "c"        | "\tc"
  separate_accent  | "\u{e9}"   | "e\u{301}"
  zero_width_space | " "        | "\u{200b} \u{200b} "
  word_joiner      | " "        | "\u{2060} "
  soft_hyphen      | "\u{e9}"   | "\u{ad}\u{e9}\u{ad}"
  joiner           | "a"        | "a\u{200d}"
  direction_mark   | "t"        | "t\u{200e}"
}

test "a choice can't be given twice, in any disguise" (disguises: List<Disguise>) {
  var twin = "caf\u{e9} au lait"
  for disguise in Set.of(disguises) { twin = twin.replace(disguise.plain, disguise.disguised) }
  expect tidied(["caf\u{e9} au lait", "tea", twin], 0) fails e
    and e.message == "Two of the choices are the same."
}

const england = "\u{1f3f4}\u{e0067}\u{e0062}\u{e0065}\u{e006e}\u{e0067}\u{e007f}"
const scotland = "\u{1f3f4}\u{e0067}\u{e0062}\u{e0073}\u{e0063}\u{e0074}\u{e007f}"

test "a Braille blank by itself is a blank choice" {
  choices: List<ChoiceText> = ["Rome", "Paris", "\u{2800}"]
  expect tidied(choices, 2) fails e and e.message == "Mark which choice is the right answer."
  expect tidied(choices, 0) == (["Rome", "Paris"], 0)
}

test "choices that look different are kept as they were typed, however close they are" {
  pair = each<List<ChoiceText>>(
    ["resume", "r\u{e9}sum\u{e9}"],
    ["x2", "x\u{b2}"],
    ["a  part", "apart"],
    ["\u{1f469}\u{200d}\u{1f52c}", "\u{1f469}\u{1f52c}"],        // one emoji, and two
    ["\u{645}\u{6cc}\u{200c}\u{631}", "\u{645}\u{6cc}\u{631}"],  // Persian, apart and joined
    ["Co", "CO"],
    [england, scotland],
    ["\u{2801}\u{2800}\u{2803}", "\u{2801}\u{2803}"],  // Braille, with a blank and without
  )
  expect tidied(pair, 1) == (pair, 1)
}
