fn tidied(choices: [ChoiceText], right_choice: Int?) -> (List<ChoiceText>, Int) {
  (kept, key) =
    Wording { prompt: "Which?", choices, right_choice, explanation: "" }.choices_and_key()
  (kept, key.choice)
}

test "the key follows its choice when blank ones are dropped" {
  expect tidied(["", "Co", " ", "CO", "C"], 3) == (["Co", "CO", "C"], 1)
}

test "a question needs 2 to 6 different choices" {
  expect tidied(["a", "b", "c", "d", "e", "f"], 5).1 == 5
  expect tidied(["a", "\u{a0}"], 0) fails e and e.message == "Give 2 to 6 choices."
  expect tidied(["a", "b", "c", "d", "e", "f", "g"], 0) fails e
    and e.message == "Give 2 to 6 choices."
  expect tidied(["a", "b", "a "], 1) fails e and e.message == "Two of the choices are the same."
}

test "the key has to be one of the choices" {
  expect tidied(["a", "b", ""], each(none, some(-1), some(2), some(3))) fails e
    and e.message == "Mark which choice is the right answer."
}

test "two choices that look the same are refused, and one that shows nothing is blank" {
  expect tidied(["cell wall", "cell  wall"], 0) fails e
    and e.message == "Two of the choices are the same."
  expect tidied(["a", "\u{200b}"], 0) fails e and e.message == "Give 2 to 6 choices."
}

// Each of these changes the text below without changing what the page shows.
table Disguise     | plain: Str | disguised: Str {
  two_spaces       | " "        | "  "
  no_break_space   | " "        | "\u{a0}"
  line_break       | " "        | "\n"
  leading_tab      | "c"        | "\tc"
  separate_accent  | "\u{e9}"   | "e\u{301}"
  zero_width_space | " "        | "\u{200b} \u{200b} "
  word_joiner      | " "        | "\u{2060} "
  soft_hyphen      | "\u{e9}"   | "\u{ad}\u{e9}\u{ad}"
  joiner           | "a"        | "a\u{200d}"
  direction_mark   | "t"        | "t\u{200e}"
}

test "a choice can't be given twice, in any disguise" (disguises: List<Disguise>) {
  var twin = "caf\u{e9} au lait"
  for disguise in Set.of(disguises) { twin = twin.replace(disguise.plain, disguise.disguised) }
  expect tidied(["caf\u{e9} au lait", "tea", twin], 0) fails e
    and e.message == "Two of the choices are the same."
}

const england = "\u{1f3f4}\u{e0067}\u{e0062}\u{e0065}\u{e006e}\u{e0067}\u{e007f}"
const scotland = "\u{1f3f4}\u{e0067}\u{e0062}\u{e0073}\u{e0063}\u{e0074}\u{e007f}"

test "a Braille blank by itself is a blank choice" {
  choices: List<ChoiceText> = ["Rome", "Paris", "\u{2800}"]
  expect tidied(choices, 2) fails e and e.message == "Mark which choice is the right answer."
  expect tidied(choices, 0) == (["Rome", "Paris"], 0)
}

test "choices that look different are kept as they were typed, however close they are" {
  pair = each<List<ChoiceText>>(
    ["resume", "r\u{e9}sum\u{e9}"],
    ["x2", "x\u{b2}"],
    ["a  part", "apart"],
    ["\u{1f469}\u{200d}\u{1f52c}", "\u{1f469}\u{1f52c}"],        // one emoji, and two
    ["\u{645}\u{6cc}\u{200c}\u{631}", "\u{645}\u{6cc}\u{631}"],  // Persian, apart and joined
    ["Co", "CO"],
    [england, scotland],
    ["\u{2801}\u{2800}\u{2803}", "\u{2801}\u{2803}"],  // Braille, with a blank and without
  )
  expect tidied(pair, 1) == (pair, 1)
}

fn are_twins(one: ChoiceText, other: ChoiceText) -> Bool {
  _ = tidied(["first", one, other], 0) catch e {
    expect e.message == "Two of the choices are the same."
    return true
  }

  false
}

table Unseen         | text: Str {
  joiner             | "\u{200d}"
  non_joiner         | "\u{200c}"
  emoji_selector     | "\u{fe0f}"
  ideograph_selector | "\u{e0100}"
  mongolian_selector | "\u{180b}"
  tag                | "\u{e0067}"
  zero_width_space   | "\u{200b}"
  direction_override | "\u{202e}"
  hangul_filler      | "\u{3164}"
  annotation_anchor  | "\u{fff9}"
  missing_object     | "\u{fffc}"
}

// No joiner, selector or tag changes how these are drawn.
const letters = "a|ế|e\u{301}|Ω|ж|ա|ა|\u{5e9}|\u{5e9}\u{5c1}|ก|ሀ|あ|カ|한|Ａ|𝐀"
const signs = "5|#|\u{663}|३|€|’|—|\u{60c}|।|。|≤|½|⠁|\u{631} |😀 "
const unshaped: List<Text> = "{letters}|{signs}".split('|').list().map(it => Text(it))

test "an invisible character never makes a new choice of a sign, a digit or an unshaped letter" {
  (text, unseen) = (each(unshaped), each(Unseen.all).text)
  expect are_twins(text, "{text}{unseen}") and are_twins(text, "{unseen}{text}")
  expect are_twins("{text}x", "{text}{unseen}x")
}

test "nor does any run of them, or a Braille blank for a space" (parts: List<(u8, List<Unseen>)>) {
  var plain = "x", disguised = "x\u{2800}"
  for (which, run) in parts[..min(parts.size, 5)] {
    text = unshaped[which % unshaped.size]
    plain += " {text}"
    disguised += "{text}{run[..min(run.size, 5)].map(it => Text(it.text)).join("")}\u{2800}"
  }

  expect are_twins(plain, disguised)
}

test "an invisible character counts just where it shapes an emoji or a letter" {
  (before, after, counting) = each<(Text, Text, List<Unseen>)>(
    ("\u{1f469}", "\u{1f52c}", [:joiner, :emoji_selector]),
    ("\u{1f469}\u{1f3fd}", "\u{1f52c}", [:joiner, :emoji_selector]),  // with a skin tone
    ("\u{2764}", "", [:emoji_selector]),                              // a heart
    ("\u{1f3f4}", "", [:emoji_selector, :tag]),                       // a flag
    ("5", "\u{20e3}", [:emoji_selector]),                             // a key cap
    ("葛", "", [:ideograph_selector]),
    ("\u{645}\u{6cc}", "\u{631}", shaping),         // Persian
    ("\u{628}\u{650}", "\u{647}", shaping),         // Arabic, with a vowel sign
    ("\u{915}\u{94d}", "\u{937}", shaping),         // Hindi, with a virama
    ("\u{dc1}\u{dca}", "\u{dbb}\u{dd3}", shaping),  // Sinhala
    ("\u{1820}", "", shaping),                      // Mongolian
  )
  unseen = each(Unseen.all)
  expect are_twins("{before}{after}", "{before}{unseen.text}{after}") == not counting.has(unseen)
}

const shaping: List<Unseen> = [
  :joiner, :non_joiner, :emoji_selector, :ideograph_selector, :mongolian_selector, :tag,
]
