#!/usr/bin/env python3
"""Checks in Chromium that no name changes how the words beside it are drawn.

The data has an account for o2@example.com, named Eve and then U+202E, as an earlier release saved it.
"""
import random

from built_server import joined, run, signed_in, unpack_data
from chromium import open_tab

DANA = "\u05d3\u05e0\u05d4"

# Every control of direction, two that end a paragraph, and words that run each way. None of the
# words is in ASCII, which is how `check_screen` tells a name from the page's own letters.
CONTROLS = "\u202a\u202b\u202c\u202d\u202e\u2066\u2067\u2068\u2069\u200e\u200f\u061c\n\u2029"
WORDS = ["\u05d0\u05d1", "\u0639\u0644\u064a", "Жук", "\u0663"]

# These get out of a plain <bdi>, by ending it early or by using up its end.
ESCAPES = ["Жук\u2069\u202e", "\u202eЖук\u2067", "Жук\u2029\u202e", "Жук\n\u202e"]

# Gives each block of text, as a list of its letters with the left, right, top and bottom of each.
MEASURE = """(() => {
  const blocks = new Map(), texts = document.createTreeWalker(document.body, NodeFilter.SHOW_TEXT)
  for (let text; text = texts.nextNode();) {
    let block = text.parentElement
    while (getComputedStyle(block).display.startsWith("inline")) block = block.parentElement
    for (const { 0: letter, index } of text.data.matchAll(/\\S/gu)) {
      const range = new Range()
      range.setStart(text, index)
      range.setEnd(text, index + letter.length)
      const { left, right, top, bottom, width } = range.getBoundingClientRect()
      if (!blocks.has(block)) blocks.set(block, [])
      if (width > 0) blocks.get(block).push([letter, left, right, top, bottom])
    }
  }
  return [...blocks.values()]
})()"""


def follows(later, earlier):
    (_, left, _, top, bottom), (_, _, earlier_right, _, earlier_bottom) = later, earlier
    return left > earlier_right - 2 or (top + bottom) / 2 > earlier_bottom


def check_screen(tab, selector):
    """The page's own letters are in reading order, with each name in its place among them."""
    tab.wait_for(selector)
    for letters in tab.run(MEASURE):
        text, before = "".join(it[0] for it in letters), []
        for letter in letters:
            is_pages_own = letter[0].isascii() or letter[0] == "·"
            for earlier in before:
                if is_pages_own or earlier[0].isascii():
                    assert follows(letter, earlier), f"{letter[0]!a} is out of place in {text!a}"
            before = [letter] if is_pages_own else [*before, letter]
        if (at := text.find(DANA)) >= 0:
            first, second, third = letters[at : at + 3]
            assert follows(first, second) and follows(second, third), f"{text!a} runs the wrong way"


def draw_name():
    return "".join(random.choice(pieces) for pieces in [CONTROLS, WORDS, CONTROLS, CONTROLS] * 2)


def check_tabs(tab, person, path, selectors):
    """Each selector is for something that its tab shows once it has loaded."""
    tab.visit(person, path)
    for number, selector in selectors.items():
        tab.click(f"[role=tab]:nth-of-type({number})")
        check_screen(tab, selector)


def check_people(tab, teacher, names):
    for number, name in enumerate(names):
        teacher.call("people/invite", name=name, email=f"new{number}@example.com", role="teacher")
    joined("admin", "Admin")
    [admin] = [it for it in teacher.call("people/list") if it["email"] == "admin@example.com"]
    teacher.call("people/set_role", id=admin["id"], role="admin")
    tab.visit(teacher, "/people")
    check_screen(tab, "[aria-label='Disable o2@example.com']")
    tab.click("[aria-label='Disable admin@example.com']")
    check_screen(tab, "[role=alert] li")


def check_class(tab, teacher, students, names):
    class_id = teacher.call("classes/create", name="Biology")
    for student in students:
        student.call("roster/ask_to_join", code=teacher.call("roster/list", class_id=class_id)["code"])
    check_tabs(tab, teacher, f"/classes/{class_id}", {2: ".list li"})
    for request in teacher.call("roster/list", class_id=class_id)["waiting"]:
        teacher.call("roster/let_in", class_id=class_id, student_id=request["id"])
    for student in students:
        tab.click(f"[aria-label='Remove {student.email}']")
        check_screen(tab, "dialog[open]")
        tab.click("dialog[open] button")
        tab.wait_for("body:not(:has(dialog[open]))")

    for name in names:
        teacher.call("account/rename", change={"was": teacher.call("account/my_name"), "now": name})
        for person, path in [(students[0], "/"), (teacher, f"/classes/{class_id}")]:
            tab.visit(person, path)
            check_screen(tab, "hgroup")
    return class_id


def check_round(tab, teacher, students, class_id):
    plan = {"topic": "Cells", "instructions": "", "quota": 1}
    round_id = teacher.call("rounds/create", class_id=class_id, plan=plan)
    path = f"/rounds/{round_id}"
    typed = {"prompt": "Which?", "choices": ["No", "Yes"], "right_choice": 1, "explanation": ""}
    for student in students:
        student.call("writing/hand_in", round_id=round_id, typed=typed)
    check_tabs(tab, teacher, path, {1: ".author", 4: "td .email"})
    for listed in teacher.call("review/list", round_id=round_id):
        teacher.call("review/approve", seen=listed["submission"])
    teacher.call("rounds/open_quiz", seen=teacher.call("rounds/one", round_id=round_id)["lineup"])
    teacher.call("rounds/close", round_id=round_id)
    check_tabs(tab, teacher, f"/classes/{class_id}", {3: "td .email"})
    check_tabs(tab, teacher, path, {1: "td .email", 2: ".byline"})

    tab.click("[aria-label='Correct question 1']")
    tab.wait_for("dialog[open]")
    question_id = teacher.call("disputes/list", round_id=round_id)[0]["standing"]["question_id"]
    for student in students:
        student.call("challenges/make", question_id=question_id, reason="It's A.")
    check_screen(tab, f":nth-child({len(students)} of .changed)")
    for student in students:
        [own] = student.call("challenges/mine", round_id=round_id)
        student.call("challenges/withdraw", seen=own)
    check_screen(tab, "dialog[open]:not(:has(.challenge))")


def play(teacher, tab):
    eve = signed_in("o2")
    names = [DANA, *ESCAPES, *(draw_name() for _ in range(12))]
    students = [eve, *(joined(f"s{i}" if i else "dana", name) for i, name in enumerate(names))]
    check_people(tab, teacher, names)
    check_round(tab, teacher, students, check_class(tab, teacher, students, names))


random.seed(1)
unpack_data(__file__)
with open_tab() as tab:
    run(lambda teacher: play(teacher, tab))
