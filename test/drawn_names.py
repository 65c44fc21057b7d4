#!/usr/bin/env python3
"""Checks in Chromium that no name changes how the words beside it are drawn.

The data has an account for o2@example.com, named Eve and then U+202E, as an earlier release saved it.
"""
import subprocess
from pathlib import Path

from built_server import PASSWORD, Person, run, wait_for_log
from chromium import open_tab

DANA = "\u05d3\u05e0\u05d4"

# Gives each block of text, as a list of its letters with the left, right, top and bottom of each.
MEASURE = """(() => {
  const blocks = new Map(), texts = document.createTreeWalker(document.body, NodeFilter.SHOW_TEXT)
  for (let text; text = texts.nextNode();) {
    let block = text.parentElement
    while (getComputedStyle(block).display.startsWith("inline")) block = block.parentElement
    for (const { 0: letter, index } of text.data.matchAll(/\\S/gu)) {
      const range = new Range()
      range.setStart(text, index)
      range.setEnd(text, index + letter.length)
      const { left, right, top, bottom, width } = range.getBoundingClientRect()
      if (!blocks.has(block)) blocks.set(block, [])
      if (width > 0) blocks.get(block).push([letter, left, right, top, bottom])
    }
  }
  return [...blocks.values()]
})()"""


def follows(later, earlier):
    (_, left, _, top, bottom), (_, _, earlier_right, _, earlier_bottom) = later, earlier
    return left > earlier_right - 2 or (top + bottom) / 2 > earlier_bottom


def check_screen(tab, selector):
    """The page's own letters are in reading order, with each name in its place among them."""
    tab.wait_for(selector)
    for letters in tab.run(MEASURE):
        text, before = "".join(it[0] for it in letters), []
        for letter in letters:
            is_pages_own = letter[0].isascii() or letter[0] == "·"
            for earlier in before:
                if is_pages_own or earlier[0].isascii():
                    assert follows(letter, earlier), f"{letter[0]!a} is out of place in {text!a}"
            before = [letter] if is_pages_own else [*before, letter]
        if (at := text.find(DANA)) >= 0:
            assert follows(letters[at], letters[at + 1]) and follows(letters[at + 1], letters[at + 2])


def join(mailbox, name):
    student = Person(mailbox)
    student.call("account/join", name=name, email=student.email, password=PASSWORD)
    code = wait_for_log(rf'to "{student.email}".*\n.*mail: +([\w-]+)\n')[1]
    student.call("account/join", name=name, email=student.email, password=PASSWORD, code=code)
    return student


def play(teacher, tab):
    eve = Person("o2")
    eve.call("account/sign_in", email=eve.email, password=PASSWORD)
    students = [eve, join("dana", DANA)]
    tab.visit(teacher, "/people")
    check_screen(tab, "[aria-label='Disable o2@example.com']")

    class_id = teacher.call("classes/create", name="Biology")
    for student in students:
        student.call("roster/ask_to_join", code=teacher.call("roster/list", class_id=class_id)["code"])
    for request in teacher.call("roster/list", class_id=class_id)["waiting"]:
        teacher.call("roster/let_in", class_id=class_id, student_id=request["id"])

    plan = {"topic": "Cells", "instructions": "", "quota": 1}
    round_id = teacher.call("rounds/create", class_id=class_id, plan=plan)
    typed = {"prompt": "Which?", "choices": ["No", "Yes"], "right_choice": 1, "explanation": ""}
    for student in students:
        student.call("writing/hand_in", round_id=round_id, typed=typed)
    for listed in teacher.call("review/list", round_id=round_id):
        teacher.call("review/approve", seen=listed["submission"])
    teacher.call("rounds/open_quiz", seen=teacher.call("rounds/one", round_id=round_id)["lineup"])
    teacher.call("rounds/close", round_id=round_id)

    tab.visit(teacher, f"/rounds/{round_id}")
    tab.click("[role=tab]:nth-of-type(2)")
    tab.click("[aria-label='Correct question 1']")
    tab.wait_for("dialog")
    question_id = teacher.call("disputes/list", round_id=round_id)[0]["standing"]["question_id"]
    for student in students:
        student.call("challenges/make", question_id=question_id, reason="It's A.")
    check_screen(tab, f".changed:nth-child({len(students)} of .changed)")


subprocess.run(["tar", "-xzf", Path(__file__).with_suffix(".tar.gz")], check=True)
with open_tab() as tab:
    run(lambda teacher: play(teacher, tab))
