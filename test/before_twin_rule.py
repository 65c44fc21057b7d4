#!/usr/bin/env python3
"""Answers and closes a quiz that was saved with twin choices, before those were refused.

Ann wrote both questions, and the key of each is B. Ben has picked that for the first.
"""
from built_server import figures, run, signed_in, unpack_data

CHOICES = {"Price?": ["5 €", "5 €\u200d"], "City?": ["Rome", "Rome\u2800", "\u2800"]}


def answer(name, round_id, picks):
    student = signed_in(name)
    sheet = student.call("quiz/sheet", round_id=round_id)
    assert {it["prompt"]: it["choices"] for it in sheet} == CHOICES, sheet
    for it in sheet:
        if it["prompt"] in picks:
            student.call("quiz/answer", question_id=it["id"], choice=picks[it["prompt"]])


def play(teacher):
    [card] = teacher.call("rounds/under_way")
    answer("ben", card["id"], {"City?": 2})
    answer("cy", card["id"], {"Price?": 0, "City?": 0})
    teacher.call("rounds/close", round_id=card["id"])
    rows = teacher.call("results/of_round", round_id=card["id"])["scores"]
    assert figures(rows) == [(0, 0, 4, 6), (1, 2, 0, 6), (0, 2, 0, 6)], rows


unpack_data(__file__)
run(play)
