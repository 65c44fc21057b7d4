#!/usr/bin/env python3
"""Opens data that was saved before `State.emails`, and before missing questions counted.

It has the two rounds of the first test in src/missing_questions.tests. Di was then removed from the
class and Cy was disabled, and Ed is still asking to join.
"""
from built_server import figures, run, unpack_data


def check_gradebook(teacher):
    class_id = teacher.call("classes/mine")[0]["id"]
    totals = teacher.call("results/gradebook", class_id=class_id)["totals"]
    emails = [f"{name}@example.com" for name in ["ann", "ben", "cy", "di"]]
    assert [it["email"] for it in totals] == emails, totals
    assert figures(totals) == [(0, 0, 1, 12), (1, 2, 0, 21), (1, 2, 0, 21), (1, 2, 0, 21)], totals


def let_ed_in(teacher):
    class_id = teacher.call("classes/mine")[0]["id"]
    [ed] = teacher.call("roster/list", class_id=class_id)["waiting"]
    assert ed["email"] == "ed@example.com", ed
    teacher.call("roster/let_in", class_id=class_id, student_id=ed["id"])
    plan = {"topic": "Plants", "instructions": "", "quota": 1}
    round_id = teacher.call("rounds/create", class_id=class_id, plan=plan)
    scores = teacher.call("results/of_round", round_id=round_id)["scores"]
    assert scores[-1]["email"] == "ed@example.com", scores


unpack_data(__file__)
for play in [check_gradebook, let_ed_in, check_gradebook]:
    run(play)
