#!/usr/bin/env python3
"""Challenges and corrects a round that was saved before there were challenges or corrections.

It's the round of `closed_dispute` in src/classroom.tests, as that release saved it.
"""
from built_server import figures, run, signed_in, unpack_data

AS_WRITTEN = [(1, 1, 3, 3), (1, 1, 1, 3), (1, 2, 0, 3), (1, 2, 0, 3)]
CORRECTED = [(1, 1, 1, 3), (1, 1, 1, 3), (2, 2, 0, 3), (2, 2, 0, 3)]
REASON = "B is right too."


def check_round(teacher, scores, to_do):
    """Returns the round's id, and Ann's question."""
    class_id = teacher.call("classes/mine")[0]["id"]
    [card] = teacher.call("rounds/list", class_id=class_id)
    assert card.get("to_do") == to_do, card
    results = teacher.call("results/of_round", round_id=card["id"])
    for rows in [results["scores"], teacher.call("results/gradebook", class_id=class_id)["totals"]]:
        assert figures(rows) == scores, rows
    return card["id"], next(it for it in results["questions"] if it["author"] == "ann")


def challenge(teacher):
    _, anns = check_round(teacher, AS_WRITTEN, None)
    for name in ["cy", "di"]:
        signed_in(name).call("challenges/make", question_id=anns["submission"]["id"], reason="B?")


def correct(teacher):
    round_id, anns = check_round(teacher, AS_WRITTEN, {"settle": 2})
    seen = teacher.call("disputes/list", round_id=round_id)[anns["number"] - 1]["standing"]
    teacher.call("disputes/correct_key", seen=seen, marked=[0, 1], reason=REASON)
    check_settled(teacher)


def check_settled(teacher):
    round_id, anns = check_round(teacher, CORRECTED, None)
    assert (anns["right_choices"], anns["correction_reason"]) == ([0, 1], REASON), anns
    settled = [{"ruling": "corrected", "reason": REASON}]
    for name, expected in [("ben", []), ("cy", settled), ("di", settled)]:
        own = signed_in(name).call("challenges/mine", round_id=round_id)
        assert [it["settlement"] for it in own] == expected, own


unpack_data(__file__)
for play in [challenge, correct, check_settled]:
    run(play)
