#!/usr/bin/env python3
"""Excuses a student from an open quiz that was saved before there were excuses.

It's the round of `play_cells` in src/excuses.tests, as that release saved it.
"""
from built_server import figures, run, unpack_data


def only_round(teacher):
    class_id = teacher.call("classes/mine")[0]["id"]
    [card] = teacher.call("rounds/list", class_id=class_id)
    return card["id"], teacher.call("results/of_round", round_id=card["id"])["scores"]


def excuse_di(teacher):
    round_id, rows = only_round(teacher)
    assert not any(it["is_excused"] for it in rows), rows

    # That's 3 of 4 students finished, and 4 of 6 answers in.
    progress = [(it["answered"], it["answering"]["out_of"]) for it in rows]
    assert progress == [(1, 1), (1, 1), (2, 2), (0, 2)], progress

    teacher.call("excuses/set_excused", round_id=round_id, student_id=rows[3]["id"], is_excused=True)
    teacher.call("rounds/close", round_id=round_id)
    check_scores(teacher)


def check_scores(teacher):
    _, rows = only_round(teacher)
    assert [it["name"] for it in rows if it["is_excused"]] == ["di"], rows
    assert figures(rows) == [(1, 1, 3, 3), (1, 1, 1, 3), (1, 2, 0, 3), (0, 0, 0, 0)], rows


unpack_data(__file__)
for play in [excuse_di, check_scores]:
    run(play)
