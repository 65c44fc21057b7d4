#!/usr/bin/env python3
"""Plays a large round against the built server, and works out every score for itself."""
import random
import time
from concurrent.futures import ThreadPoolExecutor
from dataclasses import dataclass, field, replace
from fractions import Fraction

from built_server import Person, joined, run

STUDENTS, QUOTA, CHOICES = 36, 5, list("abcdef")


@dataclass
class Question:
    id: str
    author: Person
    key: int
    right: set
    answers: dict = field(default_factory=dict)


def fill_class(teacher, class_id):
    students = [joined(f"student{number:02}") for number in range(STUDENTS)]
    class_code = teacher.call("roster/list", class_id=class_id)["code"]
    for student in students:
        student.call("roster/ask_to_join", code=class_code)
    for request in teacher.call("roster/list", class_id=class_id)["waiting"]:
        teacher.call("roster/let_in", class_id=class_id, student_id=request["id"])
    return students


def write(author, round_id):
    key = random.randrange(len(CHOICES))
    typed = {"prompt": "?" * 500, "choices": CHOICES, "right_choice": key, "explanation": "." * 1000}
    question_id = author.call("writing/hand_in", round_id=round_id, typed=typed)
    return Question(question_id, author, key, {key})


def choose_answers(question, students):
    ease = random.random()
    for student in students:
        if student is not question.author and random.random() < 0.9:
            knows_it = random.random() < ease
            question.answers[student] = question.key if knows_it else random.randrange(len(CHOICES))


def take_quiz(student, questions):
    for question in questions:
        if student in question.answers:
            student.call("quiz/answer", question_id=question.id, choice=question.answers[student])


def worth(question):
    given = list(question.answers.values())
    share = Fraction(sum(choice in question.right for choice in given), len(given))
    return 3 if Fraction(1, 3) <= share <= Fraction(2, 3) else 1


def expected_scores(student, questions):
    own = [question for question in questions if question.author is student]
    others = [question for question in questions if question.author is not student]
    right = sum(question.answers.get(student) in question.right for question in others)
    return (
        {"points": right, "out_of": len(others)},
        {"points": sum(map(worth, own)), "out_of": 3 * len(own)},
    )


def timed(person, export, **arguments):
    began = time.monotonic()
    reply = person.call(export, **arguments)
    print(f"{export} took {1000 * (time.monotonic() - began):.0f} ms.")
    return reply


def check_scores(teacher, students, class_id, round_id, questions):
    timed(teacher, "results/gradebook_revision", class_id=class_id)
    totals = timed(teacher, "results/gradebook", class_id=class_id)["totals"]
    for student, row in zip(students, totals, strict=True):
        assert (row["answering"], row["writing"]) == expected_scores(student, questions), row
        assert student.call("results/of_round", round_id=round_id)["scores"] == [row]


def set_excused(teacher, round_id, ids, is_excused):
    def send(student_id):
        teacher.call(
            "excuses/set_excused", round_id=round_id, student_id=student_id, is_excused=is_excused
        )

    with ThreadPoolExecutor(STUDENTS) as all_at_once:
        list(all_at_once.map(send, ids))


def excuse_and_take_back(teacher, students, round_id, questions):
    """Excuses every third student and then everyone, which mustn't leave a trace."""
    before = timed(teacher, "results/of_round", round_id=round_id)
    ids = [row["id"] for row in before["scores"]]
    set_excused(teacher, round_id, ids[::3], True)
    excused = students[::3]
    counted = [
        replace(it, answers={who: pick for who, pick in it.answers.items() if who not in excused})
        for it in questions
    ]
    rows = timed(teacher, "results/of_round", round_id=round_id)["scores"]
    for student, row in zip(students, rows, strict=True):
        assert row["is_excused"] == (student in excused), row
        if student not in excused:
            assert (row["answering"], row["writing"]) == expected_scores(student, counted), row

    set_excused(teacher, round_id, ids, True)
    assert all(row["is_excused"] for row in timed(teacher, "to_do/writers", round_id=round_id))
    results = teacher.call("results/of_round", round_id=round_id)
    assert not any(it["tally"]["respondents"] for it in results["questions"])
    set_excused(teacher, round_id, ids, False)
    assert teacher.call("results/of_round", round_id=round_id) == before


def challenge_all(student, questions):
    for question in questions:
        student.call("challenges/make", question_id=question.id, reason="?" * 500)


def settle_all(teacher, round_id, questions):
    disputes = timed(teacher, "disputes/list", round_id=round_id)
    standings = {it["standing"]["question_id"]: it["standing"] for it in disputes}
    for question in questions:
        seen = standings[question.id]
        assert len(seen["open"]) == STUDENTS
        marked = random.sample(range(len(CHOICES)), random.randrange(1, len(CHOICES)))
        if set(marked) == question.right or random.random() < 0.3:
            teacher.call("disputes/keep_key", seen=seen, reply="." * 500)
        else:
            teacher.call("disputes/correct_key", seen=seen, marked=marked, reason="." * 500)
            question.right = set(marked)


def play(teacher):
    class_id = teacher.call("classes/create", name="Biology")
    students = fill_class(teacher, class_id)
    plan = {"topic": "Cells", "instructions": "", "quota": QUOTA}
    round_id = teacher.call("rounds/create", class_id=class_id, plan=plan)
    questions = [write(student, round_id) for student in students * QUOTA]
    for listed in teacher.call("review/list", round_id=round_id):
        teacher.call("review/approve", seen=listed["submission"])
    teacher.call("rounds/open_quiz", seen=teacher.call("rounds/one", round_id=round_id)["lineup"])

    for question in questions:
        choose_answers(question, students)
    with ThreadPoolExecutor(STUDENTS) as all_at_once:
        list(all_at_once.map(lambda student: take_quiz(student, questions), students))

    teacher.call("review/void_question", question_id=questions.pop(0).id, reason="Faulty.")
    excuse_and_take_back(teacher, students, round_id, questions)
    teacher.call("rounds/close", round_id=round_id)
    teacher.call("review/void_question", question_id=questions.pop().id, reason="Faulty.")

    check_scores(teacher, students, class_id, round_id, questions)

    with ThreadPoolExecutor(STUDENTS) as all_at_once:
        list(all_at_once.map(lambda student: challenge_all(student, questions), students))
    [card] = timed(teacher, "rounds/under_way")
    assert card["to_do"] == {"settle": STUDENTS * len(questions)}, card
    check_scores(teacher, students, class_id, round_id, questions)

    timed(teacher, "review/void_question", question_id=questions.pop().id, reason="Faulty.")
    settle_all(teacher, round_id, questions)
    assert teacher.call("rounds/under_way") == []
    own = timed(students[0], "challenges/mine", round_id=round_id)
    assert len(own) == len(questions) + 1 and all(it["settlement"] for it in own)
    timed(teacher, "disputes/list", round_id=round_id)
    check_scores(teacher, students, class_id, round_id, questions)


random.seed(1)
run(play)
