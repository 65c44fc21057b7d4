#!/usr/bin/env python3
"""Fails if an export is missing from src/privacy.stet, where nothing else would notice."""
import re
import sys
from fnmatch import fnmatch
from pathlib import Path

# These read no key, correction, answer, challenge or excuse, but for those that the teacher deletes
# with a round.
LEFT_OUT = """
    account_* people_* reset_* classes_create classes_rename
    roster_ask_to_join roster_let_in roster_remove roster_replace_code
    rounds_create rounds_replan rounds_delete rounds_open_quiz rounds_close
""".split()


def module_of(file):
    """A part's exports are its module's."""
    part = re.search(r"^part of (\w+)", file.read_text(), re.MULTILINE)
    return part[1] if part else file.stem


source = Path(__file__).resolve().parent.parent / "src"
proved = set(re.findall(r"^pub fn (\w+)", (source / "privacy.stet").read_text(), re.MULTILINE))
exports = {
    f"{module_of(file)}_{name}"
    for file in source.rglob("*.stet")
    for name in re.findall(r"^export \w+ (\w+)", file.read_text(), re.MULTILINE)
}
needed = {name for name in exports if not any(fnmatch(name, pattern) for pattern in LEFT_OUT)}
if needed != proved:
    sys.exit(f"src/privacy.stet and the exports differ in: {', '.join(sorted(needed ^ proved))}")
