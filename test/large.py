#!/usr/bin/env python3
"""Runs the built program on 20,000 messages, as one long chain and as replies to one message.

The chain is run again with a ruling of each kind on nearly every message, and then with its first
half before the comment period.
"""
import email.utils
import os
import re
import subprocess

COUNT = 20_000
MARCH = 1_772_323_200  # the start of 2026-03-01


def objections(number):
    return [f"[OBJECTION] Point {number}{letter} of this draft is wrong." for letter in "ab"]


def message(number, parent, start=MARCH):
    """Raises two objections, and answers the first of its parent's."""
    first, second = objections(parent)
    reply = f"> {first}\nIt's right.\n> {second}\n\nThanks\n\n" if number else ""
    return (
        "From list Mon Mar  2 09:00:00 2026\n"
        f"Message-ID: <{number}@x>\nIn-Reply-To: <{parent}@x>\nFrom: p{number}@x\n"
        f"Date: {email.utils.formatdate(start + number)}\nSubject: Last call\n\n"
        + "\n".join(objections(number))
        + f"\n\n{reply}"
    )


for parent_of, answered in [(lambda n: n - 1, COUNT - 1), (lambda n: 0 if n else -1, 1)]:
    with open("list.mbox", "w") as mbox:
        mbox.writelines(message(number, parent_of(number)) for number in range(COUNT))
    report = subprocess.check_output([os.environ["PROGRAM"], "list.mbox"], text=True)
    summary = report.partition("\n")[0]
    assert summary.endswith(f": {2 * COUNT - answered} unanswered, {answered} answered, 0 withdrawn."), summary
    listed = re.findall(r"^ +M\d+ .*?  <(\d+)@x>", report.partition("== THREADS ==")[2], re.M)
    assert sorted(map(int, listed)) == list(range(COUNT))

with open("list.mbox", "w") as mbox:
    mbox.writelines(f"{message(number, number - 1)}\nTypo {number}.\n\n" for number in range(COUNT))
with open("rulings.txt", "w") as rulings:
    for number in range(2, COUNT):
        rulings.write(
            f'<{number - 2}@x> "point {number - 2}b" is answered by <{number - 1}@x>\n'
            f'<{number - 2}@x> "point {number - 2}a" is not answered by <{number - 1}@x>\n'
            f'<{number}@x> "typo" is an objection\n'
            f"<p{number}@x> is the same person as <p{number - 2}@x>\n"
            f"<{number}@x> is checked\n"
        )
report = subprocess.check_output([os.environ["PROGRAM"], "list.mbox", "--rulings", "rulings.txt"], text=True)
summary = report.partition("\n")[0]
assert summary.endswith(f": {2 * COUNT - 1} unanswered, {COUNT - 1} answered, 0 withdrawn."), summary
assert report.count("it, by ruling\n") == 3 * (COUNT - 2)

half = COUNT // 2
with open("list.mbox", "w") as mbox:
    mbox.writelines(message(number, number - 1, MARCH - half) for number in range(COUNT))
report = subprocess.check_output([os.environ["PROGRAM"], "list.mbox", "--since", "2026-03-01"], text=True)
summary, period, _ = report.split("\n", 2)
assert summary == f"{COUNT:,} objections in {half:,} messages: {half + 1} unanswered, {half - 1} answered, 0 withdrawn.", summary
assert period == f"Since 2026-03-01, leaving out {half:,} earlier messages.", period
listed = re.findall(r"^ +M\d+ .*?  <(\d+)@x>", report.partition("== THREADS ==")[2], re.M)
assert list(map(int, listed)) == list(range(half, COUNT))
