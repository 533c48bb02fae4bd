#!/usr/bin/env python3
"""Runs each command of $PROGRAM on a large family with a long record, over the longest search."""
import json
import os
import re
import subprocess

NAMES = [f"home{number}" for number in range(20)]
PAST_CALLS = 5000


def turns(*arguments):
    return subprocess.run(
        [os.environ["PROGRAM"], *arguments], check=True, stdout=subprocess.PIPE, text=True
    ).stdout


# The zones are a quarter of an hour apart, which gives the most times to try. The first two homes
# share no hour, so the family has to split, and most pairs of times would do.
with open("family.txt", "w") as family:
    for number, name in enumerate(NAMES):
        hours = {0: "00-11", 1: "12-23"}.get(number, "00-24")
        print(f"household {name}", file=family)
        print(f"clock UTC+{number // 4:02}:{number % 4 * 15:02}", file=family)
        print(f"hours daily {hours} 1000000", file=family)

everyone = {name: 1_000_000 for name in NAMES}
calls = [{"start": day * 1440, "invited": everyone, "came": everyone} for day in range(PAST_CALLS)]
with open("calls.json", "w") as record:
    json.dump({"calls": calls}, record)

invitation = turns("plan", "--days", "366", "--now", "2027-01-07T00:00:00Z")
assert "two linked calls" in invitation
assert turns("invite") == invitation
turns("record", str(PAST_CALLS + 1), *NAMES, "--now", "2029-01-01T00:00:00Z")
turns("cancel", str(PAST_CALLS + 2))
assert turns("status").replace(",", "").count(f"{PAST_CALLS + 1}000000 points") == len(NAMES)
assert NAMES[-1] in turns("hours", "2027-01-09")

# All have borne the same, so the largest allowance searches again and finds the same two times.
again = turns("plan", "--days", "366", "--extra", "1000000", "--now", "2027-01-07T00:00:00Z")
assert re.findall("from .* UTC", again) == re.findall("from .* UTC", invitation)
