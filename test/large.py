#!/usr/bin/env python3
"""Runs each command of $PROGRAM on a large family with a long record, over the longest search."""
import json
import os
import re
import subprocess

NAMES = [f"home{number}" for number in range(20)]
PAST_CALLS = 5000


def turns(*arguments):
    return subprocess.run(
        [os.environ["PROGRAM"], *arguments], check=True, stdout=subprocess.PIPE, text=True
    ).stdout


# The zones are a quarter of an hour apart, which gives the most times to try. The first two homes
# share no hour, so the family has to split, and most pairs of times would do.
with open("family.txt", "w") as family:
    for number, name in enumerate(NAMES):
        hours = {0: "00-11", 1: "12-23"}.get(number, "00-24")
        print(f"household {name}", file=family)
        print(f"clock UTC+{number // 4:02}:{number % 4 * 15:02}", file=family)
        print(f"hours daily {hours} 1000000", file=family)

everyone = {name: 1_000_000 for name in NAMES}
calls = [{"start": day * 1440, "invited": everyone, "came": everyone} for day in range(PAST_CALLS)]
with open("calls.json", "w") as record:
    json.dump({"calls": calls}, record)

invitation = turns("plan", "--days", "366", "--now", "2027-01-07T00:00:00Z")
assert "two linked calls" in invitation
assert turns("invite") == invitation
turns("record", str(PAST_CALLS + 1), *NAMES, "--now", "2029-01-01T00:00:00Z")
turns("cancel", str(PAST_CALLS + 2))
assert turns("status").replace(",", "").count(f"{PAST_CALLS + 1}000000 points") == len(NAMES)
assert NAMES[-1] in turns("hours", "2027-01-09")

# All have borne the same, so the largest allowance searches again and finds the same two times.
again = turns("plan", "--days", "366", "--extra", "1000000", "--now", "2027-01-07T00:00:00Z")
assert re.findall("from .* UTC", again) == re.findall("from .* UTC", invitation)

# Every household is respelled, and two have no hour left. Each of the others is away only on the
# search's last day, so the refusal has to look at the whole year for all of them.
turns("cancel", str(PAST_CALLS + 3))
turns("cancel", str(PAST_CALLS + 4))
with open("family.txt") as family:
    respelled = re.sub("household (.*)", r"household \1é", family.read())
blocked = re.sub("(00-11|12-23) 1000000", "00-24 impossible", respelled)
with open("family.txt", "w") as family:
    family.write(blocked.replace("00-24 1000000", "00-24 1000000\naway 2028-01-08"))

year = [os.environ["PROGRAM"], "plan", "--days", "366", "--now", "2027-01-07T00:00:00Z"]
refused = subprocess.run(year, capture_output=True, text=True)
away = ", ".join(f"{name}é" for name in NAMES[2:])
assert refused.returncode == 1
assert f"; partly away: {away}; no possible hour: home0é, home1é; see" in refused.stderr

with open("family.txt", "w") as family:
    family.write(respelled)
warnings = subprocess.run(year, check=True, capture_output=True, text=True).stderr.splitlines()
assert warnings == [f"turns: {name} is in the record, but not in the family file" for name in NAMES]
