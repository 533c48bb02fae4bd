#!/usr/bin/env python3
"""Checks that hundreds of `on` and `away` lines, some centuries long, hardly slow $PROGRAM."""
import datetime
import os
import subprocess


def day(number):
    return datetime.date(2027, 1, 1) + datetime.timedelta(days=number)


def plan(name, lines, last_lines=""):
    """Returns the invitation and the CPU time of a year's search, for 20 homes with these lines."""
    with open(f"{name}.txt", "w") as family:
        for number in range(20):
            print(f"household home{number}", file=family)
            print(f"clock UTC+{number // 4:02}:{number % 4 * 15:02}", file=family)
            print(f"hours daily 00-24 1\n{lines}", file=family)
        print(last_lines, file=family)

    files = ["--family", f"{name}.txt", "--calls", f"{name}.json"]
    command = [os.environ["PROGRAM"], "plan", "--days", "366", "--now", "2027-01-07T00:00:00Z"]
    before = os.times().children_user
    result = subprocess.run(command + files, check=True, stdout=subprocess.PIPE, text=True)
    return result.stdout, os.times().children_user - before


# Nearly all of these touch the search, and only 1 June 2027 is free of charge.
lines = ["on 2027-06-01 00-24 0"]
for number in range(300):
    lines.append(f"on {day(number + 152)}..{day(number * 500 + 200)} 09-08 {number + 1}")
    lines.append(f"on {day(number // 2)} {number % 24}-{(number + 5) % 24} {number % 7 + 1}")
    lines.append(f"away {day(160 + number * 2)}")

_, plain_seconds = plan("plain", "")
invitation, seconds = plan("dated", "\n".join(lines), "away 0001-01-01..9999-12-31")
assert "from 2027-06-01 00:00 UTC" in invitation, invitation
assert invitation.count(" 0 points\n") == 19, invitation
assert invitation.endswith("\n\nAway, so not invited: home19.\n"), invitation
assert seconds < 3 * plain_seconds + 1, (plain_seconds, seconds)
