#!/usr/bin/env python3
# Five devices cancel 50,000 occurrences offline, and one strands most of them with a new pattern.
from datetime import date, timedelta

from harness import day_text, expect_agenda

days = [date(2027, 1, 4) + timedelta(n) for n in range(50_000)]
commands = [
    "network loss 30 duplicate 10 crash 5 delay 100",
    f"ann: create standup from {days[0]} daily at 09:00",
    "settle",
    "bob: change standup weekly mon at 10:00",
]

listed, stranded = [], []
for n, day in enumerate(days):
    author = "bob" if n % 7 == 0 else ["ann", "cat", "dan", "eve"][n % 4]
    commands.append(f"{author}: cancel standup {day}")
    if n % 7 == 0:
        listed.append(f"{day_text(day)} 10:00 standup, canceled by {author}")
    else:
        stranded.append(f"stranded: {day_text(day)} standup, canceled by {author}")

expect_agenda([*commands, "settle"], days[0], days[-1], listed + stranded)
