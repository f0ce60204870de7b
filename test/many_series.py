#!/usr/bin/env python3
# Five devices cancel 100,000 occurrences that are spread over 50,000 series. It takes seconds.
from datetime import date

from harness import devices, expect_agenda

names = [f"meeting-{n:05}" for n in range(50_000)]
commands = [f"ann: create {name} from 2027-01-04 weekly mon at 09:00" for name in names]
commands.append("settle")

listed = []
for day in ["2027-01-04", "2027-01-11"]:
    for n, name in enumerate(names):
        author = devices[n % len(devices)]
        commands.append(f"{author}: cancel {name} {day}")
        listed.append(f"mon {day} 09:00 {name}, canceled by {author}")

expect_agenda([*commands, "settle"], date(2027, 1, 4), date(2027, 1, 17), listed, timeout=50)
