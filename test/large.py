#!/usr/bin/env python3
# Five devices cancel 50,000 occurrences offline, and one strands most of them with a new pattern.
import datetime
import os
import subprocess

days = [datetime.date(2027, 1, 4) + datetime.timedelta(n) for n in range(50_000)]
devices = ["ann", "bob", "cat", "dan", "eve"]
script = [
    "devices " + " ".join(devices),
    "network loss 30 duplicate 10 crash 5 delay 100",
    f"ann: create standup from {days[0]} daily at 09:00",
    "settle",
    "bob: change standup weekly mon at 10:00",
]

listed, stranded = [], []
for n, day in enumerate(days):
    author = "bob" if n % 7 == 0 else ["ann", "cat", "dan", "eve"][n % 4]
    script.append(f"{author}: cancel standup {day}")
    date = f"{day:%a} {day}".lower()
    if n % 7 == 0:
        listed.append(f"    {date} 10:00 standup, canceled by {author}")
    else:
        stranded.append(f"    stranded: {date} standup, canceled by {author}")
script += ["settle", f"agenda {days[0]} {days[-1]}"]

run = subprocess.run(
    [os.environ["PROGRAM"]], input="\n".join(script), stdout=subprocess.PIPE, text=True, check=True
)
expected = [line for device in devices for line in [f"  {device}"] + listed + stranded]
assert run.stdout.splitlines()[3:] == expected, "the agendas aren't the expected ones"
