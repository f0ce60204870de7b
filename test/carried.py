#!/usr/bin/env python3
# Five devices carry 50,000 exceptions from Mondays to Tuesdays, on a network with every fault.
import datetime
import os
import subprocess

mondays = [datetime.date(2027, 1, 4) + datetime.timedelta(weeks=n) for n in range(50_000)]
devices = ["ann", "bob", "cat", "dan", "eve"]
exceptions, carries, listed = [], [], []
for n, monday in enumerate(mondays):
    author = devices[n % len(devices)]
    tuesday, friday = monday + datetime.timedelta(1), monday + datetime.timedelta(4)
    carries.append(f"{author}: carry standup {monday} to {tuesday}")
    if n % 2 == 0:
        exceptions.append(f"{author}: cancel standup {monday}")
        listed.append(f"    tue {tuesday} 09:00 standup, canceled by {author}")
    else:
        exceptions.append(f"{author}: move standup {monday} to {friday} at 14:00")
        listed.append(f"    fri {friday} 14:00 standup, moved from tue {tuesday} by {author}")

script = [
    "devices " + " ".join(devices),
    "network loss 30 duplicate 10 crash 20 delay 10",
    f"ann: create standup from {mondays[0]} weekly mon at 09:00",
    "settle",
    *exceptions,
    "bob: change standup weekly tue",
    "settle",
    *carries,
    "settle",
    f"agenda {mondays[0]} {mondays[-1] + datetime.timedelta(6)}",
]

run = subprocess.run(
    [os.environ["PROGRAM"]], input="\n".join(script), stdout=subprocess.PIPE, text=True, check=True
)
expected = [line for device in devices for line in [f"  {device}"] + listed]
assert run.stdout.splitlines()[4:] == expected, "the agendas aren't the expected ones"
