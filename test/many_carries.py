#!/usr/bin/env python3
# Five devices carry 50,000 exceptions from Mondays to Tuesdays, on a network with every fault.
from datetime import date, timedelta

from harness import devices, expect_agenda

mondays = [date(2027, 1, 4) + timedelta(weeks=n) for n in range(50_000)]
exceptions, carries, listed = [], [], []
for n, monday in enumerate(mondays):
    author = devices[n % len(devices)]
    tuesday, friday = monday + timedelta(1), monday + timedelta(4)
    carries.append(f"{author}: carry standup {monday} to {tuesday}")
    if n % 2 == 0:
        exceptions.append(f"{author}: cancel standup {monday}")
        listed.append(f"tue {tuesday} 09:00 standup, canceled by {author}")
    else:
        exceptions.append(f"{author}: move standup {monday} to {friday} at 14:00")
        listed.append(f"fri {friday} 14:00 standup, moved from tue {tuesday} by {author}")

commands = [
    "network loss 30 duplicate 10 crash 20 delay 10",
    f"ann: create standup from {mondays[0]} weekly mon at 09:00",
    "settle",
    *exceptions,
    "bob: change standup weekly tue",
    "settle",
    *carries,
    "settle",
]
expect_agenda(commands, mondays[0], mondays[-1] + timedelta(6), listed)
