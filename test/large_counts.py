#!/usr/bin/env python3
# Five devices edit and list series that end after 10,000 dates. It takes seconds.
from datetime import date, timedelta

from harness import day_text, devices, expect_agenda

first = date(2027, 1, 4)
days = [first + timedelta(n) for n in range(400_000)]

# The 29th of each month, for nine centuries, after 100,000 changes of pattern.
edits = [f"ann: create rent from {first} daily at 09:00 ends after 10000"]
edits += ["ann: change rent monthly 31 every 12", "ann: change rent monthly 29"] * 50_000
dates = [day for day in days if day.day == 29][:10_000]
lines = [f"{day_text(day)} 09:00 rent" for day in dates]
expect_agenda([*edits, "settle"], first, days[-1], lines, timeout=20)

# Two devices each split a series 1,000 times, and a third cancels 20,000 dates, without meeting.
edits = [f"ann: create pills from {first} daily at 09:00", "settle", "dan: end pills after 10000"]
edits += [f"{devices[n % 2]}: split pills from {days[10 * n]} daily every 2" for n in range(2000)]
edits += [f"cat: cancel pills {day}" for day in days[:40_000:2]]
lines = [f"{day_text(day)} 09:00 pills, canceled by cat" for day in days[:20_000:2]]
lines += [
    f"stranded: {day_text(day)} pills, canceled by cat (series ended by dan)"
    for day in days[20_000:40_000:2]
]
expect_agenda([*edits, "settle"], first, days[50_000], lines, timeout=20)

# 50,000 series whose pattern gives no date at all.
edits = [
    f"ann: create s{n} from 2027-02-01 monthly 30 every 12 at 09:00 ends after 10000"
    for n in range(50_000)
]
expect_agenda([*edits, "settle"], first, first, ["nothing scheduled"], timeout=20)
