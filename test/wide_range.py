#!/usr/bin/env python3
# Five devices list short series from the year 1 to 9999. It takes a moment, where a walk through
# every day would take minutes.
from datetime import date, timedelta

from harness import expect_agenda

first, last = date(1, 1, 1), date(9999, 12, 31)

# 100 courses of ten lessons.
names = sorted(f"c{n}" for n in range(1, 101))
mondays = [date(2027, 1, 4) + timedelta(weeks=n) for n in range(10)]
edits = [f"ann: create {name} from 2027-01-04 weekly mon at 09:00 ends after 10" for name in names]
lines = [f"mon {monday} 09:00 {name}" for monday in mondays for name in names]
expect_agenda([*edits, "wait 100"], first, last, lines, timeout=5)

# Twenty series with each kind of ending, and twenty that begin on the last day.
numbers = [f"{n:02}" for n in range(1, 21)]
edits = [f"ann: create a{n} from 2027-01-04 weekly mon at 09:00 ends after 1" for n in numbers]
for n in numbers:
    edits.append(f"ann: create b{n} from 2027-01-04 weekly tue at 09:00 ends on 2027-01-10")
for n in numbers:
    edits += [f"ann: create c{n} from 2027-01-04 daily at 09:00", f"ann: delete c{n}"]
edits += [f"ann: create d{n} from 9999-12-31 daily at 09:00" for n in numbers]
starts = ["mon 2027-01-04 09:00 a", "tue 2027-01-05 09:00 b", "fri 9999-12-31 09:00 d"]
lines = [start + n for start in starts for n in numbers]
expect_agenda([*edits, "wait 100"], first, last, lines, timeout=5)
