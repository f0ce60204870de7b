# Reviews

## 2027-01-06, at 4cc9ca3
I found one bug, in speed, and no wrong agenda, lost edit or panic.

### Bug: an open-ended agenda takes minutes, even when every series has ended
Someone with 100 courses of ten lessons asks for everything from now on. A range needs a last date,
so they give the last that there is:

    { echo devices ann bob cat dan eve
      for n in $(seq 100); do
        echo "ann: create c$n from 2027-01-04 weekly mon at 09:00 ends after 10"
      done
      echo settle; echo agenda 2027-01-01 9999-12-31; } | tmp/main

- **Right answer:** 1,000 lessons for each device, within seconds. Every course is over by 2027-03-08,
  and README.md doesn't list a long range among the slow cases.
- **What it did:** it printed the right lines after 2 minutes (117 and 124 seconds, in two runs). The
  same lessons take 0.01 seconds with `2027-12-31` as the last date, and 0.5 with `2099-12-31`.
  Each series costs each device about a quarter of a second, with `ends on` too, and even if deleted.

### For the owner to decide
I saw each of these. README.md or NOTES.md allows the first four, so I don't count them as bugs.
1. **A move can't be carried onto a canceled occurrence.** Ann moves Monday the 18th, changes the
   series to Tuesdays, cancels the 19th, and carries the 18th to the 19th. That's refused with "that
   occurrence is canceled", and exits with 1. The ticket says "in place of whatever exception", and
   has no such refusal. Nothing is lost. This is the open question in NOTES.md.
2. **A carry erases other people's cancellations, even one that wasn't shown.** Bob and cat both
   cancel Tuesday the 19th at once, and the agenda shows bob's. Ann carries her own cancellation onto
   it. When the series goes to Wednesdays, only hers is listed as stranded. If she carries it on, and
   Tuesdays come back, the meeting on the 19th takes place, though nobody restored it. The ticket
   asks to replace the exception that was shown, and doesn't mention cat's.
3. **A carried move can vanish without a word.** Bob carries his stranded move to the 19th while ann
   moves the 19th. Hers wins, and his is then neither on the agenda nor stranded. The ticket allows it.
4. **A `#` inside a word begins a comment.** `ann: delete s#2` deletes `s`, and exits with 0.
5. **A script whose lines end in bare carriage returns is one line.** If it begins with a comment,
   nothing runs or is printed, and it exits with 0. Few editors still write such files.

### What I tried
- 3,000 random scripts, through the built program, against a separate model in Python. Each had one
  series, and two to four devices that met in groups, with every fault. They made about 100,000 edits,
  including 8,300 carries, near leap days, 1970, 2100 and the years 1 and 9999. No agenda, choice of
  refused lines or exit code differed.
- Carries that are repeated, to the same date, of someone else's exception, on a device that's down,
  in a series with a shared name, or concurrent with a `restore` or a `move`.
- The largest intervals and seeds, the year 0, bad dates and times, odd names, a byte order mark, CRLF,
  99% faults, a script that's cut short or reached by a link, a full disk, and its own output as input.
- 100,000 endings, 50,000 carries back and forth, and a carry in each of 30,000 series. Each took under
  a second. Of the slow cases in README.md, I only ran the interleaved splits with `after`, which took
  1.2 seconds, since the owner doesn't need the others.
