# Reviews

## 2027-01-06, at 4cc9ca3
I found one bug, in speed, and no wrong agenda, lost edit or panic.

### Bug: an open-ended agenda takes minutes, even when every series has ended
Someone with 100 courses of ten lessons asks for everything from now on. A range needs a last date,
so they give the last that there is:

    { echo devices ann bob cat dan eve
      for n in $(seq 100); do
        echo "ann: create c$n from 2027-01-04 weekly mon at 09:00 ends after 10"
      done
      echo settle; echo agenda 2027-01-01 9999-12-31; } | tmp/main

- **Right answer:** 1,000 lessons for each device, within seconds. Every course is over by 2027-03-08,
  and README.md doesn't list a long range among the slow cases.
- **What it did:** it printed the right lines after 2 minutes (117 and 124 seconds, in two runs). The
  same lessons take 0.01 seconds with `2027-12-31` as the last date, and 0.5 with `2099-12-31`.
  Each series costs each device about a quarter of a second, with `ends on` too, and even if deleted.

### For the owner to decide
I saw each of these. README.md or NOTES.md allows the first four, so I don't count them as bugs.
1. **A move can't be carried onto a canceled occurrence.** Ann moves Monday the 18th, changes the
   series to Tuesdays, cancels the 19th, and carries the 18th to the 19th. That's refused with "that
   occurrence is canceled", and exits with 1. The ticket says "in place of whatever exception", and
   has no such refusal. Nothing is lost. This is the open question in NOTES.md.
2. **A carry erases other people's cancellations, even one that wasn't shown.** Bob and cat both
   cancel Tuesday the 19th at once, and the agenda shows bob's. Ann carries her own cancellation onto
   it. When the series goes to Wednesdays, only hers is listed as stranded. If she carries it on, and
   Tuesdays come back, the meeting on the 19th takes place, though nobody restored it. The ticket
   asks to replace the exception that was shown, and doesn't mention cat's.
3. **A carried move can vanish without a word.** Bob carries his stranded move to the 19th while ann
   moves the 19th. Hers wins, and his is then neither on the agenda nor stranded. The ticket allows it.
4. **A `#` inside a word begins a comment.** `ann: delete s#2` deletes `s`, and exits with 0.
5. **A script whose lines end in bare carriage returns is one line.** If it begins with a comment,
   nothing runs or is printed, and it exits with 0. Few editors still write such files.

### What I tried
- 3,000 random scripts, through the built program, against a separate model in Python. Each had one
  series, and two to four devices that met in groups, with every fault. They made about 100,000 edits,
  including 8,300 carries, near leap days, 1970, 2100 and the years 1 and 9999. No agenda, choice of
  refused lines or exit code differed.
- Carries that are repeated, to the same date, of someone else's exception, on a device that's down,
  in a series with a shared name, or concurrent with a `restore` or a `move`.
- The largest intervals and seeds, the year 0, bad dates and times, odd names, a byte order mark, CRLF,
  99% faults, a script that's cut short or reached by a link, a full disk, and its own output as input.
- 100,000 endings, 50,000 carries back and forth, and a carry in each of 30,000 series. Each took under
  a second. Of the slow cases in README.md, I only ran the interleaved splits with `after`, which took
  1.2 seconds, since the owner doesn't need the others.

## 2027-01-06, a second review, at d13bad5
I looked where the review above didn't, and found no new bug. The code is the same, so its bug stands.

### For the owner to decide
I saw each of these. No rule forbids them, so I don't count them as bugs. Unless it says otherwise, `s`
meets on Mondays at 09:00 from 2027-01-04.
1. **A first day that's too late can't be corrected.** Ann creates `s` from 2028-01-03, meaning 2027.
   A split from 2027-01-04 is refused, and so is creating it again after `delete s`. She needs a new name.
2. **Canceling a moved meeting leaves no mark where people expect it.** Ann moves January 11 to the
   20th, and bob then cancels it. The agenda for the 18th to the 24th just says "nothing scheduled".
3. **A split can remove a meeting from before its date.** Ann moves January 18 up to the 15th, and bob
   splits to Tuesdays from the 18th. The meeting on the 15th goes, though it's listed as stranded.
4. **`restore` also lifts cancellations that were never shown,** as a carry does. Ann and bob cancel
   January 11 at once, and both see only "canceled by ann". She restores it, and his is gone too.
5. **A merge can give a slot that nobody chose.** Ann's `change s at 08:00` and bob's concurrent
   `change s weekly fri at 16:00` give Fridays at 08:00, and neither is told.
6. **A pattern that gives no dates is accepted.** If `s` starts in April, `change s monthly 31 every 12`
   empties it for all time, and exits with 0.
7. **Names that look the same can be two series.** Ann writes `café` with U+00E9, and bob, who has hers,
   creates it with `e` and U+0301. Both are listed, with no creator to tell them apart.
8. **Only the count of crashes has commas,** which could trip a program that reads it. Two devices with
   `network crash 50`, `wait 2000` and `settle` print `4000 sent, 0 lost, 0 duplicated, 2,009 crashes`.
9. **Three slow cases aren't in README.md.** All are on five devices.
   - Short agendas pay for exceptions outside their range. With 100 weekly series and 13,000
     cancellations, ten years take 17 seconds if listed a day at a time, and 0.25 as one range.
   - `after 10000` makes that worse for `monthly 29` or `31`, though README.md says that it makes little
     difference. With 100 `monthly 31` series and 2,000 cancellations, 1,000 agendas of a month take
     4.8 seconds, and 2.0 with no ending. The worst that I saw was 2.4 against 0.5.
   - `wait 100000000` takes 30 seconds, even with no edits to exchange.

### What I tried
- 1,500 random scripts against a new model in Python, with three to eight devices, every fault, several
  series that shared names, and names such as `settle`, `from` and `李`. They made 91,000 edits and
  37,500 agendas, 27,000 of those while the connected devices still had different edits. A scratch
  copy of the program told the model which edits had arrived, and I compared the committed program's
  output. No agenda, choice of refused lines or exit code differed. No device lost an edit, got one
  while offline, or had one without those that its author had seen.
- Odd and repeated options, odd file names, a folder, a slow FIFO, `/dev/stdin`, UTF-16, empty input,
  closed standard streams, and output appended to the script. Names with joiners, emoji, direction marks
  and Unicode spaces, and one of a million letters.
- 100,000 refusals, 200 devices that all create one name, a backlog of 100,000 edits with delays, the
  longest delay, and a daily series listed up to 9999 (1.1 GB). Each took under 6 seconds. Five years of
  daily edits and agendas on ten devices took 27, and one year with `crash 5` took 16.
