# Notes

## Open questions
None.

## Rules that must always hold
1. I never see an occurrence twice, however the series was split, and none goes missing.
2. My cancellation goes only if I dismiss it or carry it away, or someone who had it restores that
   occurrence. So the occurrence stays canceled when someone changes the series' time, or moves it.
3. A new pattern or an ending loses no exception of mine. Each one that it strands is listed for me,
   whatever dates I ask about. Lifting an ending shows the agenda that there would have been without it.
4. My exception stays on the day that I made it for, unless I carry it, and affects no other.
5. Devices that have the same edits show the same agenda, in whatever order the edits came.
6. An edit that my device accepted is never lost or applied twice, and reaches every device that
   stays connected, despite losses, delays and crashes.
7. No occurrence whose original date is past a series' end is ever on my agenda, whatever splits,
   changes or moves arrive. Only an `end` by someone who had seen an ending lifts it.
8. A series whose only ending is `after N` has exactly N occurrences, however it's split, unless its
   patterns give fewer dates.
9. A carry is all or nothing. No device ever has one half of it without the other, whatever is lost
   or crashes, and one that's refused changes nothing, so my stranded line is still there.
10. No command or part of a word is silently dropped from my script, and it means the same whichever
    line endings it has. A `network` line that takes a fault's later value doesn't count as a drop.
11. Widening an agenda's range beyond a series' first day and its end doesn't make it noticeably slower.

## Other rules
**Dates, patterns and splits**
- Dates and times are as on a wall clock, with no time zones. An event has no length.
- An occurrence is a date, and not a week's meeting. If one split moves the meeting to Mondays, and
  another moves it to Thursdays from a Wednesday on, that one week has both. A Monday that was moved
  to that Thursday and the Thursday itself are two occurrences too, even at the same time.
- Weeks begin on Monday. An interval counts from the day, week or month in which the pattern was set
  to start. A monthly pattern skips a month that doesn't have its day.
- A split may be on any date from the series' first day on, even one with no occurrence.
- A split that repeats the pattern starts its interval again. So `weekly mon every 2 at 10:00` from an
  off week swaps the weeks, and strands later cancellations. A split with just `at 10:00` keeps them.
- A change to the whole series overrides the splits that its author had seen, but only in what it
  sets. A new time leaves their patterns alone.

**Exceptions**
- `move`, `cancel` and `restore` are refused on a date that has no occurrence, as past the end.
- A moved occurrence is listed in the range that it was moved to, and keeps that date and time when
  the series' time changes.
- A canceled occurrence is listed on its original date. It has to be restored before it can be moved
  or canceled again. Anyone may restore it, which doesn't bring back a move that it had before.
- Of concurrent exceptions on one date, the agenda shows only the winner, and the loser isn't told.
- An exception that someone undid or replaced after seeing it is gone, and isn't listed. That holds
  even if it was stranded, by a pattern or an ending that they hadn't seen.
- A carry takes the exception as its author's device had it. A concurrent edit to the first date, even
  a `restore`, or one that brings that date back, doesn't stop it or alter what's carried.
- A cancellation that's carried onto its author's own outlasts a `restore` that had only seen the
  earlier one.

**Endings**
- `on DATE` allows DATE itself, which needn't have an occurrence. A device refuses a DATE before the
  series' first day, in an `end` or a `create`.
- An ending from `create` is replaced like any other. No `change` or `split` alters an ending. Both are
  accepted past the end, and what they set there shows if the series is extended.

**Names and order**
- A name is one word, with no colon, slash, # or control character.
- White space is a space, a tab or a form feed. A no-break space is part of its word, so a # after one
  makes the script unreadable.
- A device refuses to create a series with a name that it already has, and to take a bare name that
  several series share, even if some of them were deleted.
- Names sort by their bytes, in lists and in ties, so `Zoe` comes before `ann`.
- Stranded exceptions are listed by original date, then by series, then by author. In both lists,
  series go by name, and then by creator.

**The network**
- In each tick, each connected device asks one other, at random, for the edits that it lacks. A message
  that's already on its way can arrive after its sender has gone offline or crashed.
- A crash that `network crash` causes comes partway through a message, and the device restarts at
  once. After `ann: crash`, it stays down until `ann: restart`.
