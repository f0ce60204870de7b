# Notes

## Open questions
None.

## Rules that must always hold
1. I never see an occurrence twice, however the series was split, and none goes missing.
2. An occurrence that I canceled stays canceled when someone changes the series' time, or moves it.
3. If a new repeat pattern strands my exception, it's listed for me, whatever dates I ask about.
4. My exception stays on the day that I made it for, unless I carry it, and affects no other.
5. Devices that have the same edits show the same agenda, in whatever order the edits came.
6. An edit that my device accepted is never lost or applied twice, and reaches every device that
   stays connected, despite losses, delays and crashes.
7. No occurrence whose original date is past a series' end is ever on my agenda, whatever splits,
   changes or moves arrive. Only an `end` by someone who had seen an ending lifts it.
8. A series whose only ending is `after N` has exactly N occurrences, however it's split, unless its
   patterns give fewer dates.
9. An ending loses nothing. Every exception that it strands is listed for its author, and lifting it
   shows the agenda that there would have been without it.
10. A carry is all or nothing. No device ever has one half of it without the other, whatever is lost
    or crashes.
11. A carry that's refused changes nothing, so my stranded line is still there.
12. My cancellation goes only if I dismiss it or carry it away, or someone who had it restores that
    occurrence.
13. No command or part of a word is silently dropped from my script, and it means the same whichever
    line endings it has.
14. Widening an agenda's range beyond a series' first day and its end doesn't make it noticeably slower.

## Other rules
- Dates and times are as on a wall clock, with no time zones. An event has no length.
- An occurrence is a date, and not a week's meeting. If one split moves the meeting to Mondays, and
  another moves it to Thursdays from a Wednesday on, that one week has both. A Monday that was moved
  to that Thursday and the Thursday itself are two occurrences too, even at the same time.
- An author is a device, so someone with two devices is two authors. Every device lists every
  stranded exception that it knows of, with the author's name.
- Weeks begin on Monday. An interval counts from the day, week or month in which the pattern was set
  to start. A monthly pattern skips a month that doesn't have its day.
- A split may be on any date from the series' first day on, even one with no occurrence.
- A split that repeats the pattern starts its interval again. So `weekly mon every 2 at 10:00` from an
  off week swaps the weeks, and strands later cancellations. A split with just `at 10:00` keeps them.
- A change to the whole series overrides the splits that its author had seen, but only in what it
  sets. A new time leaves their patterns alone.
- A moved occurrence keeps the date and time that it was moved to when the series' time changes. It's
  listed in the range that it was moved to, and is still named by its original date.
- A canceled occurrence is listed, marked as canceled, on its original date. It has to be restored
  before it can be moved or canceled again. Anyone may restore it. That doesn't bring back a move
  that it had before it was canceled.
- A cancellation doesn't follow the meeting to a new weekday. It stays on its date and is listed as
  stranded, and the meeting on the new weekday takes place.
- A stranded move puts nothing on the agenda. A stranded exception applies again if a later pattern
  brings its date back.
- Of concurrent exceptions on one date, the agenda shows only the winner, and the loser isn't told.
  All are listed if they're stranded.
- An exception that someone undid or replaced after seeing it is no longer an exception, and isn't
  listed. That holds even if it was stranded, by a pattern or an ending that they hadn't seen.
- A carry replaces every move that its device had on the second date, even one that had lost to the
  exception shown.
- A cancellation that's carried onto its author's own takes that one's place. So the date stays
  canceled despite a `restore` that had only seen the earlier one.
- A carry takes the exception as its author's device had it. A concurrent edit to the first date, even
  a `restore`, or one that brings that date back, doesn't stop it or alter what's carried.
- Stranded exceptions are listed by original date, then by series, then by author. In both lists,
  series go by name, and then by creator.
- Names sort by their bytes, in lists and in ties, so `Zoe` comes before `ann`.
- A device refuses to create a series with a name that it already has, and to take a bare name that
  several series share.
- A name is one word, with no colon, slash, # or control character.
- White space is a space, a tab or a form feed. A no-break space is part of its word, so a # after one
  makes the script unreadable.
- An ending goes by original dates. An occurrence moved past the end still takes place, and one whose
  original date is past the end doesn't, even if it was moved earlier.
- `on DATE` allows DATE itself, which needn't have an occurrence. A device refuses a DATE before the
  series' first day, in an `end` or a `create`.
- `after N` allows the first N dates that the merged patterns give, across all splits, so a new pattern
  can change the last date. Canceled and moved occurrences count. N is from 1 to 10,000.
- `delete` is an ending that allows nothing, and a later `end` brings the series back. Its name stays
  taken, so another series that shares it is still written with its creator.
- An ending replaces those that its author had seen, including the one from `create`. Concurrent
  endings all apply, so `never` loses to any other.
- No `change` or `split` alters an ending. Both are accepted past the end, and what they set there
  shows if the series is extended.
- Past the end, `move`, `cancel` and `restore` are refused, and exceptions are stranded. They apply
  again if the date comes back, unless they were dismissed or carried.
- If the patterns give a stranded exception's date, and only an ending rules it out, its line ends
  with `(series ended by NAME)`. Of several such endings' authors, that's the first by name.
- A series with an ending, even `after 10000`, is about as quick to edit and to list as one without,
  except in the two slow cases that README.md gives for `after`.
- If a `network` line names a fault twice, the later value applies.
- In each tick, each connected device asks one other, at random, for the edits that it lacks. A message
  that's already on its way can arrive after its sender has gone offline or crashed.
- A crash that `network crash` causes comes partway through a message, and the device restarts at
  once. After `ann: crash`, it stays down until `ann: restart`.
