# Notes

## Open questions
- **Is "an occurrence" a date, or a week's meeting?** SPEC.md identifies it by its original date, so
  that's what is never shown twice. If one split moves the meeting to Mondays, and another moves it
  to Thursdays from a Wednesday on, that one week has both. They count as two occurrences.
  So do a Monday that was moved to that Thursday and the Thursday itself, even at the same time.
- **May someone else's edit remove my stranded exception?** Here it may. If bob's new pattern strands
  ann's move, and cat, who has seen the move but not the pattern, restores that occurrence, the move
  is no longer listed for ann. "Always listed" could mean until ann herself dismisses it.
- **Should I be told that my move lost?** If two people move one occurrence at once, both see only the
  winner. The other move could be listed, as a stranded one is.
- **Should a split that repeats the pattern keep its weeks?** Here `weekly mon every 2 at 10:00` from
  an off week swaps the weeks, and strands later cancellations, though its author may only have meant
  a new time. A split with just `at 10:00` keeps them.
- **Should a cancellation follow the meeting to its new weekday?** Here it doesn't. It stays on its
  date and is listed as stranded, and the meeting on the new weekday takes place.
- **Who is an author?** Here it's a device. Someone with two devices is two authors, so every device
  lists every stranded exception that it knows of, with the author's name.

## Rules that must always hold
1. I never see an occurrence twice, however the series was split, and none goes missing.
2. An occurrence that I canceled stays canceled when someone changes the series' time, or moves it.
3. If a new repeat pattern strands my exception, it's listed for me, whatever dates I ask about.
4. My exception stays on the day that I made it for, and affects no other.
5. Devices that have the same edits show the same agenda, in whatever order the edits came.
6. An edit that my device accepted is never lost or applied twice, and reaches every device that
   stays connected, despite losses, delays and crashes.

## Other rules
- Dates and times are as on a wall clock, with no time zones. An event has no length, and a series
  has no end.
- Weeks begin on Monday. An interval counts from the day, week or month in which the pattern was set
  to start. A monthly pattern skips a month that doesn't have its day.
- A split may be on any date from the series' first day on, even one with no occurrence.
- A change to the whole series overrides the splits that its author had seen, but only in what it
  sets. A new time leaves their patterns alone.
- A moved occurrence keeps the date and time that it was moved to when the series' time changes. It's
  listed in the range that it was moved to, and is still named by its original date.
- A canceled occurrence is listed, marked as canceled, on its original date. It has to be restored
  before it can be moved or canceled again. Anyone may restore it. That doesn't bring back a move
  that it had before it was canceled.
- A stranded move puts nothing on the agenda. A stranded exception applies again if a later pattern
  brings its date back.
- Of concurrent exceptions on one date, the agenda shows only the winner, but all are listed if they're
  stranded. One that was replaced, by someone who had seen it, is gone and isn't listed.
- Stranded exceptions are listed by original date, then by series, then by author. In both lists,
  series go by name, and then by creator.
- Names sort by their bytes, in lists and in ties, so `Zoe` comes before `ann`.
- A device refuses to create a series with a name that it already has, and to take a bare name that
  several series share.
- A name is one word, with no colon, slash, # or control character.
- In each tick, each connected device asks one other, at random, for the edits that it lacks. A message
  that's already on its way can arrive after its sender has gone offline or crashed.
- A crash that `network crash` causes comes partway through a message, and the device restarts at
  once. After `ann: crash`, it stays down until `ann: restart`.
