# Notes

## Open questions
- **Is "an occurrence" a date, or a week's meeting?** SPEC.md identifies it by its original date, so
  that's what is never shown twice. If one split moves the meeting to Mondays, and another moves it
  to Thursdays from a Wednesday on, that one week has both. They count as two occurrences.
- **Should a cancellation follow the meeting to its new weekday?** Here it doesn't. It stays on its
  date and is listed as stranded, and the meeting on the new weekday takes place.
- **Who is an author?** Here it's a device. Someone with two devices is two authors, so every device
  lists every stranded exception that it knows of, with the author's name.

## Rules that must always hold
1. I never see an occurrence twice, however the series was split, and none goes missing.
2. An occurrence that I canceled stays canceled when someone changes the series' time, or moves it.
3. If a new repeat pattern strands my exception, it's listed for me, whatever dates I ask about.
4. My exception stays on the day that I made it for, and affects no other.
5. Devices that have the same edits show the same agenda, in whatever order the edits came.
6. An edit that my device accepted is never lost or applied twice, and reaches every device that
   stays connected, despite losses, delays and crashes.
