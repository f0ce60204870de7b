// Where a series ends, and how its endings merge. They do so apart from its pattern and its time.
// rules/endings.stet proves what that means for a whole series.
import ./pattern { Day }
import ./version { EditId, Origin }

pub type Count = Int where 1 <= it <= 10_000

pub type Ending =
  | on(Day)       // Allows the dates up to and including this one.
  | after(Count)  // Allows the first so many dates that the patterns give.
  | endless
  | deleted  // Allows no date at all.

// An ending, and the edit that set it.
pub data End { id: EditId, ending: Ending }

// `standing` holds a series' endings that nothing has replaced. Concurrent ones all stay, since
// they all apply. One that's endless rules nothing out, so it isn't kept.
pub fn apply(edit standing: List<End>, origin: Origin, ending: Ending) {
  claim every end: End {
    standing.has(end)
      == ((end == End { id: origin.id(), ending } and ending is not :endless)
        or ((old standing).has(end) and not origin.seen.has(end.id)))
  }

  standing.retain(end => not origin.seen.has(end.id))
  if ending is not :endless { standing.push(End { id: origin.id(), ending }) }
}
