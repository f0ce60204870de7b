// Short ways for tests to write dates and edits.
import time
import ./pattern { Day }
import ./version { Origin, Version }

pub fn date(text: Str) -> Day {
  (time.Date.parse(text) else panic("not a date")).day_number()
}

// A day in January 2027, whose Mondays are the 4th, 11th, 18th and 25th.
pub fn jan(day_of_month: Int) -> Day { date("2027-01-01") + day_of_month - 1 }

// The origin of an edit whose author had seen one edit for each name in `seen`.
pub fn made_by(author: Str, seen: [Str] = []) -> Origin {
  var version = Version()
  for name in seen { version.advance(name) }
  Origin { author, seen: version }
}
