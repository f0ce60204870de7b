// Short ways for tests to write dates.
import time
import ./pattern { Day }

pub fn date(text: Str) -> Day {
  (time.Date.parse(text) else panic("not a date")).day_number()
}

// A day in January 2027, whose Mondays are the 4th, 11th, 18th and 25th.
pub fn jan(day_of_month: Int) -> Day { date("2027-01-01") + day_of_month - 1 }
