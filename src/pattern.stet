// Repeat patterns, which say on which days a series meets.
import time

// A date, as a count of days from 1970-01-01.
pub type Day = time.DayNumber

pub type Weekday = mon | tue | wed | thu | fri | sat | sun
pub type Interval = Int where it >= 1

pub type Repeat =
  | daily
  | weekly(List<Weekday>)
  | monthly(time.Day)  // A month that doesn't have this day is skipped.

// Repeats every `interval` days, weeks or months.
pub data Pattern { repeat: Repeat, interval: Interval = 1 }

// The intervals are counted from the day, week or month that `start` is in.
pub fn Pattern.includes(self, start: Day, day: Day) -> Bool {
  claim if result { day >= start }

  // It gives just the dates that it names, in every `interval`th day, week or month.
  claim result
    == (day >= start and @repeat.names(day) and @repeat.periods(start, day) % @interval == 0)

  if day < start { return false }
  match @repeat {
    :daily => (day - start) % @interval == 0
    :weekly(weekdays) => weekdays.has(weekday(day)) and (week(day) - week(start)) % @interval == 0
    :monthly(day_of_month) => {
      date = time.Date.from_day_number(day)
      date.day == day_of_month and (month(day) - month(start)) % @interval == 0
    }
  }
}

// These two say what a pattern means by std's calendar, and don't use the arithmetic below.
spec fn Repeat.names(self, day: Day) -> Bool {
  date = time.Date.from_day_number(day)
  match self {
    :daily => true
    :weekly(weekdays) => weekdays.any(named => Int(named) + 1 == date.weekday())
    :monthly(day_of_month) => date.day == day_of_month
  }
}

// How many days, weeks or months begin after `start`, up to and including `day`.
spec fn Repeat.periods(self, start: Day, day: Day) -> Int {
  (first, last) = (time.Date.from_day_number(start), time.Date.from_day_number(day))
  match self {
    :daily => day - start
    :weekly(_) => ((day - last.weekday()) - (start - first.weekday())) / 7
    :monthly(_) => (last.year - first.year) * 12 + last.month - first.month
  }
}

// Day 0 was a Thursday, and weeks begin on Monday.
const days_from_monday_to_day_zero = 3

pub fn weekday(day: Day) -> Weekday {
  Weekday.all[(day + days_from_monday_to_day_zero).floor_mod(7)]
}

fn week(day: Day) -> Int { (day + days_from_monday_to_day_zero).floor_div(7) }

fn month(day: Day) -> Int {
  date = time.Date.from_day_number(day)
  date.year * 12 + date.month
}
