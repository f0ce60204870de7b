// Repeat patterns, which say on which days a series meets.
import time

// A date, as a count of days from 1970-01-01.
pub type Day = time.DayNumber

pub type Weekday = mon | tue | wed | thu | fri | sat | sun
pub type Interval = Int where it >= 1

pub type Repeat =
  | daily
  | weekly(List<Weekday>)
  | monthly(time.Day)  // A month that doesn't have this day is skipped.

// Repeats every `interval` days, weeks or months.
pub data Pattern { repeat: Repeat, interval: Interval = 1 }

// The intervals are counted from the day, week or month that `start` is in.
pub fn Pattern.includes(self, start: Day, day: Day) -> Bool {
  claim if result { day >= start }

  if day < start { return false }
  match @repeat {
    :daily => (day - start) % @interval == 0
    :weekly(weekdays) => weekdays.has(weekday(day)) and (week(day) - week(start)) % @interval == 0
    :monthly(day_of_month) => {
      date = time.Date.from_day_number(day)
      date.day == day_of_month and (month(day) - month(start)) % @interval == 0
    }
  }
}

// Day 0 was a Thursday, and weeks begin on Monday.
const days_from_monday_to_day_zero = 3

pub fn weekday(day: Day) -> Weekday {
  Weekday.all[(day + days_from_monday_to_day_zero).floor_mod(7)]
}

fn week(day: Day) -> Int { (day + days_from_monday_to_day_zero).floor_div(7) }

fn month(day: Day) -> Int {
  date = time.Date.from_day_number(day)
  date.year * 12 + date.month
}
