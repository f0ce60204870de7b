// Repeat patterns, which say on which days a series meets.
part lemmas/pattern

import time
import ./month_lengths { month_number }

// A date, as a count of days from 1970-01-01.
pub type Day = time.DayNumber

pub const earliest: Day = -719_528  // 0000-01-01
pub const latest: Day = 2_932_896   // 9999-12-31

pub type Weekday = mon | tue | wed | thu | fri | sat | sun
pub type Interval = Int where it >= 1

pub type Repeat =
  | daily
  | weekly(List<Weekday>)
  | monthly(time.Day)  // A month that doesn't have this day is skipped.

// Repeats every `interval` days, weeks or months.
pub data Pattern { repeat: Repeat, interval: Interval = 1 }

// A pattern, and the day from which it counts.
pub data Rhythm { pattern: Pattern, start: Day }

pub fn Rhythm.includes(self, day: Day) -> Bool { @pattern.includes(@start, day) }
pub fn Rhythm.count_before(self, day: Day) -> Int { @pattern.count_before(@start, day) }

// The intervals are counted from the day, week or month that `start` is in.
pub fn Pattern.includes(self, start: Day, day: Day) -> Bool {
  // It gives just the dates that it names, in every `interval`th day, week or month.
  claim result
    == (day >= start and @repeat.names(day) and @repeat.periods(start, day) % @interval == 0)

  if day < start { return false }
  match @repeat {
    :daily => (day - start) % @interval == 0
    :weekly(weekdays) => weekdays.has(weekday(day)) and (week(day) - week(start)) % @interval == 0
    :monthly(day_of_month) => {
      date = time.Date.from_day_number(day)
      date.day == day_of_month and (month_number(day) - month_number(start)) % @interval == 0
    }
  }
}

// These two say what a pattern means by std's calendar, and share no arithmetic with `includes`.
spec fn Repeat.names(self, day: Day) -> Bool {
  date = time.Date.from_day_number(day)
  match self {
    :daily => true
    :weekly(weekdays) => weekdays.any(named => Int(named) + 1 == date.weekday())
    :monthly(day_of_month) => date.day == day_of_month
  }
}

// How many days, weeks or months begin after `start`, up to and including `day`.
spec fn Repeat.periods(self, start: Day, day: Day) -> Int {
  (first, last) = (time.Date.from_day_number(start), time.Date.from_day_number(day))
  match self {
    :daily => day - start
    :weekly(_) => ((day - last.weekday()) - (start - first.weekday())) / 7
    :monthly(_) => (last.year - first.year) * 12 + last.month - first.month
  }
}

// How many dates it gives before `day`, one at a time. It's the spec of `count_before`.
pub spec fn Pattern.slow_count_before(self, start: Day, day: Day) -> Int {
  decreases day - start

  if day <= start {
    0
  } else {
    @slow_count_before(start, day - 1) + Int(@includes(start, day - 1))
  }
}

// The same count without walking through the days, so that any day is quick.
pub fn Pattern.count_before(self, start: Day, day: Day) -> Int {
  claim result == @slow_count_before(start, day)
  claim never panics

  if day <= start { return 0 }
  proof counts_days(self, start, day)
  proof counts_weeks(self, start, day)
  proof counts_months(self, start, day)

  // Each counts whole weeks or months, and then allows for those that `day` and `start` are in.
  match @repeat {
    :daily => (day - start).ceil_div(@interval)
    :weekly(weekdays) => {
      weeks = week(day) - week(start)
      weeks.ceil_div(@interval) * weekdays_before(weekdays, 7)
        + (if weeks % @interval == 0 { weekdays_before(weekdays, Int(weekday(day))) } else { 0 })
        - weekdays_before(weekdays, Int(weekday(start)))
    }
    :monthly(day_of_month) => {
      months = month_number(day) - month_number(start)
      month_lengths.count_with_day(day_of_month, month_number(start), months, @interval)
        + Int(months % @interval == 0 and day_of_month < time.Date.from_day_number(day).day)
        - Int(day_of_month < time.Date.from_day_number(start).day)
    }
  }
}

// How many of them are among a week's first `days` days.
fn weekdays_before(weekdays: [Weekday], days: Size) -> Int {
  require days <= 7

  Weekday.all[..days].count(one => weekdays.has(one))
}

// Day 0 was a Thursday, and weeks begin on Monday.
const days_from_monday_to_day_zero = 3

pub fn weekday(day: Day) -> Weekday {
  Weekday.all[(day + days_from_monday_to_day_zero).floor_mod(7)]
}

fn week(day: Day) -> Int { (day + days_from_monday_to_day_zero).floor_div(7) }
