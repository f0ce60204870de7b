// Repeat patterns, which say on which days a series meets.
part lemmas/pattern

import time

// A date, as a count of days from 1970-01-01.
pub type Day = time.DayNumber

pub const earliest: Day = -719_528  // 0000-01-01
pub const latest: Day = 2_932_896   // 9999-12-31

pub type Weekday = mon | tue | wed | thu | fri | sat | sun
pub type Interval = Int where it >= 1

pub type Repeat =
  | daily
  | weekly(List<Weekday>)
  | monthly(time.Day)  // A month that doesn't have this day is skipped.

// Repeats every `interval` days, weeks or months.
pub data Pattern { repeat: Repeat, interval: Interval = 1 }

// A pattern, and the day from which it counts.
pub data Rhythm { pattern: Pattern, start: Day }

pub fn Rhythm.includes(self, day: Day) -> Bool { @pattern.includes(@start, day) }
pub fn Rhythm.count_before(self, day: Day) -> Int { @pattern.count_before(@start, day) }

// The intervals are counted from the day, week or month that `start` is in.
pub fn Pattern.includes(self, start: Day, day: Day) -> Bool {
  claim if result { day >= start }

  // It gives just the dates that it names, in every `interval`th day, week or month.
  claim result
    == (day >= start and @repeat.names(day) and @repeat.periods(start, day) % @interval == 0)

  if day < start { return false }
  match @repeat {
    :daily => (day - start) % @interval == 0
    :weekly(weekdays) => weekdays.has(weekday(day)) and (week(day) - week(start)) % @interval == 0
    :monthly(day_of_month) => {
      date = time.Date.from_day_number(day)
      date.day == day_of_month and (month(day) - month(start)) % @interval == 0
    }
  }
}

// How many dates it gives before `day`, one at a time. It's the spec of `count_before`.
pub spec fn Pattern.slow_count_before(self, start: Day, day: Day) -> Int {
  decreases day - start

  if day <= start {
    0
  } else {
    @slow_count_before(start, day - 1) + Int(@includes(start, day - 1))
  }
}

// The same count without walking through the days, so that any day is quick.
pub fn Pattern.count_before(self, start: Day, day: Day) -> Int {
  claim result == @slow_count_before(start, day)
  claim never panics

  if day <= start { return 0 }
  proof counts_days(self, start, day)
  proof counts_weeks(self, start, day)
  proof counts_months(self, start, day)

  // Each counts whole weeks or months, and then allows for those that `day` and `start` are in.
  match @repeat {
    :daily => (day - start).ceil_div(@interval)
    :weekly(weekdays) => {
      weeks = week(day) - week(start)
      weeks.ceil_div(@interval) * weekdays_before(weekdays, 7)
        + (if weeks % @interval == 0 { weekdays_before(weekdays, Int(weekday(day))) } else { 0 })
        - weekdays_before(weekdays, Int(weekday(start)))
    }
    :monthly(day_of_month) => {
      months = month(day) - month(start)
      months_with(day_of_month, month(start), months, @interval)
        + Int(months % @interval == 0 and day_of_month < time.Date.from_day_number(day).day)
        - Int(day_of_month < time.Date.from_day_number(start).day)
    }
  }
}

// How many of them are among a week's first `days` days.
fn weekdays_before(weekdays: [Weekday], days: Size) -> Int {
  require days <= 7

  Weekday.all[..days].count(one => weekdays.has(one))
}

// Months' lengths repeat every four years, but for the leap days that three centuries in four skip.
const months_in_cycle = 48
const months_in_century = 1200
const february = 2

// Of every `interval`th month among the `months` from `first` on, how many have that day.
fn months_with(day_of_month: time.Day, first: Size, months: Size, interval: Interval) -> Int {
  require first >= 1
  claim result == long_months(day_of_month, first, months, interval)

  proof allows_for_centuries(day_of_month, first, months, interval)
  chosen = months.ceil_div(interval)
  if day_of_month <= 28 { return chosen }

  step = interval % months_in_cycle
  proof repeats_in_cycles(day_of_month, first, step, chosen)
  var found = usually_with(day_of_month, first, step, chosen % months_in_cycle)
  if chosen >= months_in_cycle {
    found += chosen / months_in_cycle * usually_with(day_of_month, first, step, months_in_cycle)
  }

  if day_of_month == 29 { found -= skipped_leap_days(first, months, interval) }
  found
}

// Of `count` months that are `step` apart, how many have that day if no leap day is skipped.
fn usually_with(day_of_month: time.Day, first: Size, step: Size, count: Size) -> Int {
  claim result == usually_long(day_of_month, first, step, count)

  var found = 0
  for at in 0..count {
    found += Int(day_of_month <= usual_length(first + at * step))
  }

  found
}

fn usual_length(number: Int) -> Int {
  match number % 12 {
    2 => if number % months_in_cycle == february { 29 } else { 28 }
    4 | 6 | 9 | 11 => 30
    else => 31
  }
}

// Of every `interval`th month among the `months` from `first` on, how many skip their leap day.
fn skipped_leap_days(first: Size, months: Size, interval: Interval) -> Int {
  claim result == skipped(first, months, interval)

  var found = 0
  for century in first / months_in_century..(first + months) / months_in_century + 1 {
    invariant found == skipped(first, min(century * months_in_century - first, months), interval)

    proof one_in_a_century(
      first,
      min((century + 1) * months_in_century - first, months),
      interval,
      century,
    )
    passed = century * months_in_century + february - first
    found += Int(century % 4 != 0 and 0 <= passed < months and passed % interval == 0)
  }

  found
}

// These two say what a pattern means by std's calendar, and don't use the arithmetic below.
spec fn Repeat.names(self, day: Day) -> Bool {
  date = time.Date.from_day_number(day)
  match self {
    :daily => true
    :weekly(weekdays) => weekdays.any(named => Int(named) + 1 == date.weekday())
    :monthly(day_of_month) => date.day == day_of_month
  }
}

// How many days, weeks or months begin after `start`, up to and including `day`.
spec fn Repeat.periods(self, start: Day, day: Day) -> Int {
  (first, last) = (time.Date.from_day_number(start), time.Date.from_day_number(day))
  match self {
    :daily => day - start
    :weekly(_) => ((day - last.weekday()) - (start - first.weekday())) / 7
    :monthly(_) => (last.year - first.year) * 12 + last.month - first.month
  }
}

// Day 0 was a Thursday, and weeks begin on Monday.
const days_from_monday_to_day_zero = 3

pub fn weekday(day: Day) -> Weekday {
  Weekday.all[(day + days_from_monday_to_day_zero).floor_mod(7)]
}

fn week(day: Day) -> Int { (day + days_from_monday_to_day_zero).floor_div(7) }

fn month(day: Day) -> Int {
  date = time.Date.from_day_number(day)
  date.year * 12 + date.month
}
