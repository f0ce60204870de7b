// Counts the months that are long enough to have some day, without walking through them. A monthly
// pattern needs that to count its dates, since it skips the months that are too short.
part lemmas/month_lengths

import time

// Months are numbered in one run, in which January of the year 0 is 1, and the next January is 13.
// So a number's remainder by 12 is its month of the year, except that December's is 0.
pub type MonthNumber = Size where it >= 1

type Interval = Int where it >= 1  // How many months apart the chosen ones are.

pub fn month_number(day: time.DayNumber) -> MonthNumber {
  date = time.Date.from_day_number(day)
  date.year * 12 + date.month
}

// Months' lengths repeat every four years, but for the leap days that three centuries in four skip.
const months_in_cycle = 48
const months_in_century = 1200
const february = 2  // Of a cycle's or a century's first year, which is where a leap day falls.

// Of every `interval`th month among the `months` from `first` on, how many have that day.
pub fn count_with_day(
  day_of_month: time.Day,
  first: MonthNumber,
  months: Size,
  interval: Interval,
) -> Int {
  claim result == slow_count_with_day(day_of_month, first, months, interval)

  proof allows_for_centuries(day_of_month, first, months, interval)
  chosen = months.ceil_div(interval)
  if day_of_month <= 28 { return chosen }

  step = interval % months_in_cycle
  proof repeats_in_cycles(day_of_month, first, step, chosen)
  var found = count_usually_with_day(day_of_month, first, step, chosen % months_in_cycle)
  if chosen >= months_in_cycle {
    found += chosen / months_in_cycle
      * count_usually_with_day(day_of_month, first, step, months_in_cycle)
  }

  if day_of_month == 29 { found -= count_skipped_leap_days(first, months, interval) }
  found
}

// Of `count` months that are `step` apart, how many have that day if no leap day is skipped.
fn count_usually_with_day(
  day_of_month: time.Day,
  first: MonthNumber,
  step: Size,
  count: Size,
) -> Int {
  claim result == slow_count_usually_with_day(day_of_month, first, step, count)

  var found = 0
  for at in 0..count {
    found += Int(day_of_month <= usual_length(first + at * step))
  }

  found
}

// The days in the month with that number, if every fourth year were a leap year.
fn usual_length(number: Int) -> Int {
  match number % 12 {
    2 => if number % months_in_cycle == february { 29 } else { 28 }
    4 | 6 | 9 | 11 => 30
    else => 31
  }
}

// Of every `interval`th month among the `months` from `first` on, how many skip their leap day.
fn count_skipped_leap_days(first: MonthNumber, months: Size, interval: Interval) -> Int {
  claim result == slow_count_skipped_leap_days(first, months, interval)

  var found = 0
  for century in first / months_in_century..(first + months) / months_in_century + 1 {
    invariant found == slow_count_skipped_leap_days(
      first,
      min(century * months_in_century - first, months),
      interval,
    )

    proof one_in_a_century(
      first,
      min((century + 1) * months_in_century - first, months),
      interval,
      century,
    )
    passed = century * months_in_century + february - first
    found += Int(century % 4 != 0 and 0 <= passed < months and passed % interval == 0)
  }

  found
}
