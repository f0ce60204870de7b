// Why a pattern's arithmetic counts the same dates as a walk through the days would.
part of pattern

// Rounding up goes up by one just after each multiple.
proof fn rounds_up(n: Int, interval: Interval) {
  require n >= 0
  claim (n + 1).ceil_div(interval) == n.ceil_div(interval) + Int(n % interval == 0)
  claim if n % interval == 0 { n.ceil_div(interval) * interval == n }
}

proof fn counts_days(pattern: Pattern, start: Day, day: Day) {
  require start <= day
  decreases day - start
  claim if pattern.repeat is :daily {
    pattern.slow_count_before(start, day) == (day - start).ceil_div(pattern.interval)
  }

  if start < day { counts_days(pattern, start, day - 1) }
}

proof fn counts_weeks(pattern: Pattern, start: Day, day: Day) {
  require start <= day
  decreases day - start
  claim if pattern.repeat is :weekly(weekdays) {
    weeks = week(day) - week(start)
    pattern.slow_count_before(start, day)
      == weeks.ceil_div(pattern.interval) * weekdays_before(weekdays, 7)
        + (if weeks % pattern.interval == 0 {
          weekdays_before(weekdays, Int(weekday(day)))
        } else {
          0
        })
        - weekdays_before(weekdays, Int(weekday(start)))
  }

  if start < day and pattern.repeat is :weekly(weekdays) { counts_weeks(pattern, start, day - 1) }
}

// The length of the month that `month` gives this number.
spec fn length(number: Int) -> Int { time.month_length((number - 1) / 12, (number - 1) % 12 + 1) }

// What `months_with` counts, a month at a time.
spec fn long_months(day_of_month: Int, first: Int, months: Int, interval: Interval) -> Int {
  claim 0 <= result <= max(months, 0)

  if months <= 0 { return 0 }
  long_months(day_of_month, first, months - 1, interval)
    + Int((months - 1) % interval == 0 and day_of_month <= length(first + months - 1))
}

proof fn counts_months(pattern: Pattern, start: Day, day: Day) {
  require start <= day
  decreases day - start
  claim month(start) <= month(day)
  claim if pattern.repeat is :monthly(day_of_month) {
    months = month(day) - month(start)
    pattern.slow_count_before(start, day)
      == long_months(day_of_month, month(start), months, pattern.interval)
        + Int(months % pattern.interval == 0 and day_of_month < time.Date.from_day_number(day).day)
        - Int(day_of_month < time.Date.from_day_number(start).day)
  }

  if start < day {
    counts_months(pattern, start, day - 1)
    next_date(day - 1)
  }
}

// The next day is in the same month, unless this is the month's last.
proof fn next_date(day: Day) {
  require day < latest
  claim {
    (today, tomorrow) = (time.Date.from_day_number(day), time.Date.from_day_number(day + 1))
    if today.day < length(month(day)) {
      month(day + 1) == month(day) and tomorrow.day == today.day + 1
    } else {
      today.day == length(month(day)) and month(day + 1) == month(day) + 1 and tomorrow.day == 1
    }
  }

  (today, tomorrow) = (time.Date.from_day_number(day), time.Date.from_day_number(day + 1))
  next = if today.day < length(month(day)) {
    time.Date { ..today, day: today.day + 1 }
  } else if today.month < 12 {
    time.Date { year: today.year, month: today.month + 1, day: 1 }
  } else {
    time.Date { year: today.year + 1, month: 1, day: 1 }
  }

  time.epoch_day_is_monotonic(today, next)
}

// What `usually_with` counts.
spec fn usually_long(day_of_month: Int, first: Int, step: Int, count: Int) -> Int {
  if count <= 0 { return 0 }
  usually_long(day_of_month, first, step, count - 1)
    + Int(day_of_month <= usual_length((first + (count - 1) * step) % months_in_cycle))
}

// What `skipped_leap_days` counts, a month at a time.
spec fn skipped(first: Int, months: Int, interval: Interval) -> Int {
  if months <= 0 { return 0 }
  skipped(first, months - 1, interval)
    + Int((months - 1) % interval == 0 and skips_leap_day(first + months - 1))
}

spec fn skips_leap_day(number: Int) -> Bool {
  number % months_in_century == february and (number / months_in_century) % 4 != 0
}

proof fn one_in_a_century(first: Size, months: Int, interval: Interval, century: Int) {
  require century >= 0
  require century * months_in_century <= first + months <= (century + 1) * months_in_century
  decreases first + months
  claim {
    passed = century * months_in_century + february - first
    skipped(first, months, interval)
      == skipped(first, century * months_in_century - first, interval)
        + Int(century % 4 != 0 and 0 <= passed < months and passed % interval == 0)
  }

  if century * months_in_century < first + months {
    one_in_a_century(first, months - 1, interval, century)
  }
}

proof fn allows_for_centuries(
  day_of_month: time.Day,
  first: Size,
  months: Size,
  interval: Interval,
) {
  require first >= 1
  decreases months
  claim long_months(day_of_month, first, months, interval)
    == if day_of_month <= 28 {
      months.ceil_div(interval)
    } else {
      usually_long(day_of_month, first, interval % months_in_cycle, months.ceil_div(interval))
        - if day_of_month == 29 { skipped(first, months, interval) } else { 0 }
    }

  if months > 0 {
    allows_for_centuries(day_of_month, first, months - 1, interval)
    rounds_up(months - 1, interval)
    usual_but_for_centuries(first + months - 1)
  }
}

proof fn usual_but_for_centuries(number: Int) {
  require number >= 1
  claim length(number)
    == if skips_leap_day(number) { 28 } else { usual_length(number % months_in_cycle) }
  claim if skips_leap_day(number) { usual_length(number % months_in_cycle) == 29 }
}

proof fn repeats_in_cycles(day_of_month: Int, first: Size, step: Size, count: Size) {
  decreases count
  claim usually_long(day_of_month, first, step, count)
    == usually_long(day_of_month, first, step, count % months_in_cycle)
      + count / months_in_cycle * usually_long(day_of_month, first, step, months_in_cycle)

  if count > 0 { repeats_in_cycles(day_of_month, first, step, count - 1) }
}
