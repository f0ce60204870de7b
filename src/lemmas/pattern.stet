// Why a pattern's arithmetic counts the same dates as a walk through the days would.
part of pattern

proof fn counts_days(pattern: Pattern, start: Day, day: Day) {
  require start <= day
  decreases day - start
  claim if pattern.repeat is :daily {
    pattern.slow_count_before(start, day) == (day - start).ceil_div(pattern.interval)
  }

  if start < day { counts_days(pattern, start, day - 1) }
}

proof fn counts_weeks(pattern: Pattern, start: Day, day: Day) {
  require start <= day
  decreases day - start
  claim if pattern.repeat is :weekly(weekdays) {
    weeks = week(day) - week(start)
    pattern.slow_count_before(start, day)
      == weeks.ceil_div(pattern.interval) * weekdays_before(weekdays, 7)
        + (if weeks % pattern.interval == 0 {
          weekdays_before(weekdays, Int(weekday(day)))
        } else {
          0
        })
        - weekdays_before(weekdays, Int(weekday(start)))
  }

  if start < day and pattern.repeat is :weekly(weekdays) { counts_weeks(pattern, start, day - 1) }
}

proof fn counts_months(pattern: Pattern, start: Day, day: Day) {
  require start <= day
  decreases day - start
  claim month_number(start) <= month_number(day)
  claim if pattern.repeat is :monthly(day_of_month) {
    months = month_number(day) - month_number(start)
    pattern.slow_count_before(start, day)
      == month_lengths.slow_count_with_day(
        day_of_month,
        month_number(start),
        months,
        pattern.interval,
      )
        + Int(months % pattern.interval == 0 and day_of_month < time.Date.from_day_number(day).day)
        - Int(day_of_month < time.Date.from_day_number(start).day)
  }

  if start < day {
    counts_months(pattern, start, day - 1)
    month_lengths.next_date(day - 1)
  }
}
