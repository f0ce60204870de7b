// Why the arithmetic on months counts the same ones as a walk through them would.
part of month_lengths

// The days in the month with that number, by std's calendar.
pub spec fn length(number: Int) -> Int {
  time.month_length((number - 1) / 12, (number - 1) % 12 + 1)
}

// What `count_with_day` counts, a month at a time.
pub spec fn slow_count_with_day(
  day_of_month: Int,
  first: Int,
  months: Int,
  interval: Interval,
) -> Int {
  claim 0 <= result <= max(months, 0)

  if months <= 0 { return 0 }
  slow_count_with_day(day_of_month, first, months - 1, interval)
    + Int((months - 1) % interval == 0 and day_of_month <= length(first + months - 1))
}

// The next day is in the same month, unless this is the month's last.
pub proof fn next_date(day: time.DayNumber) {
  require time.DayNumber.of(day + 1) is not none
  claim {
    (today, tomorrow) = (time.Date.from_day_number(day), time.Date.from_day_number(day + 1))
    if today.day < length(month_number(day)) {
      month_number(day + 1) == month_number(day) and tomorrow.day == today.day + 1
    } else {
      today.day == length(month_number(day))
        and month_number(day + 1) == month_number(day) + 1
        and tomorrow.day == 1
    }
  }

  (today, tomorrow) = (time.Date.from_day_number(day), time.Date.from_day_number(day + 1))
  next = if today.day < length(month_number(day)) {
    time.Date { ..today, day: today.day + 1 }
  } else if today.month < 12 {
    time.Date { year: today.year, month: today.month + 1, day: 1 }
  } else {
    time.Date { year: today.year + 1, month: 1, day: 1 }
  }

  time.epoch_day_is_monotonic(today, next)
}

// Rounding up goes up by one just after each multiple.
proof fn rounds_up(n: Int, interval: Interval) {
  require n >= 0
  claim (n + 1).ceil_div(interval) == n.ceil_div(interval) + Int(n % interval == 0)
  claim if n % interval == 0 { n.ceil_div(interval) * interval == n }
}

// What `count_usually_with_day` counts.
spec fn slow_count_usually_with_day(day_of_month: Int, first: Int, step: Int, count: Int) -> Int {
  if count <= 0 { return 0 }
  slow_count_usually_with_day(day_of_month, first, step, count - 1)
    + Int(day_of_month <= usual_length((first + (count - 1) * step) % months_in_cycle))
}

// What `count_skipped_leap_days` counts, a month at a time.
spec fn slow_count_skipped_leap_days(first: Int, months: Int, interval: Interval) -> Int {
  if months <= 0 { return 0 }
  slow_count_skipped_leap_days(first, months - 1, interval)
    + Int((months - 1) % interval == 0 and skips_leap_day(first + months - 1))
}

spec fn skips_leap_day(number: Int) -> Bool {
  number % months_in_century == february and (number / months_in_century) % 4 != 0
}

proof fn one_in_a_century(first: Size, months: Int, interval: Interval, century: Int) {
  require century >= 0
  require century * months_in_century <= first + months <= (century + 1) * months_in_century
  decreases first + months
  claim {
    passed = century * months_in_century + february - first
    slow_count_skipped_leap_days(first, months, interval)
      == slow_count_skipped_leap_days(first, century * months_in_century - first, interval)
        + Int(century % 4 != 0 and 0 <= passed < months and passed % interval == 0)
  }

  if century * months_in_century < first + months {
    one_in_a_century(first, months - 1, interval, century)
  }
}

proof fn allows_for_centuries(
  day_of_month: time.Day,
  first: Size,
  months: Size,
  interval: Interval,
) {
  require first >= 1
  decreases months
  claim slow_count_with_day(day_of_month, first, months, interval)
    == if day_of_month <= 28 {
      months.ceil_div(interval)
    } else {
      slow_count_usually_with_day(
        day_of_month,
        first,
        interval % months_in_cycle,
        months.ceil_div(interval),
      ) - if day_of_month == 29 { slow_count_skipped_leap_days(first, months, interval) } else { 0 }
    }

  if months > 0 {
    allows_for_centuries(day_of_month, first, months - 1, interval)
    rounds_up(months - 1, interval)
    usual_but_for_centuries(first + months - 1)
  }
}

proof fn usual_but_for_centuries(number: Int) {
  require number >= 1
  claim length(number)
    == if skips_leap_day(number) { 28 } else { usual_length(number % months_in_cycle) }
  claim if skips_leap_day(number) { usual_length(number % months_in_cycle) == 29 }
}

proof fn repeats_in_cycles(day_of_month: Int, first: Size, step: Size, count: Size) {
  decreases count
  claim slow_count_usually_with_day(day_of_month, first, step, count)
    == slow_count_usually_with_day(day_of_month, first, step, count % months_in_cycle)
      + count / months_in_cycle
        * slow_count_usually_with_day(day_of_month, first, step, months_in_cycle)

  if count > 0 { repeats_in_cycles(day_of_month, first, step, count - 1) }
}
