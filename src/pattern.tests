import ./helpers { date, jan }
import ./model

fn dates(pattern: Pattern, start: Day, first: Str, last: Str) -> Text {
  var found = List<Text>()
  for day in date(first)..=date(last) {
    if pattern.includes(start, day) { found.push("{time.Date.from_day_number(day)}") }
  }

  found.join(" ")
}

test "a daily pattern counts from its start" {
  pattern = Pattern { repeat: :daily, interval: 3 }
  expect dates(pattern, jan(4), "2027-01-01", "2027-01-12") == "2027-01-04 2027-01-07 2027-01-10"
}

test "a weekly pattern counts weeks from the Monday before its start" {
  pattern = Pattern { repeat: :weekly([:mon, :sun]), interval: 2 }
  expect dates(pattern, jan(6), "2027-01-01", "2027-01-31") == "2027-01-10 2027-01-18 2027-01-24"
}

test "a weekly pattern keeps its rhythm across 1970" {
  pattern = Pattern { repeat: :weekly([:tue]), interval: 2 }
  expect dates(pattern, date("1969-12-15"), "1969-12-01", "1970-01-20")
    == "1969-12-16 1969-12-30 1970-01-13"
}

test "a monthly pattern skips months that are too short" {
  pattern = Pattern { repeat: :monthly(31) }
  expect dates(pattern, jan(1), "2027-01-01", "2027-05-31") == "2027-01-31 2027-03-31 2027-05-31"

  yearly = Pattern { repeat: :monthly(29), interval: 12 }
  expect dates(yearly, date("2027-02-01"), "2027-01-01", "2032-12-31") == "2028-02-29 2032-02-29"
}

test "a monthly pattern keeps counting months after December" {
  pattern = Pattern { repeat: :monthly(15), interval: 5 }
  expect dates(pattern, date("2027-03-01"), "2027-01-01", "2029-06-30")
    == "2027-03-15 2027-08-15 2028-01-15 2028-06-15 2028-11-15 2029-04-15"
}

test "patterns agree with the model for years on end" {
  repeat = each(Repeat.daily, Repeat.weekly([:mon, :sun]), Repeat.monthly(1), Repeat.monthly(30))
  pattern = Pattern { repeat, interval: each(1, 5, 7) }
  start = date(each("1969-11-30", "2027-12-29"))
  for day in start - 7..start + 800 {
    expect pattern.includes(start, day) == model.falls_on(pattern, start, day)
  }
}

test "the longest interval meets once" {
  pattern = Pattern { repeat: :daily, interval: Int.max_value() }
  start = date("0000-01-01")
  expect pattern.includes(start, start) and not pattern.includes(start, date("9999-12-31"))
}

// The count is right on each of that many days, from just before the start on.
fn expect_counts(pattern: Pattern, start: Day, days: Int) {
  var count = 0
  for day in max(start - 3, date("0000-01-01"))..=min(start + days, date("9999-12-31")) {
    expect pattern.count_before(start, day) == count
    if pattern.includes(start, day) { count += 1 }
  }
}

test "counting dates agrees with walking through them" {
  repeat = each(
    Repeat.daily,
    Repeat.weekly([:sun, :mon, :sun]),
    Repeat.weekly([:thu]),
    Repeat.monthly(1),
    Repeat.monthly(28),
    Repeat.monthly(29),
    Repeat.monthly(30),
    Repeat.monthly(31),
  )
  start = date(each("0000-01-01", "1969-11-30", "2099-12-31", "9999-01-29"))
  expect_counts(Pattern { repeat, interval: each(1, 2, 7, Int.max_value()) }, start, 500)
}

test "counting the ends of months allows for leap years and centuries" {
  day_of_month: time.Day = each(29, 30, 31)
  pattern = Pattern { repeat: :monthly(day_of_month), interval: each(1, 5, 12, 49, 300) }
  start = date("2000-02-01")
  var count = 0
  for months in 0..6000 by pattern.interval {
    first = time.Date.from_day_number(start).plus_months(months) else panic("it's before 9999")
    expect pattern.count_before(start, first.day_number()) == count
    if day_of_month <= time.days_in_month(first.year, first.month) { count += 1 }
  }
}

test "weekdays agree with the calendar's" (day: Day) {
  expect Int(weekday(day)) + 1 == time.Date.from_day_number(day).weekday()
}
