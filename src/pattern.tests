import ./helpers { date, jan }
import ./model

fn dates(pattern: Pattern, start: Day, first: Str, last: Str) -> Text {
  var found = List<Text>()
  for day in date(first)..=date(last) {
    if pattern.includes(start, day) { found.push("{time.Date.from_day_number(day)}") }
  }

  found.join(" ")
}

test "a daily pattern counts from its start" {
  pattern = Pattern { repeat: :daily, interval: 3 }
  expect dates(pattern, jan(4), "2027-01-01", "2027-01-12") == "2027-01-04 2027-01-07 2027-01-10"
}

test "a weekly pattern counts weeks from the Monday before its start" {
  pattern = Pattern { repeat: :weekly([:mon, :sun]), interval: 2 }
  expect dates(pattern, jan(6), "2027-01-01", "2027-01-31") == "2027-01-10 2027-01-18 2027-01-24"
}

test "a weekly pattern keeps its rhythm across 1970" {
  pattern = Pattern { repeat: :weekly([:tue]), interval: 2 }
  expect dates(pattern, date("1969-12-15"), "1969-12-01", "1970-01-20")
    == "1969-12-16 1969-12-30 1970-01-13"
}

test "a monthly pattern skips months that are too short" {
  pattern = Pattern { repeat: :monthly(31) }
  expect dates(pattern, jan(1), "2027-01-01", "2027-05-31") == "2027-01-31 2027-03-31 2027-05-31"

  yearly = Pattern { repeat: :monthly(29), interval: 12 }
  expect dates(yearly, date("2027-02-01"), "2027-01-01", "2032-12-31") == "2028-02-29 2032-02-29"
}

test "a monthly pattern keeps counting months after December" {
  pattern = Pattern { repeat: :monthly(15), interval: 5 }
  expect dates(pattern, date("2027-03-01"), "2027-01-01", "2029-06-30")
    == "2027-03-15 2027-08-15 2028-01-15 2028-06-15 2028-11-15 2029-04-15"
}

test "patterns agree with the model for years on end" {
  repeat = each(Repeat.daily, Repeat.weekly([:mon, :sun]), Repeat.monthly(1), Repeat.monthly(30))
  pattern = Pattern { repeat, interval: each(1, 5, 7) }
  start = date(each("1969-11-30", "2027-12-29"))
  for day in start - 7..start + 800 {
    expect pattern.includes(start, day) == model.falls_on(pattern, start, day)
  }
}

test "the longest interval meets once" {
  pattern = Pattern { repeat: :daily, interval: Int.max_value() }
  start = date("0000-01-01")
  expect pattern.includes(start, start) and not pattern.includes(start, date("9999-12-31"))
}

test "weekdays agree with the calendar's" (day: Day) {
  expect Int(weekday(day)) + 1 == time.Date.from_day_number(day).weekday()
}
