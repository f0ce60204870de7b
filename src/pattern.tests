import ./helpers { date, jan }

fn dates(pattern: Pattern, first: Str, last: Str) -> Text {
  var found = List<Text>()
  for day in date(first)..=date(last) {
    if pattern.includes(day) { found.push("{time.Date.from_day_number(day)}") }
  }

  found.join(" ")
}

test "a daily pattern counts from its start" {
  pattern = Pattern { start: jan(4), repeat: :daily, interval: 3 }
  expect dates(pattern, "2027-01-01", "2027-01-12") == "2027-01-04 2027-01-07 2027-01-10"
}

test "a weekly pattern counts weeks from the Monday before its start" {
  pattern = Pattern { start: jan(6), repeat: :weekly([:mon, :sun]), interval: 2 }
  expect dates(pattern, "2027-01-01", "2027-01-31") == "2027-01-10 2027-01-18 2027-01-24"
}

test "a weekly pattern keeps its rhythm across 1970" {
  pattern = Pattern { start: date("1969-12-15"), repeat: :weekly([:tue]), interval: 2 }
  expect dates(pattern, "1969-12-01", "1970-01-20") == "1969-12-16 1969-12-30 1970-01-13"
}

test "a monthly pattern skips months that are too short" {
  pattern = Pattern { start: jan(1), repeat: :monthly(31) }
  expect dates(pattern, "2027-01-01", "2027-05-31") == "2027-01-31 2027-03-31 2027-05-31"

  yearly = Pattern { start: date("2027-02-01"), repeat: :monthly(29), interval: 12 }
  expect dates(yearly, "2027-01-01", "2032-12-31") == "2028-02-29 2032-02-29"
}

test "the longest interval meets once" {
  pattern = Pattern { start: date("0000-01-01"), repeat: :daily, interval: Int.max_value() }
  expect pattern.includes(date("0000-01-01")) and not pattern.includes(date("9999-12-31"))
}

test "weekdays agree with the calendar's" (day: Day) {
  expect Int(weekday(day)) + 1 == time.Date.from_day_number(day).weekday()
}
