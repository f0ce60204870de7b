import ./helpers { jan }

fn pattern_of(line: Str) -> Pattern? {
  var words = Words(line)
  found = words.pattern()
  words.finish()
  found
}

fn minute_of(line: Str) -> Minute? {
  var words = Words(line)
  words.at_time()
}

test "patterns" {
  expect pattern_of("daily  # a comment") == Pattern { repeat: :daily }
  expect pattern_of("weekly mon,thu every 2")
    == Pattern { repeat: :weekly([:mon, :thu]), interval: 2 }
  expect pattern_of("\tmonthly 31") == Pattern { repeat: :monthly(31) }
  expect pattern_of("") is none
  bad = each("weekly", "weekly mon,", "monthly 0", "monthly 32", "daily every 0", "daily mon")
  expect pattern_of(bad) fails Unexpected { .. }
}

test "times are whole minutes" {
  expect minute_of("at 00:00") == 0 and minute_of("at 23:59") == 1439 and minute_of("to") is none
  expect minute_of(each("at", "at 24:00", "at 9:30", "at 09:30:15")) fails Unexpected { .. }
}

test "a date has to exist" {
  var words = Words("2027-01-31 2027-02-29")
  expect words.day() == jan(31)
  expect words.day() fails Unexpected { found: "2027-02-29", .. }
}

test "names" {
  expect as_name("café-2") == "café-2"
  expect as_name(each("", "a/b", "a:", "a\u{1b}")) is none
}
