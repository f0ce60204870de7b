// Reads the words of one line of a script, as names, numbers, dates, times and patterns.
import time
import ./exceptions { Minute }
import ./pattern { Day, Interval, Pattern, Repeat, Weekday }

pub data Unexpected { wanted: Text, found: Text? }

pub fn Unexpected.message(self) -> Text {
  found = @found else return "expected {@wanted} at the end of the line"
  "expected {@wanted}, but found \"{found}\""
}

pub type Words { words: List<Text>, at: Size = 0 }

// A # at the start of a word begins a comment. One inside a word is a mistake.
pub fn Words.new(line: Str) -> Words {
  var words = List<Text>()
  for word in line.words() {
    if word.starts_with("#") { break }
    if word.has('#') {
      fail Unexpected { wanted: "a word with no # in it", found: word }
    }

    words.push(word)
  }

  Words { words }
}

pub fn Words.is_done(self) -> Bool { @at >= @words.size }

// The failure to use when the next word isn't what's wanted.
pub fn Words.unexpected(self, wanted: Str) -> Unexpected {
  Unexpected { wanted, found: @words.get(@at) }
}

// Takes the next word if `parse` accepts it.
pub fn Words.optional<T: Owned>(edit self, parse: fn(Str) -> T?) -> T? {
  value = try parse(try @words.get(@at))
  @at += 1
  value
}

pub fn Words.next<T: Owned>(edit self, wanted: Str, parse: fn(Str) -> T?) -> T {
  @optional(parse) else fail @unexpected(wanted)
}

// Takes the next word if it's this one.
pub fn Words.accept(edit self, keyword: Str) -> Bool {
  if @words.get(@at) != keyword { return false }
  @at += 1
  true
}

pub fn Words.keyword(edit self, keyword: Str) {
  if not @accept(keyword) { fail @unexpected("\"{keyword}\"") }
}

pub fn Words.finish(self) {
  if not @is_done() { fail @unexpected("nothing more") }
}

// A colon ends a device's name in a script, and a slash comes between a creator and a series.
pub fn as_name(word: Str) -> Text? {
  if word.is_empty() { return none }
  for char in word.chars {
    if char is ':' | '/' or char.is_unsafe_to_print() { return none }
  }

  word
}

pub fn Words.day(edit self) -> Day {
  @next("a date such as 2027-01-31", word => time.Date.parse(word)?.day_number())
}

// Reads "at HH:MM", if that's next.
pub fn Words.at_time(edit self) -> Minute? {
  if not @accept("at") { return none }
  clock = @next("a time such as 09:30", word => {
    if word.size == "HH:MM".size { time.TimeOfDay.parse(word) } else { none }
  })

  clock.hour * 60 + clock.minute
}

// Reads a pattern such as "weekly mon,thu every 2", if one is next.
pub fn Words.pattern(edit self) -> Pattern? {
  repeat: Repeat = if @accept("daily") {
    :daily
  } else if @accept("weekly") {
    :weekly(@next("weekdays such as mon,thu", as_weekdays))
  } else if @accept("monthly") {
    :monthly(@next("a day of the month from 1 to 31", word => time.Day.of(try word.to_int())))
  } else {
    return none
  }

  if not @accept("every") { return Pattern { repeat } }
  Pattern { repeat, interval: @next("a number from 1 up", word => Interval.of(try word.to_int())) }
}

fn as_weekdays(word: Str) -> List<Weekday>? {
  var weekdays = List<Weekday>()
  for name in word.split(',') { weekdays.push_unique(try Weekday.from_name(name)) }
  weekdays
}
