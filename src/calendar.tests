import ./helpers { jan, made_by, new_standup, standup }

const lunch = SeriesId { creator: "bob", name: "lunch" }

// Lunch is first by name and by arrival, but it's later in the day.
fn two_series() -> Calendar {
  var calendar = Calendar()
  calendar.create(lunch, 12 * 60)
  calendar.create(standup, 9 * 60)
  calendar
}

fn Calendar.create(edit self, id: SeriesId, minute: Minute) {
  new = NewSeries { ..new_standup, name: id.name, minute }
  @apply(Edit { origin: made_by(id.creator), change: :create(new) })
}

test "an agenda has every series, in order of time" {
  expect two_series().agenda(jan(1), jan(11)).map(entry => entry.series)
    == [standup, lunch, standup, lunch]
}

test "two series with one name stay apart" {
  var calendar = two_series()
  other = SeriesId { creator: "cat", name: "standup" }
  calendar.create(other, 9 * 60)
  calendar.apply(Edit {
    origin: made_by("cat", ["cat"]),
    change: :occurrence(other, jan(4), :cancel),
  })

  expect calendar.named("standup") == [standup, other]
  expect calendar.agenda(jan(4), jan(4)).map(entry => entry.occurrence.exception is not none)
    == [false, true, false]
}

test "stranded exceptions of every series are listed by date" {
  var calendar = two_series()
  monthly = Revision { pattern: Pattern { repeat: :monthly(1) } }
  calendar.apply(Edit { origin: made_by("cat"), change: :occurrence(lunch, jan(18), :cancel) })
  calendar.apply(Edit { origin: made_by("dan"), change: :occurrence(standup, jan(11), :cancel) })
  for id in [lunch, standup] {
    calendar.apply(Edit { origin: made_by(id.creator, [id.creator]), change: :revise(id, monthly) })
  }

  expect calendar.stranded().map(entry => entry.series) == [standup, lunch]
}
