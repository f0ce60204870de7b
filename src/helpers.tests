// Short ways for tests to write dates, edits and agendas.
import time
import ./calendar { Calendar, Change, Edit, NewSeries, SeriesId }
import ./pattern { Day, Pattern }
import ./request { SeriesName }
import ./version { Origin, Version }

pub fn date(text: Str) -> Day {
  (time.Date.parse(text) else panic("not a date")).day_number()
}

// A day in January 2027, whose Mondays are the 4th, 11th, 18th and 25th.
pub fn jan(day_of_month: Int) -> Day { date("2027-01-01") + day_of_month - 1 }

// The origin of an edit whose author had seen one edit for each name in `seen`.
pub fn made_by(author: Str, seen: [Str] = []) -> Origin {
  var version = Version()
  for name in seen { version.advance(name) }
  Origin { author, seen: version }
}

pub const daily = Pattern { repeat: :daily }
pub const mondays = Pattern { repeat: :weekly([:mon]) }
pub const tuesdays = Pattern { repeat: :weekly([:tue]) }

// The series that most tests edit. Ann made it, and it meets on Mondays at 09:00 from January 4.
pub const standup = SeriesId { creator: "ann", name: "standup" }

pub const standup_name = SeriesName { name: standup.name }

pub const new_standup = NewSeries {
  name: standup.name,
  first_day: jan(4),
  pattern: mondays,
  minute: 9 * 60,
}

// A calendar with those series, each on the standup's schedule, after one author's changes.
pub fn calendar_with(ids: [SeriesId], author: Str, changes: [Change]) -> Calendar {
  var known = Calendar(), made = List<Str>()
  for id in ids {
    new = NewSeries { ..new_standup, name: id.name }
    known.apply(Edit { origin: made_by(id.creator, made), change: :create(new) })
    made.push(id.creator)
  }

  for change in changes {
    known.apply(Edit { origin: made_by(author, made), change })
    made.push(author)
  }

  known
}

// What's printed when the devices all show the same. `agendas` has each heading, and then just one
// device's lines, indented by two spaces.
pub fn on_each(devices: [Str], agendas: Str) -> Text {
  var printed = ""
  for agenda in agendas.split_text("agenda from ") {
    if agenda.is_empty() { continue }
    lines = agenda.lines()
    section = lines[1..].map(line => "  {line}\n").join("")
    printed.add("agenda from {lines[0]}\n")
    for device in devices { printed.add("  {device}\n{section}") }
  }

  printed
}
