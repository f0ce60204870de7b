// An agenda as text.
import time
import ./calendar { Calendar, SeriesId, StrandedEntry }
import ./exceptions { Slot }
import ./pattern { Day }
import ./series { Occurrence, Stranded }

// A line for each occurrence in the range, and then one for each stranded exception.
pub fn agenda(known: Calendar, first: Day, last: Day) -> List<Text> {
  // Every stranded exception has its line, whatever the range is and whatever is in it.
  claim every entry: StrandedEntry {
    if known.strands(entry.series, entry.stranded) {
      result.has(stranded_line(label_of(known, entry.series), entry.stranded))
    }
  }

  // The occurrences come first, one to a line, and there's nothing else.
  spec scheduled = known.agenda(first, last)
  spec stranded = known.stranded()
  claim result.size == max(scheduled.size, 1) + stranded.size
  claim if scheduled.is_empty() { result[0] == "nothing scheduled" }
  claim every at, entry in scheduled {
    result[at] == occurrence_line(label_of(known, entry.series), entry.occurrence)
  }

  claim every at, entry in stranded {
    result[max(scheduled.size, 1) + at]
      == stranded_line(label_of(known, entry.series), entry.stranded)
  }

  labels = labels_in(known)

  // Each stranded exception is in one of the series, and so has a label.
  prove every entry in stranded { known.stranded_copies(entry) > 0 }
  prove every entry in stranded { labels.get(entry.series) == label_of(known, entry.series) }

  var lines = known.agenda(first, last)
    .map(entry => { occurrence_line(labels[entry.series], entry.occurrence) })

  if lines.is_empty() { lines.push("nothing scheduled") }
  lines + known.stranded().map(entry => stranded_line(labels[entry.series], entry.stranded))
}

// The spec of a series' label: it has the creator just if several series have that name. It looks
// at the series themselves, and not at the index that `indexed_label` uses, so keep the two apart.
spec fn label_of(known: Calendar, id: SeriesId) -> Text {
  is_shared = known.series.keys().count(other => other.name == id.name) > 1
  if is_shared { "{id.creator}/{id.name}" } else { id.name }
}

// What a script on this device would call the series.
fn indexed_label(known: Calendar, id: SeriesId) -> Text {
  claim result == label_of(known, id)

  if known.named(id.name).size > 1 { "{id.creator}/{id.name}" } else { id.name }
}

// Each is worked out once, since a series may have many lines.
fn labels_in(known: Calendar) -> Map<SeriesId, Text> {
  claim every id, _ in known.series { result.get(id) == label_of(known, id) }

  var labels = Map<SeriesId, Text>()
  for id, _ in known.series { labels[id] = indexed_label(known, id) }
  labels
}

fn occurrence_line(label: Str, shown: Occurrence) -> Text {
  // It says when the occurrence takes place, and one with no exception has no mark.
  claim result.starts_with("{slot_text(shown.slot)} {label}")
  claim if shown.exception is none { result.ends_with(label) }
  claim if shown.exception is some(cause) and cause.effect is :canceled {
    result.ends_with(", canceled by {cause.id.author}")
  }

  line = "{slot_text(shown.slot)} {label}"
  exception = shown.exception else return line
  match exception.effect {
    :canceled => "{line}, canceled by {exception.id.author}"
    :moved(_) => "{line}, moved from {day_text(shown.original)} by {exception.id.author}"
  }
}

fn stranded_line(label: Str, item: Stranded) -> Text {
  claim result.starts_with("stranded: {day_text(item.original)} {label}, ")
  claim match item.ended_by {
    none => result.ends_with(" by {item.exception.id.author}")
    some(ender) => result.ends_with(" by {item.exception.id.author} (series ended by {ender})")
  }

  effect = match item.exception.effect {
    :canceled => "canceled"
    :moved(slot) => "moved to {slot_text(slot)}"
  }

  line = "stranded: {day_text(item.original)} {label}, {effect} by {item.exception.id.author}"
  ender = item.ended_by else return line
  "{line} (series ended by {ender})"
}

pub fn day_text(day: Day) -> Text {
  "{pattern.weekday(day).name} {time.Date.from_day_number(day)}"
}

fn slot_text(slot: Slot) -> Text {
  "{day_text(slot.day)} {(slot.minute / 60).zero_pad(2)}:{(slot.minute % 60).zero_pad(2)}"
}
