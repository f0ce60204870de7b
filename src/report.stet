// An agenda as text.
import time
import ./calendar { Calendar, SeriesId }
import ./exceptions { Slot }
import ./pattern { Day }
import ./series { Occurrence, Stranded }

// A line for each occurrence in the range, and then one for each stranded exception.
pub fn agenda(known: Calendar, first: Day, last: Day) -> List<Text> {
  labels = labels_in(known)
  var lines = known.agenda(first, last)
    .map(entry => { occurrence_line(labels[entry.series], entry.occurrence) })

  if lines.is_empty() { lines.push("nothing scheduled") }
  lines + known.stranded().map(entry => stranded_line(labels[entry.series], entry.stranded))
}

// What a script on this device would call each series.
fn labels_in(known: Calendar) -> Map<SeriesId, Text> {
  var uses = Map<Text, Int>()
  for id, _ in known.series { uses.increment(id.name) }
  Map.of(known.series.keys(), id => {
    (id, if uses[id.name] > 1 { "{id.creator}/{id.name}" } else { id.name })
  })
}

fn occurrence_line(label: Str, shown: Occurrence) -> Text {
  line = "{slot_text(shown.slot)} {label}"
  exception = shown.exception else return line
  match exception.effect {
    :canceled => "{line}, canceled by {exception.id.author}"
    :moved(_) => "{line}, moved from {day_text(shown.original)} by {exception.id.author}"
  }
}

fn stranded_line(label: Str, item: Stranded) -> Text {
  effect = match item.exception.effect {
    :canceled => "canceled"
    :moved(slot) => "moved to {slot_text(slot)}"
  }

  "stranded: {day_text(item.original)} {label}, {effect} by {item.exception.id.author}"
}

pub fn day_text(day: Day) -> Text {
  "{pattern.weekday(day).name} {time.Date.from_day_number(day)}"
}

fn slot_text(slot: Slot) -> Text {
  "{day_text(slot.day)} {(slot.minute / 60).zero_pad(2)}:{(slot.minute % 60).zero_pad(2)}"
}
