// One property of a series, such as its time, which each split changes from some day onward.
//
// A split doesn't make a second series, as it does in iCalendar, where two devices that split the
// same series end up with two overlapping copies. Here each day has exactly one value.
part lemmas/timeline

import ./pattern { Day }
import ./version { EditId, Origin }

// A change that applies from the day `from`, up to but not including `until`.
data Span<T> { id: EditId, from: Day, until: Day?, value: T }

fn Span.ends_by(self, day: Day) -> Bool { @until is some(until) and until <= day }

fn Span.covers(self, day: Day) -> Bool { @from <= day and not @ends_by(day) }

// Where concurrent changes overlap, the one that starts later wins, so that each keeps some days.
// If they start together, the author whose name sorts first wins.
fn Span.beats(self, other: Span<T>) -> Bool {
  @from > other.from or (@from == other.from and @id.author < other.id.author)
}

// Spans only overlap if their authors hadn't seen each other's. Each comes after those that it
// beats.
pub type Timeline<T> { pub readonly initial: T, spans: List<Span<T>> = [] }
  claim every j in 0..@spans.size, i in 0..j { not @spans[i].beats(@spans[j]) }

// What one edit set, and from when. It's how claims speak of a span.
pub data Setting<T> { id: EditId, from: Day, value: T }

spec fn Span.setting(self) -> Setting<T> { Setting { id: @id, from: @from, value: @value } }

// Whether that setting has begun by that day, and hasn't been replaced.
pub spec fn Timeline.offers(self, setting: Setting<T>, day: Day) -> Bool {
  any span in @spans { identical(span.setting(), setting) and span.covers(day) }
}

pub spec fn Setting.beats(self, other: Setting<T>) -> Bool {
  @from > other.from or (@from == other.from and @id.author < other.id.author)
}

// Whether that's the value of a setting that no other beats on that day, or the initial value if
// there's no setting.
pub spec fn Timeline.is_unbeaten(self, value: T, day: Day) -> Bool {
  if every setting: Setting<T> { not @offers(setting, day) } { return identical(value, @initial) }
  any best: Setting<T> {
    @offers(best, day)
      and identical(value, best.value)
      and every other: Setting<T> { not (@offers(other, day) and other.beats(best)) }
  }
}

// The last span that covers the day.
pub spec fn Timeline.winner(self, day: Day) -> T {
  @spans.last_where(span => span.covers(day))?.value else @initial
}

pub fn Timeline.new<T>(take initial: T) -> Timeline<T> {
  claim identical(result.initial, initial)
  claim every setting: Setting<T>, day: Day { not result.offers(setting, day) }

  Timeline { initial }
}

// From that day on, this replaces the changes that its author had seen, and no others. Call it
// after the calls for all of those.
pub fn Timeline.change(edit self, origin: Origin, from: Day, take value: T) {
  claim identical(@initial, old @initial)
  claim every setting: Setting<T>, day: Day {
    @offers(setting, day)
      == ((from <= day and identical(setting, Setting { id: origin.id(), from, value }))
        or ((old self).offers(setting, day) and not (from <= day and origin.seen.has(setting.id))))
  }

  claim every day: Day {
    day >= from or identical(@winner(day), (old self).winner(day))
  }

  for edit span in @spans {
    if not span.ends_by(from) and origin.seen.has(span.id) { span.until = from }
  }

  @spans.retain(span => span.covers(span.from))
  new = Span { id: origin.id(), from, until: none, value }
  @spans.insert(@spans.partition_point(span => not span.beats(new)), new)
}

pub fn Timeline.at<T: Copy>(self, day: Day) -> T {
  claim @is_unbeaten(result, day)
  claim identical(result, @winner(day))

  @stretch_from(day).value
}

// A day's value, and the first day after it that may have another.
pub data Stretch<T> { value: T, until: Day? }

pub fn Timeline.stretch_from<T: Copy>(self, day: Day) -> Stretch<T> {
  claim @is_unbeaten(result.value, day)
  claim if result.until is some(until) { day < until }
  claim every later: Day {
    if day <= later and not (result.until is some(until) and until <= later) {
      identical(@winner(later), result.value)
    }
  }

  begun = @spans.partition_point(span => span.from <= day)
  next = @spans.get(begun)?.from
  winner = @spans[..begun].last_where(span => span.covers(day))
    else return Stretch { value: @initial, until: next }

  prove @offers(winner.setting(), day)

  until = if next is some(from) and not winner.ends_by(from) { next } else { winner.until }
  Stretch { value: winner.value, until }
}
