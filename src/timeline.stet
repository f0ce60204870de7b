// One property of a series, such as its time, which each split changes from some day onward.
//
// A split doesn't make a second series, as it does in iCalendar, where two devices that split the
// same series end up with two overlapping copies. Here each day has exactly one value.
import ./pattern { Day }
import ./version { EditId, Origin }

// A change that applies from the day `from`, up to but not including `until`.
data Span<T> { id: EditId, from: Day, until: Day?, value: T }

fn Span.ends_by(self, day: Day) -> Bool { @until is some(until) and until <= day }

fn Span.covers(self, day: Day) -> Bool { @from <= day and not @ends_by(day) }

// Spans only overlap if their authors hadn't seen each other's.
pub type Timeline<T> { initial: T, spans: List<Span<T>> = [] }

pub fn Timeline.new<T>(take initial: T) -> Timeline<T> { Timeline { initial } }

// From that day on, this replaces the changes that its author had seen, and no others. Call it
// after the calls for all of those.
pub fn Timeline.change(edit self, origin: Origin, from: Day, take value: T) {
  for edit span in @spans {
    if not span.ends_by(from) and origin.seen.has(span.id) { span.until = from }
  }

  @spans.retain(span => span.covers(span.from))
  @spans.push(Span { id: origin.id(), from, until: none, value })
}

// Where concurrent changes overlap, the one that starts later wins, so that each keeps some days.
// If they start together, the author whose name sorts first wins.
pub fn Timeline.at<T: Copy>(self, day: Day) -> T {
  covering = @spans.filter(span => span.covers(day))
  winner = covering.min_by(span => (-span.from, span.id.author[..])) else return @initial
  winner.value
}
