// Counts the dates that a series' patterns give, across all its splits, for `after N`.
//
// A pattern can count its own dates. So all that's kept is what to add to that, after each split.
import ./pattern { Day }
import ./series { Rhythm }
import ./timeline { Timeline }

const earliest: Day = -719_528  // 0000-01-01

// What to add to the pattern's own count, from that day until the next mark's.
data Mark { from: Day, offset: Int }

pub type Counter { marks: List<Mark> = [] }

pub fn Counter.new(rhythms: Timeline<Rhythm>) -> Counter {
  var counter = Counter {}
  counter.recount(rhythms, earliest)
  counter
}

pub fn Counter.dates_before(self, rhythms: Timeline<Rhythm>, day: Day) -> Int {
  mark = @marks[@marks.partition_point(mark => mark.from <= day) - 1]
  mark.offset + rhythms.at(day).count_before(day)
}

// Call this when the patterns have changed from that day on.
pub fn Counter.recount(edit self, rhythms: Timeline<Rhythm>, from: Day) {
  var day = from, dates = 0
  if from > earliest {
    dates = @dates_before(rhythms, from - 1) + Int(rhythms.at(from - 1).includes(from - 1))
  }

  @marks.truncate(@marks.partition_point(mark => mark.from < from))
  loop {
    stretch = rhythms.stretch_from(day)
    offset = dates - stretch.value.count_before(day)
    @marks.push(Mark { from: day, offset })
    day = stretch.until else break
    dates = offset + stretch.value.count_before(day)
  }
}
