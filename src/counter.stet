// Counts the dates that a series' patterns give, across all its splits, for `after N`.
//
// A pattern can count its own dates. So all that's kept is what to add to that, after each split.
part lemmas/counter

import ./pattern { Day, Rhythm, earliest }
import ./timeline { Timeline }

// What to add to the pattern's own count, from that day until the next mark's.
data Mark { from: Day, offset: Int }

pub type Counter { marks: List<Mark> = [] }
  claim every j in 0..@marks.size, i in 0..j { @marks[i].from < @marks[j].from }

// How many dates the patterns give before that day, one at a time. It's the spec of `count_before`.
pub spec fn slow_count_before(rhythms: Timeline<Rhythm>, day: Int) -> Int {
  decreases day - earliest
  claim 0 <= result <= max(day - earliest, 0)

  if day <= earliest { return 0 }
  slow_count_before(rhythms, day - 1)
    + Int(Day.of(day - 1) is some(eve) and rhythms.winner(eve).includes(eve))
}

// Whether it has the right count for that day.
pub spec fn Counter.is_right(self, rhythms: Timeline<Rhythm>, day: Day) -> Bool {
  rhythm = rhythms.winner(day)
  @marks.last_where(mark => mark.from <= day) is some(mark)
    and mark.offset + rhythm.pattern.slow_count_before(rhythm.start, day)
      == slow_count_before(rhythms, day)
}

pub fn Counter.new(rhythms: Timeline<Rhythm>) -> Counter {
  claim every day: Day { result.is_right(rhythms, day) }

  var counter = Counter {}
  counter.recount(rhythms, earliest)
  counter
}

// The same count without walking through the days, so that any day is quick.
pub fn Counter.count_before(self, rhythms: Timeline<Rhythm>, day: Day) -> Int {
  proved require @is_right(rhythms, day)
  claim result == slow_count_before(rhythms, day)
  claim never panics

  mark = @marks[@marks.partition_point(mark => mark.from <= day) - 1]
  mark.offset + rhythms.at(day).count_before(day)
}

// Call this when the patterns have changed from that day on.
pub fn Counter.recount(edit self, rhythms: Timeline<Rhythm>, from: Day) {
  proved require every earlier: Day { earlier >= from or @is_right(rhythms, earlier) }
  claim every any_day: Day { @is_right(rhythms, any_day) }

  var day = from, dates = 0
  if from > earliest {
    dates = @count_before(rhythms, from - 1) + Int(rhythms.at(from - 1).includes(from - 1))
  }

  @marks.truncate(@marks.partition_point(mark => mark.from < from))
  loop {
    invariant dates == slow_count_before(rhythms, day)
    invariant every mark in @marks { mark.from < day }
    invariant every earlier: Day { earlier >= day or @is_right(rhythms, earlier) }

    stretch = rhythms.stretch_from(day)
    prove every later: Day {
      if day <= later and not (stretch.until is some(until) and until < later) {
        slow_count_before(rhythms, later) - dates
          == stretch.value.pattern.slow_count_before(stretch.value.start, later)
            - stretch.value.pattern.slow_count_before(stretch.value.start, day)
      }
    } by {
      within_stretch(rhythms, stretch.value, day, later)
    }

    offset = dates - stretch.value.count_before(day)
    @marks.push(Mark { from: day, offset })
    day = stretch.until else break
    dates = offset + stretch.value.count_before(day)
  }
}
