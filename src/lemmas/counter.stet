// Why a count only has to be worked out once for each split.
part of counter

// While one pattern lasts, the series' count grows as that pattern's does.
proof fn within_stretch(rhythms: Timeline<Rhythm>, rhythm: Rhythm, from: Day, to: Day) {
  require from <= to
  require every day: Day {
    if from <= day < to { identical(rhythms.winner(day), rhythm) }
  }

  decreases to - from
  claim slow_count_before(rhythms, to) - slow_count_before(rhythms, from)
    == rhythm.pattern.slow_count_before(rhythm.start, to)
      - rhythm.pattern.slow_count_before(rhythm.start, from)

  if from < to { within_stretch(rhythms, rhythm, from, to - 1) }
}

// A count depends on nothing but the patterns on the days before.
pub proof fn same_count(a: Timeline<Rhythm>, b: Timeline<Rhythm>, day: Day) {
  require every earlier: Day {
    earlier >= day or identical(a.winner(earlier), b.winner(earlier))
  }

  decreases day - earliest
  claim slow_count_before(a, day) == slow_count_before(b, day)

  if earliest < day { same_count(a, b, day - 1) }
}
