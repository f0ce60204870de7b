// The part of src/rules/convergence.stet's proof that needs to see inside a series.
part of series

pub spec fn Series.began_like(self, other: Series) -> Bool {
  @first_day == other.first_day
    and @rhythms.initial == other.rhythms.initial
    and @minutes.initial == other.minutes.initial
}

// Whether both are on offer for the same timeline, and neither beats the other.
pub spec fn Series.ties(self, x: Setting<Value>, y: Setting<Value>, day: Day) -> Bool {
  @offers(x, day)
    and @offers(y, day)
    and (x.value is :rhythm(_)) == (y.value is :rhythm(_))
    and not x.beats(y)
    and not y.beats(x)
}

// Whether both have the same settings on that day, and none of them tie.
pub spec fn Series.is_set_like(self, other: Series, day: Day) -> Bool {
  (every x: Setting<Value> { @offers(x, day) == other.offers(x, day) })
    and every x: Setting<Value>, y: Setting<Value> {
      if @ties(x, y, day) { identical(x, y) }
    }
}

// An occurrence depends on which settings, endings and exceptions there are, and not on their
// order.
pub proof fn look_alike(one: Series, two: Series, day: Day) {
  require one.began_like(two)
  require every any_day: Day { one.is_set_like(two, any_day) }
  require every x: End { one.ends.has(x) == two.ends.has(x) }
  require every x: Exception {
    one.exceptions_on(day).has(x) == two.exceptions_on(day).has(x)
  }

  require every x in one.exceptions_on(day), y in one.exceptions_on(day) {
    if x.id == y.id { x == y }
  }

  claim one.occurs(day) == two.occurs(day)
  claim one.ender(day) == two.ender(day)
  claim one.occurrence(day) == two.occurrence(day)

  // A count depends on the patterns of all the days before.
  prove every any_day: Day {
    identical(one.rhythms.winner(any_day), two.rhythms.winner(any_day))
  } by {
    same_winners(one, two, any_day)
  }

  counter.same_count(one.rhythms, two.rhythms, day)
  same_winners(one, two, day)
  prove every ending: Ending { one.is_past(ending, day) == two.is_past(ending, day) }
  prove one.has_date(day) == two.has_date(day)
  prove exceptions.winner(one.exceptions_on(day)) == exceptions.winner(two.exceptions_on(day))
}

proof fn same_winners(one: Series, two: Series, day: Day) {
  require one.began_like(two), one.is_set_like(two, day)
  claim identical(one.rhythms.winner(day), two.rhythms.winner(day))
  claim one.minutes.winner(day) == two.minutes.winner(day)

  // Both timelines have the same settings.
  prove every x: Setting<Rhythm> { one.rhythms.offers(x, day) == two.rhythms.offers(x, day) } by {
    prove one.offers(of_rhythm(x), day) == two.offers(of_rhythm(x), day)
  }

  prove every x: Setting<Minute> { one.minutes.offers(x, day) == two.minutes.offers(x, day) } by {
    prove one.offers(of_minute(x), day) == two.offers(of_minute(x), day)
  }

  // No two patterns tie.
  prove every x: Setting<Rhythm>, y: Setting<Rhythm> {
    if one.rhythms.ties(x, y, day) { identical(x, y) }
  }

  // Nor do two times.
  prove every x: Setting<Minute>, y: Setting<Minute> {
    if one.minutes.ties(x, y, day) { identical(x, y) }
  }

  // So the same pattern and time win.
  timeline.agree(one.rhythms, two.rhythms, day)
  timeline.agree(one.minutes, two.minutes, day)
}

spec fn of_rhythm(x: Setting<Rhythm>) -> Setting<Value> {
  Setting { id: x.id, from: x.from, value: Value.rhythm(x.value) }
}

spec fn of_minute(x: Setting<Minute>) -> Setting<Value> {
  Setting { id: x.id, from: x.from, value: Value.minute(x.value) }
}
