// The part of src/convergence.stet's proof that needs to see inside a series.
part of series

pub spec fn Series.began_like(self, other: Series) -> Bool {
  @first_day == other.first_day
    and @rhythms.initial == other.rhythms.initial
    and @minutes.initial == other.minutes.initial
}

// Whether both are on offer for the same timeline, and neither beats the other.
pub spec fn Series.ties(self, x: Setting<Value>, y: Setting<Value>, day: Day) -> Bool {
  @offers(x, day)
    and @offers(y, day)
    and (x.value is :rhythm(_)) == (y.value is :rhythm(_))
    and not x.beats(y)
    and not y.beats(x)
}

// An occurrence depends on which settings and exceptions there are, and not on their order.
pub proof fn look_alike(one: Series, two: Series, day: Day) {
  require one.began_like(two)
  require every x: Setting<Value> { one.offers(x, day) == two.offers(x, day) }
  require every x: Setting<Value>, y: Setting<Value> {
    if one.ties(x, y, day) { identical(x, y) }
  }

  require every x: Exception {
    one.exceptions_on(day).has(x) == two.exceptions_on(day).has(x)
  }

  require every x in one.exceptions_on(day), y in one.exceptions_on(day) {
    if x.id == y.id { x == y }
  }

  claim one.occurs(day) == two.occurs(day)
  claim one.occurrence(day) == two.occurrence(day)

  // Both timelines have the same settings.
  prove every x: Setting<Rhythm> { one.rhythms.offers(x, day) == two.rhythms.offers(x, day) } by {
    prove one.offers(of_rhythm(x), day) == two.offers(of_rhythm(x), day)
  }

  prove every x: Setting<Minute> { one.minutes.offers(x, day) == two.minutes.offers(x, day) } by {
    prove one.offers(of_minute(x), day) == two.offers(of_minute(x), day)
  }

  // No two patterns tie.
  prove every x: Setting<Rhythm>, y: Setting<Rhythm> {
    if one.rhythms.ties(x, y, day) { identical(x, y) }
  } by {
    prove one.ties(of_rhythm(x), of_rhythm(y), day)
  }

  // Nor do two times.
  prove every x: Setting<Minute>, y: Setting<Minute> {
    if one.minutes.ties(x, y, day) { identical(x, y) }
  } by {
    prove one.ties(of_minute(x), of_minute(y), day)
  }

  // So the same pattern, time and exception win.
  timeline.agree(one.rhythms, two.rhythms, day)
  timeline.agree(one.minutes, two.minutes, day)
  prove exceptions.winner(one.exceptions_on(day)) == exceptions.winner(two.exceptions_on(day))
}

spec fn of_rhythm(x: Setting<Rhythm>) -> Setting<Value> {
  Setting { id: x.id, from: x.from, value: Value.rhythm(x.value) }
}

spec fn of_minute(x: Setting<Minute>) -> Setting<Value> {
  Setting { id: x.id, from: x.from, value: Value.minute(x.value) }
}
