// The part of src/rules/convergence.stet's proof that needs to see inside a timeline.
part of timeline

pub spec fn Timeline.ties(self, x: Setting<T>, y: Setting<T>, day: Day) -> Bool {
  @offers(x, day) and @offers(y, day) and not x.beats(y) and not y.beats(x)
}

// A day's value depends on which settings there are, and not on their order.
pub proof fn agree<T: Copy>(a: Timeline<T>, b: Timeline<T>, day: Day) {
  require identical(a.initial, b.initial)
  require every x: Setting<T> { a.offers(x, day) == b.offers(x, day) }
  require every x: Setting<T>, y: Setting<T> {
    if a.ties(x, y, day) { identical(x, y) }
  }

  claim identical(a.at(day), b.at(day))
  claim identical(a.winner(day), b.winner(day))
}
