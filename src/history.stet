// What edits mean, for claims. Nothing here runs, or calls the code that merges them.
import ./calendar { Calendar, Edit, SeriesId }
import ./endings { End }
import ./exceptions { Exception }
import ./pattern { Day }
import ./series { Value }
import ./timeline { Setting }

// Whether it's the edit that canceled or moved that occurrence in that way.
pub spec fn makes(update: Edit, id: SeriesId, day: Day, exception: Exception) -> Bool {
  series_of(update) == id and exception.id == update.origin.id() and match update.change {
    :occurrence(_, original, action) => original == day and match exception.effect {
      :canceled => action is :cancel
      :moved(slot) => action == :move(slot)
    }
    :carry(_, carry) => carry.to == day and carry.effect == exception.effect
    :create(_) | :revise(_, _) | :end(_, _) => false
  }
}

// Whether the edit does away with that exception.
pub spec fn undoes(update: Edit, id: SeriesId, day: Day, exception: Exception) -> Bool {
  is_own = update.origin.author == exception.id.author
  series_of(update) == id and update.origin.seen.has(exception.id) and match update.change {
    :occurrence(_, original, action) => original == day and match action {
      :cancel | :move(_) => exception.effect is :moved(_)
      :restore => true
      :dismiss => is_own
    }
    :carry(_, carry) => (carry.from == day and is_own)
      or (carry.to == day and exception.effect is :moved(_))
      or (carry.to == day and carry.effect is :canceled and is_own)
    :create(_) | :revise(_, _) | :end(_, _) => false
  }
}

// Whether the edit asks for that exception to go, with nothing in its place.
pub spec fn withdraws(update: Edit, id: SeriesId, day: Day, exception: Exception) -> Bool {
  is_own = update.origin.author == exception.id.author
  series_of(update) == id and match update.change {
    :occurrence(_, original, :restore) => original == day and update.origin.seen.has(exception.id)
    :occurrence(_, original, :dismiss) => original == day and is_own
    :carry(_, carry) => carry.from == day and is_own
    else => false
  }
}

pub spec fn series_of(update: Edit) -> SeriesId {
  match update.change {
    :create(new) => SeriesId { creator: update.origin.author, name: new.name }
    :revise(id, _) | :end(id, _) | :occurrence(id, _, _) | :carry(id, _) => id
  }
}

// Whether it's the edit that made that setting, in a series that starts on `first_day`.
pub spec fn sets(update: Edit, id: SeriesId, first_day: Day, setting: Setting<Value>) -> Bool {
  update.change is :revise(target, revision)
    and target == id
    and setting.id == update.origin.id()
    and setting.from == (revision.from else first_day)
    and match setting.value {
      :rhythm(rhythm) => revision.pattern == rhythm.pattern and rhythm.start == setting.from
      :minute(minute) => revision.minute == minute
    }
}

// Whether the edit replaces that setting on that day.
pub spec fn overrides(
  update: Edit,
  id: SeriesId,
  first_day: Day,
  setting: Setting<Value>,
  day: Day,
) -> Bool {
  update.change is :revise(target, revision)
    and target == id
    and update.origin.seen.has(setting.id)
    and (revision.from else first_day) <= day
    and match setting.value {
      :rhythm(_) => revision.pattern is not none
      :minute(_) => revision.minute is not none
    }
}

// Whether it's the edit that gave the series that ending. `never` doesn't count as one.
pub spec fn ends(update: Edit, id: SeriesId, end: End) -> Bool {
  series_of(update) == id
    and end.id == update.origin.id()
    and end.ending is not :endless
    and match update.change {
      :create(new) => new.ending == end.ending
      :end(_, ending) => ending == end.ending
      :revise(_, _) | :occurrence(_, _, _) | :carry(_, _) => false
    }
}

// Whether the edit replaces that ending.
pub spec fn lifts(update: Edit, id: SeriesId, end: End) -> Bool {
  update.change is :end(target, _) and target == id and update.origin.seen.has(end.id)
}

// An exception stands if some edit made it, and none undid it.
pub spec fn stands(log: [Frozen<Edit>], id: SeriesId, day: Day, exception: Exception) -> Bool {
  (any saved in log { makes(saved, id, day, exception) })
    and every saved in log { not undoes(saved, id, day, exception) }
}

// A setting applies from its day on, wherever no edit overrode it.
pub spec fn applies(
  log: [Frozen<Edit>],
  id: SeriesId,
  first_day: Day,
  setting: Setting<Value>,
  day: Day,
) -> Bool {
  setting.from <= day
    and (any saved in log { sets(saved, id, first_day, setting) })
    and every saved in log { not overrides(saved, id, first_day, setting, day) }
}

// Together, these four say that a calendar is the result of just the edits in a log. The order of
// the log doesn't come into it.
pub spec fn explains_series(log: [Frozen<Edit>], known: Calendar) -> Bool {
  (every saved in log { known.series.has(series_of(saved)) })
    and (every saved in log {
      if saved.change is :create(new) { known.began_with(series_of(saved), new) }
    })
    and every id, _ in known.series {
      any saved in log { saved.change is :create(_) and series_of(saved) == id }
    }
}

pub spec fn explains_settings(log: [Frozen<Edit>], known: Calendar) -> Bool {
  every id: SeriesId, setting: Setting<Value>, day: Day {
    known.offers(id, setting, day)
      == (known.series.get(id) is some(one) and applies(log, id, one.first_day, setting, day))
  }
}

pub spec fn explains_exceptions(log: [Frozen<Edit>], known: Calendar) -> Bool {
  every id: SeriesId, day: Day, exception: Exception {
    known.copies(id, day, exception) == if stands(log, id, day, exception) { 1 } else { 0 }
  }
}

// An ending applies if some edit set it, and none lifted it.
pub spec fn explains_endings(log: [Frozen<Edit>], known: Calendar) -> Bool {
  every id: SeriesId, end: End {
    known.has_end(id, end)
      == ((any saved in log { ends(saved, id, end) })
        and every saved in log { not lifts(saved, id, end) })
  }
}
