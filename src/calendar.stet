// All of one device's series, the edits that change them, and what an agenda shows.
import ./endings { End, Ending }
import ./exceptions { Action, Exception, Minute }
import ./history
import ./pattern { Day, Pattern }
import ./series { Carry, Occurrence, Revision, Series, Stranded, Value }
import ./timeline { Setting }
import ./version { Origin }

// Disconnected devices may choose the same name, and then they've made two series.
pub data SeriesId { creator: Text, name: Text }

pub data NewSeries {
  name: Text,
  first_day: Day,
  pattern: Pattern,
  minute: Minute,
  ending: Ending = :endless,
}

pub type Change =
  | create(NewSeries)
  | revise(SeriesId, Revision)
  | end(SeriesId, Ending)
  | occurrence(SeriesId, original: Day, Action)
  | carry(SeriesId, Carry)  // It's one edit, so no device has half of it (rules/carries.stet).

// What devices save and exchange.
pub data Edit { origin: Origin, change: Change }

pub type Calendar {
  pub readonly series: Map<SeriesId, Series> = Map(),
  by_name: Map<Text, List<SeriesId>> = Map(),
}
  // A name leads to just the series that have it.
  claim every name: Text {
    (@by_name.get(name) else []) == @series.keys().filter(id => id.name == name)
  }

pub data Entry { series: SeriesId, occurrence: Occurrence }
pub data StrandedEntry { series: SeriesId, stranded: Stranded }

pub fn Calendar.new() -> Calendar { Calendar {} }

pub fn Calendar.named(self, name: Str) -> [SeriesId] { @by_name.get(name) else [] }

// Call this once for each edit, after all those that its author had seen. Any such order gives the
// same agenda.
pub fn Calendar.apply(edit self, update: Edit) {
  // Series: one comes from the edit that creates it, and no edit removes it or changes how it
  // began.
  claim every id: SeriesId {
    @series.has(id) == ((old @series).has(id) or id == history.series_of(update))
  }

  claim (old @series).has(history.series_of(update)) == (update.change is not :create(_))
  claim if update.change is :create(new) { @began_with(history.series_of(update), new) }
  claim every id: SeriesId, new: NewSeries {
    if (old self).began_with(id, new) { @began_with(id, new) }
  }

  // Patterns and times: a revision applies from its day on, in place of just what its author had
  // seen.
  claim every id: SeriesId, setting: Setting<Value>, day: Day {
    @offers(id, setting, day)
      == (@series.get(id) is some(one)
        and ((history.sets(update, id, one.first_day, setting) and setting.from <= day)
          or ((old self).offers(id, setting, day)
            and not history.overrides(update, id, one.first_day, setting, day))))
  }

  // Endings: one replaces just those that its author had seen, and no other edit alters one.
  claim every id: SeriesId, end: End {
    @has_end(id, end)
      == (history.ends(update, id, end)
        or ((old self).has_end(id, end) and not history.lifts(update, id, end)))
  }

  // Exceptions: an edit adds the one that it makes, and drops those that it undoes.
  claim every id: SeriesId, day: Day, exception: Exception {
    @copies(id, day, exception)
      == (if history.makes(update, id, day, exception) { 1 } else { 0 })
        + if history.undoes(update, id, day, exception) {
          0
        } else {
          (old self).copies(id, day, exception)
        }
  }

  // The rest name harms to a user. They'd catch a mistake that the code shared with the rules
  // above.
  //
  // An exception stays on its date, unless the edit names that very date.
  claim every id: SeriesId, day: Day, exception: Exception {
    if (old self).holds(id, day, exception) != @holds(id, day, exception) {
      (update.change is :occurrence(target, original, _) and target == id and original == day)
        or (update.change is :carry(target, carry)
          and target == id
          and (carry.from == day or carry.to == day))
    }
  }

  // A cancellation takes effect, whatever has been done to the series' time or to the occurrence.
  claim if update.change is :occurrence(id, day, :cancel) and (old self).occurs(id, day) {
    @shows_canceled(id, day)
  }

  // The occurrence stays canceled when the series' time changes.
  claim if update.change is :revise(_, revision) and revision.pattern is none {
    every id: SeriesId, day: Day {
      if (old self).shows_canceled(id, day) { @shows_canceled(id, day) }
    }
  }

  // It stays canceled when it's moved, too.
  claim if update.change is :occurrence(id, day, :move(_)) and (old self).shows_canceled(id, day) {
    @shows_canceled(id, day)
  }

  // A cancellation goes only if its author dismisses it or carries it away, or someone who had it
  // restores that occurrence.
  claim every id: SeriesId, day: Day, exception: Exception {
    if exception.effect is :canceled and (old self).holds(id, day, exception) {
      @is_canceled_by(id, day, exception.id.author) or history.withdraws(update, id, day, exception)
    }
  }

  match update.change {
    :create(new) => {
      id = SeriesId { creator: update.origin.author, name: new.name }
      if @series.has(id) { panic("a device never uses a name twice") }
      var created = Series(new.first_day, new.pattern, new.minute)
      created.end(update.origin, new.ending)
      @series[id] = created
      @by_name.get_or_insert(new.name, []).push(id)
    }
    :revise(id, revision) => @series[id].revise(update.origin, revision)
    :end(id, ending) => @series[id].end(update.origin, ending)
    :occurrence(id, day, action) => @series[id].edit_occurrence(update.origin, day, action)
    :carry(id, carry) => {
      @series[id].carry(update.origin, carry)

      // If it replaced its author's own cancellation, this is the one that they still have.
      prove @holds(id, carry.to, Exception { id: update.origin.id(), effect: carry.effect })
    }
  }
}

pub spec fn Calendar.holds(self, id: SeriesId, day: Day, exception: Exception) -> Bool {
  @series.get(id) is some(one) and one.exceptions_on(day).has(exception)
}

spec fn Calendar.is_canceled_by(self, id: SeriesId, day: Day, author: Text) -> Bool {
  @series.get(id) is some(one) and any exception in one.exceptions_on(day) {
    exception.effect is :canceled and exception.id.author == author
  }
}

// How many times it holds that exception.
pub spec fn Calendar.copies(self, id: SeriesId, day: Day, exception: Exception) -> Int {
  if @series.get(id) is some(one) { one.exceptions_on(day).count_of(exception) } else { 0 }
}

pub spec fn Calendar.began_with(self, id: SeriesId, new: NewSeries) -> Bool {
  @series.get(id) is some(one) and one.began_with(new.first_day, new.pattern, new.minute)
}

pub spec fn Calendar.offers(self, id: SeriesId, setting: Setting<Value>, day: Day) -> Bool {
  @series.get(id) is some(one) and one.offers(setting, day)
}

pub spec fn Calendar.has_end(self, id: SeriesId, end: End) -> Bool {
  @series.get(id) is some(one) and one.ends.has(end)
}

pub spec fn Calendar.occurs(self, id: SeriesId, day: Day) -> Bool {
  @series.get(id) is some(one) and one.occurs(day)
}

pub spec fn Calendar.shows_canceled(self, id: SeriesId, day: Day) -> Bool {
  @series.get(id) is some(one) and one.occurs(day) and one.is_canceled(day)
}

pub spec fn Calendar.falls_in(self, id: SeriesId, original: Day, first: Day, last: Day) -> Bool {
  @series.get(id) is some(one) and one.falls_in(original, first, last)
}

pub spec fn Calendar.strands(self, id: SeriesId, item: Stranded) -> Bool {
  @series.get(id) is some(one)
    and one.exceptions_on(item.original).has(item.exception)
    and one.is_stranding(item)
}

pub spec fn Calendar.shows(self, entry: Entry) -> Bool {
  @series.get(entry.series) is some(one)
    and one.occurrence(entry.occurrence.original) == entry.occurrence
}

// An agenda's order. It's by time, then by series, and then by original date.
pub spec fn Entry.is_before(self, other: Entry) -> Bool {
  (a, b) = (@occurrence, other.occurrence)
  (a.slot.day, a.slot.minute, @series.name, @series.creator, a.original)
    < (b.slot.day, b.slot.minute, other.series.name, other.series.creator, b.original)
}

// The occurrences on the days from `first` to `last`, in order of time.
pub fn Calendar.agenda(self, first: Day, last: Day) -> List<Entry> {
  // Each occurrence in the range is listed exactly once, and is marked if it's canceled.
  claim every id: SeriesId, day: Day {
    result.count(entry => entry.series == id and entry.occurrence.original == day)
      == if @falls_in(id, day, first, last) { 1 } else { 0 }
  }

  claim every entry in result {
    (entry.occurrence.exception?.effect == :canceled)
      == @shows_canceled(entry.series, entry.occurrence.original)
  }

  // None has an original date that's past any of its series' endings.
  claim every entry in result {
    @series.get(entry.series) is some(one)
      and every end in one.ends { not one.is_past(end.ending, entry.occurrence.original) }
  }

  // Each is as its series has it, and no two tie, so the order doesn't depend on that of the edits.
  claim every entry in result { @shows(entry) }
  claim every j in 0..result.size, i in 0..j { result[i].is_before(result[j]) }

  var entries = List<Entry>()
  for key, one in @series {
    invariant every id: SeriesId, day: Day {
      entries.count(entry => entry.series == id and entry.occurrence.original == day)
        == if not _rest.has(id) and @falls_in(id, day, first, last) { 1 } else { 0 }
    }

    invariant every entry in entries {
      (entry.occurrence.exception?.effect == :canceled)
        == @shows_canceled(entry.series, entry.occurrence.original)
    }

    invariant every entry in entries { @shows(entry) }

    entries.append(entries_of(key, one.agenda(first, last)))
  }

  entries.sort_by(entry => {
    shown = entry.occurrence
    (
      shown.slot.day,
      shown.slot.minute,
      entry.series.name[..],
      entry.series.creator[..],
      shown.original,
    )
  })

  entries
}

fn entries_of(series: SeriesId, occurrences: [Occurrence]) -> List<Entry> {
  claim every entry in result { entry.series == series and occurrences.has(entry.occurrence) }
  claim every id: SeriesId, day: Day {
    result.count(entry => entry.series == id and entry.occurrence.original == day)
      == if id == series { occurrences.count(shown => shown.original == day) } else { 0 }
  }

  occurrences.map(occurrence => Entry { series, occurrence })
}

pub spec fn Calendar.stranded_copies(self, entry: StrandedEntry) -> Int {
  item = entry.stranded
  if @series.get(entry.series) is some(one) and one.is_stranding(item) {
    @copies(entry.series, item.original, item.exception)
  } else {
    0
  }
}

// Stranded exceptions go by original date, then by series, and then by the edit that made them.
pub spec fn StrandedEntry.is_before(self, other: StrandedEntry) -> Bool {
  (a, b) = (@stranded.exception.id, other.stranded.exception.id)
  (@stranded.original, @series.name, @series.creator, a.author, a.number)
    < (other.stranded.original, other.series.name, other.series.creator, b.author, b.number)
}

// Every stranded exception, in order of original date. It takes no range, so that none is hidden.
pub fn Calendar.stranded(self) -> List<StrandedEntry> {
  // Each is listed as often as it's held, nothing else is, and they're in order.
  claim every entry: StrandedEntry { result.count_of(entry) == @stranded_copies(entry) }
  claim every j in 0..result.size, i in 0..j { not result[j].is_before(result[i]) }

  var entries = List<StrandedEntry>()
  for key, one in @series {
    invariant every entry: StrandedEntry {
      entries.count_of(entry) == if _rest.has(entry.series) { 0 } else { @stranded_copies(entry) }
    }

    entries.append(stranded_entries_of(key, one.stranded()))
  }

  entries.sort_by(entry => {
    item = entry.stranded
    id = item.exception.id
    (item.original, entry.series.name[..], entry.series.creator[..], id.author[..], id.number)
  })

  entries
}

fn stranded_entries_of(series: SeriesId, items: [Stranded]) -> List<StrandedEntry> {
  claim every entry: StrandedEntry {
    result.count_of(entry)
      == if entry.series == series { items.count_of(entry.stranded) } else { 0 }
  }

  items.map(stranded => StrandedEntry { series, stranded })
}
