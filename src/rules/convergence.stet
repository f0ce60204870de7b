// The proofs that devices with the same edits show the same agenda, and that one exchange brings a
// device up to date. Nothing here runs.
//
// Node's claims give a calendar's contents in terms of its log, with no mention of order. What's
// left to show is that no choice among those contents ends in a tie.
import ../calendar { Entry, SeriesId, StrandedEntry }
import ../endings { End }
import ../exceptions { Exception }
import ../history
import ../node { Node }
import ../pattern { Day }
import ../series { Value }
import ../timeline { Setting }
import ../version { Version }

pub spec fn has_edits_of(a: Node, b: Node) -> Bool {
  every theirs in b.log {
    any ours in a.log { identical(ours, theirs) }
  }
}

// Devices that have the same edits list the same occurrences, in whatever order the edits came.
pub proof fn same_agenda(a: Node, b: Node, first: Day, last: Day) {
  require has_edits_of(a, b), has_edits_of(b, a)
  claim a.calendar.agenda(first, last) == b.calendar.agenda(first, last)

  ours = a.calendar.agenda(first, last)
  theirs = b.calendar.agenda(first, last)
  prove every entry in ours { theirs.has(entry) } by { is_in_both(a, b, first, last, entry) }
  prove every entry in theirs { ours.has(entry) } by { is_in_both(b, a, first, last, entry) }
  same_members_sorted(ours, theirs, (x, y) => x.is_before(y))
}

proof fn is_in_both(a: Node, b: Node, first: Day, last: Day, entry: Entry) {
  require has_edits_of(a, b), has_edits_of(b, a), a.calendar.agenda(first, last).has(entry)
  claim b.calendar.agenda(first, last).has(entry)

  (id, day) = (entry.series, entry.occurrence.original)
  same_occurrence(a, b, id, day)
  prove a.calendar.falls_in(id, day, first, last)
  prove b.calendar.falls_in(id, day, first, last)
  prove any other in b.calendar.agenda(first, last) {
    other.series == id and other.occurrence.original == day
  }
}

// They list the same stranded exceptions too.
pub proof fn same_stranded(a: Node, b: Node) {
  require has_edits_of(a, b), has_edits_of(b, a)
  claim a.calendar.stranded() == b.calendar.stranded()

  ours = a.calendar.stranded()
  theirs = b.calendar.stranded()
  prove every entry: StrandedEntry {
    a.calendar.stranded_copies(entry) == b.calendar.stranded_copies(entry)
  } by {
    same_occurrence(a, b, entry.series, entry.stranded.original)
    same_exceptions(a, b, entry.series, entry.stranded.original)
  }

  prove every i in 1..theirs.size {
    theirs[i - 1].is_before(theirs[i]) or identical(theirs[i - 1], theirs[i])
  } by {
    (x, y) = (theirs[i - 1], theirs[i])
    exceptions_never_tie(
      b, x.series, x.stranded.original, x.stranded.exception, y.stranded.exception,
    )
  }

  permutation_sorted(ours, theirs, (x, y) => x.is_before(y))
}

proof fn same_occurrence(a: Node, b: Node, id: SeriesId, day: Day) {
  require has_edits_of(a, b), has_edits_of(b, a)
  claim a.calendar.series.has(id) == b.calendar.series.has(id)
  claim a.calendar.occurs(id, day) == b.calendar.occurs(id, day)
  claim if a.calendar.series.get(id) is some(one) and b.calendar.series.get(id) is some(two) {
    one.occurrence(day) == two.occurrence(day) and one.ender(day) == two.ender(day)
  }

  same_beginning(a, b, id)
  if a.calendar.series.get(id) is some(one) and b.calendar.series.get(id) is some(two) {
    prove every any_day: Day { one.is_set_like(two, any_day) } by { set_alike(a, b, id, any_day) }
    prove every end: End { one.ends.has(end) == two.ends.has(end) } by { same_end(a, b, id, end) }
    same_exceptions(a, b, id, day)

    prove every x in one.exceptions_on(day), y in one.exceptions_on(day) {
      if x.id == y.id { x == y }
    } by {
      exceptions_never_tie(a, id, day, x, y)
    }

    series.look_alike(one, two, day)
  }
}

proof fn set_alike(a: Node, b: Node, id: SeriesId, day: Day) {
  require has_edits_of(a, b), has_edits_of(b, a)
  claim if a.calendar.series.get(id) is some(one) and b.calendar.series.get(id) is some(two) {
    one.is_set_like(two, day)
  }

  if a.calendar.series.get(id) is some(one) and b.calendar.series.get(id) is some(two) {
    prove every setting: Setting<Value> {
      one.offers(setting, day) == two.offers(setting, day)
    } by {
      same_setting(a, b, id, setting, day)
    }

    prove every x: Setting<Value>, y: Setting<Value> {
      if one.ties(x, y, day) { identical(x, y) }
    } by {
      settings_never_tie(a, id, day, x, y)
    }
  }
}

proof fn same_end(a: Node, b: Node, id: SeriesId, end: End) {
  require has_edits_of(a, b), has_edits_of(b, a)
  claim a.calendar.has_end(id, end) == b.calendar.has_end(id, end)
}

proof fn same_beginning(a: Node, b: Node, id: SeriesId) {
  require has_edits_of(b, a)
  claim if a.calendar.series.get(id) is some(one) {
    b.calendar.series.get(id) is some(two) and one.began_like(two)
  }
}

proof fn same_setting(a: Node, b: Node, id: SeriesId, setting: Setting<Value>, day: Day) {
  require has_edits_of(a, b), has_edits_of(b, a)
  claim a.calendar.offers(id, setting, day) == b.calendar.offers(id, setting, day)

  same_beginning(a, b, id)
  same_beginning(b, a, id)
}

proof fn same_exceptions(a: Node, b: Node, id: SeriesId, day: Day) {
  require has_edits_of(a, b), has_edits_of(b, a)
  claim every x: Exception {
    a.calendar.copies(id, day, x) == b.calendar.copies(id, day, x)
  }
}

// Of one author's two settings from the same day, the later had seen the earlier, and replaced it.
proof fn settings_never_tie(a: Node, id: SeriesId, day: Day, x: Setting<Value>, y: Setting<Value>) {
  claim if a.calendar.series.get(id) is some(one) and one.ties(x, y, day) { identical(x, y) }

  if a.calendar.series.get(id) is some(one) and one.ties(x, y, day) {
    prove history.applies(a.log, id, one.first_day, x, day)
      and history.applies(a.log, id, one.first_day, y, day)
  }
}

// An id names one edit, and that makes one exception.
proof fn exceptions_never_tie(a: Node, id: SeriesId, day: Day, x: Exception, y: Exception) {
  claim if a.calendar.holds(id, day, x) and a.calendar.holds(id, day, y) and x.id == y.id { x == y }

  if a.calendar.holds(id, day, x) and a.calendar.holds(id, day, y) {
    prove a.calendar.copies(id, day, x) > 0 and a.calendar.copies(id, day, y) > 0
    prove history.stands(a.log, id, day, x) and history.stands(a.log, id, day, y)
  }
}

// One answer that gets through brings a device all that the other had, however late it is. `asked`
// is the version that the device had when it asked.
pub fn catch_up(edit asker: Node, edit other: Node, asked: Version) {
  proved require asker.version.has_all(asked)
  claim every theirs in old other.log {
    any ours in asker.log { ours.origin.id() == theirs.origin.id() }
  }

  if other.receive(:ask(asked)) is some(answer) { _ = asker.receive(answer) }
}
