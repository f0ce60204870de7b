// A slow, plain account of what a device should show, given the set of edits that it has. It keeps
// no state and ignores the edits' order. It shares the program's types, but none of its logic.
import time
import ./calendar { Change, Entry, NewSeries, SeriesId, StrandedEntry }
import ./endings { Ending }
import ./exceptions { Effect, Exception, Slot }
import ./pattern { Day, Pattern }
import ./request { Request, SeriesName }
import ./series { Carry, Occurrence, Revision, Stranded }
import ./version { EditId }

// An edit, with all those that were on its device when it was made.
pub data Fact { id: EditId, seen: Set<EditId>, change: Change }

data Setting { fact: Fact, from: Day, revision: Revision }

// The revision that decides one property of a series on one day, if any does.
fn decider(
  facts: [Fact],
  id: SeriesId,
  new: NewSeries,
  day: Day,
  sets: fn(Revision) -> Bool,
) -> Setting? {
  var reaching = List<Setting>()
  for fact in facts {
    if fact.change is :revise(target, revision) and target == id and sets(revision) {
      from = revision.from else new.first_day
      if from <= day { reaching.push(Setting { fact, from, revision }) }
    }
  }

  current = reaching.filter(old => not reaching.any(later => later.fact.seen.has(old.fact.id)))
  latest = try current.map(setting => setting.from).max()
  current
    .filter(setting => setting.from == latest)
    .sorted_by(setting => setting.fact.id.author[..])[0]
}

// Walks from the start a day at a time, and counts the days, weeks or months that begin.
pub fn falls_on(pattern: Pattern, start: Day, day: Day) -> Bool {
  var periods = 0
  for passed in start + 1..day + 1 {
    begins_period = match pattern.repeat {
      :daily => true
      :weekly(_) => time.Date.from_day_number(passed).weekday() == 1
      :monthly(_) => time.Date.from_day_number(passed).day == 1
    }

    if begins_period { periods += 1 }
  }

  date = time.Date.from_day_number(day)
  is_chosen = match pattern.repeat {
    :daily => true
    :weekly(weekdays) => weekdays.any(weekday => Int(weekday) + 1 == date.weekday())
    :monthly(day_of_month) => date.day == day_of_month
  }

  day >= start and is_chosen and periods % pattern.interval == 0
}

fn is_given(facts: [Fact], id: SeriesId, new: NewSeries, day: Day) -> Bool {
  setting = decider(facts, id, new, day, revision => revision.pattern is not none)
  falls_on(setting?.revision.pattern else new.pattern, setting?.from else new.first_day, day)
}

// The ending that an edit gives the series, if it gives it one.
fn ending_of(fact: Fact, id: SeriesId) -> Ending? {
  match fact.change {
    :create(new) if new.name == id.name and fact.id.author == id.creator => new.ending
    :end(target, ending) if target == id => ending
    else => none
  }
}

// The first `count` dates that the patterns give, or as many of them as come by `last`.
fn first_dates(facts: [Fact], id: SeriesId, new: NewSeries, count: Int, last: Day) -> List<Day> {
  var dates = List<Day>()
  for day in new.first_day..last + 1 {
    if dates.size < count and is_given(facts, id, new, day) { dates.push(day) }
  }

  dates
}

// The authors of the endings that rule out a day, and that no later ending replaced.
fn enders(facts: [Fact], id: SeriesId, new: NewSeries, day: Day) -> List<Text> {
  var authors = List<Text>()
  for fact in facts {
    ending = ending_of(fact, id) else continue
    if facts.any(later => ending_of(later, id) is not none and later.seen.has(fact.id)) { continue }
    is_past = match ending {
      :on(last) => day > last
      :after(count) => not first_dates(facts, id, new, count, day).has(day)
      :endless => false
      :deleted => true
    }

    if is_past { authors.push(fact.id.author) }
  }

  authors
}

fn occurs(facts: [Fact], id: SeriesId, new: NewSeries, day: Day) -> Bool {
  is_given(facts, id, new, day) and enders(facts, id, new, day).is_empty()
}

// The exception that an edit puts on a day, if it puts one there.
fn effect_of(fact: Fact, id: SeriesId, day: Day) -> Effect? {
  match fact.change {
    :occurrence(target, original, :cancel) if target == id and original == day => :canceled
    :occurrence(target, original, :move(slot)) if target == id and original == day => :moved(slot)
    :carry(target, carry) if target == id and carry.to == day => carry.effect
    else => none
  }
}

// The exceptions on a day that no later edit undid, in order of author.
fn standing(facts: [Fact], id: SeriesId, day: Day) -> List<Exception> {
  var found = List<Exception>()
  for fact in facts {
    effect = effect_of(fact, id, day) else continue
    is_undone = facts.any(later => {
      is_own = later.id.author == fact.id.author
      later.seen.has(fact.id) and match later.change {
        :occurrence(target, original, action) =>
          target == id and original == day and (action is not :dismiss or is_own)
        :carry(target, carry) => target == id
          and ((carry.to == day and effect is :moved(_)) or (carry.from == day and is_own))
        else => false
      }
    })

    if not is_undone { found.push(Exception { id: fact.id, effect }) }
  }

  // An author who has canceled it twice has one cancellation there, the later.
  found.sort_by(exception => (exception.id.author[..], -exception.id.number))
  found.dedup_by(exception => (exception.id.author[..], exception.effect))
  found
}

pub data View { entries: Set<Entry> = Set(), stranded: Set<StrandedEntry> = Set() }

// Everything whose original date is one of `days`.
pub fn view(facts: [Fact], days: [Day]) -> View {
  var shown = View {}
  for fact in facts {
    :create(new) = fact.change else continue
    id = SeriesId { creator: fact.id.author, name: new.name }
    for original in days {
      all = standing(facts, id, original)
      if not occurs(facts, id, new, original) {
        causes = if is_given(facts, id, new, original) {
          enders(facts, id, new, original)
        } else {
          []
        }

        for exception in all {
          shown.stranded.add(StrandedEntry {
            series: id,
            stranded: Stranded { original, exception, ended_by: causes.sorted().first() },
          })
        }

        continue
      }

      exception = (all.filter(one => one.effect is :canceled) + all).first()
      setting = decider(facts, id, new, original, revision => revision.minute is not none)
      usual = Slot { day: original, minute: setting?.revision.minute else new.minute }
      slot = if exception?.effect is some(:moved(target)) { target } else { usual }
      shown.entries.add(Entry { series: id, occurrence: Occurrence { original, slot, exception } })
    }
  }

  shown
}

fn date_text(day: Day) -> Text {
  date = time.Date.from_day_number(day)
  names = ["mon", "tue", "wed", "thu", "fri", "sat", "sun"]
  "{names[date.weekday() - 1]} {date}"
}

fn slot_text(slot: Slot) -> Text {
  "{date_text(slot.day)} {(slot.minute / 60).zero_pad(2)}:{(slot.minute % 60).zero_pad(2)}"
}

fn label(facts: [Fact], id: SeriesId) -> Text {
  creations = facts.count(fact => fact.change is :create(new) and new.name == id.name)
  if creations == 1 { id.name } else { "{id.creator}/{id.name}" }
}

// The lines that a device prints for the range, where `days` has every original date that matters.
pub fn lines(facts: [Fact], days: [Day], first: Day, last: Day) -> List<Text> {
  shown = view(facts, days)
  var scheduled = List<((Day, Int, Text, Text, Day), Text)>()
  for Entry { series, occurrence } in shown.entries {
    Occurrence { original, slot, exception } = occurrence
    if slot.day < first or slot.day > last { continue }
    note = match exception {
      none => ""
      some(Exception { id, effect: :canceled }) => ", canceled by {id.author}"
      some(Exception { id, .. }) => ", moved from {date_text(original)} by {id.author}"
    }

    rank = (slot.day, slot.minute, series.name, series.creator, original)
    scheduled.push((rank, "{slot_text(slot)} {label(facts, series)}{note}"))
  }

  var left = List<((Day, Text, Text, Text), Text)>()
  for StrandedEntry { series, stranded } in shown.stranded {
    Stranded { original, exception, ended_by } = stranded
    what = if exception.effect is :moved(slot) { "moved to {slot_text(slot)}" } else { "canceled" }
    author = exception.id.author
    why = if ended_by is some(ender) { " (series ended by {ender})" } else { "" }
    line = "stranded: {date_text(original)} {label(facts, series)}, {what} by {author}{why}"
    left.push(((original, series.name, series.creator, author), line))
  }

  top = if scheduled.is_empty() { ["nothing scheduled"] } else { scheduled.sorted().map(x => x.1) }
  top + left.sorted().map(ranked => ranked.1)
}

// The change that a device with these edits makes for its user, unless it refuses.
pub fn change_for(facts: [Fact], author: Str, request: Request) -> Change? {
  change: Change = match request {
    :create(new) => :create(new)
    :revise(name, revision) => :revise(try meant_by(facts, name), revision)
    :end(name, ending) => :end(try meant_by(facts, name), ending)
    :occurrence(name, day, action) => :occurrence(try meant_by(facts, name), day, action)
    :carry(name, from, to) => {
      id = try meant_by(facts, name)
      [own] = standing(facts, id, from).filter(one => one.id.author == author) else return none
      :carry(id, Carry { from, to, effect: own.effect })
    }
  }

  if is_allowed(facts, author, change) { change } else { none }
}

// The series that goes by that name, if there's just one.
fn meant_by(facts: [Fact], series: SeriesName) -> SeriesId? {
  creators = facts
    .filter(fact => fact.change is :create(new) and new.name == series.name)
    .map(fact => fact.id.author)
    .filter(creator => series.creator is none or series.creator == creator)
  [creator] = creators else return none
  SeriesId { creator, name: series.name }
}

fn is_allowed(facts: [Fact], author: Str, change: Change) -> Bool {
  match change {
    :create(new) => not facts.any(fact => fact.change is :create(had) and had.name == new.name)
      and not ends_too_soon(new, new.ending)
    :end(id, ending) => creation(facts, id) is some(new) and not ends_too_soon(new, ending)
    :revise(id, revision) =>
      creation(facts, id) is some(new) and (revision.from else new.first_day) >= new.first_day
    :occurrence(id, day, action) => {
      new = creation(facts, id) else return false
      (meets, all) = (occurs(facts, id, new, day), standing(facts, id, day))
      match action {
        :cancel | :move(_) => meets and all.all(one => one.effect is :moved(_))
        :restore => meets and not all.is_empty()
        :dismiss => not meets and all.any(one => one.id.author == author)
      }
    }
    :carry(id, carry) => {
      new = creation(facts, id) else return false
      not occurs(facts, id, new, carry.from)
        and occurs(facts, id, new, carry.to)
        and (carry.effect is :canceled
          or standing(facts, id, carry.to).all(one => one.effect is :moved(_)))
    }
  }
}

fn ends_too_soon(new: NewSeries, ending: Ending) -> Bool {
  ending is :on(last) and last < new.first_day
}

fn creation(facts: [Fact], id: SeriesId) -> NewSeries? {
  for fact in facts {
    if fact.change is :create(new) and new.name == id.name and fact.id.author == id.creator {
      return new
    }
  }

  none
}
