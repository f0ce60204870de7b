// One repeating event: its schedule, and its exceptions, each kept under its original date.
part lemmas/series

import ./counter { Counter }
import ./endings { End, Ending }
import ./exceptions { Action, Effect, Exception, Minute, Slot }
import ./pattern { Day, Pattern, Rhythm }
import ./timeline { Setting, Timeline }
import ./version { Origin }

// What's on either of a series' timelines, so that one claim can cover both.
pub type Value = rhythm(Rhythm) | minute(Minute)

pub type Series {
  pub readonly first_day: Day,
  rhythms: Timeline<Rhythm>,
  minutes: Timeline<Minute>,
  standing: Map<Day, List<Exception>> = Map(),
  pub readonly ends: List<End> = [],
  // It's made for the first `after`, so that no other series pays for it.
  counter: Counter? = none,
}
  // No pattern gives a date before the first day.
  claim every day: Day { day >= @first_day or not @rhythms.winner(day).includes(day) }

  // The counter is there when it's needed, and is never stale.
  claim every end in @ends { end.ending is not :after(_) or @counter is not none }
  claim if @counter is some(kept) {
    every day: Day { kept.is_right(@rhythms, day) }
  }

// Changes the pattern, the time or both. With a `from`, it's a split, and without one it's a change
// to the whole series.
pub data Revision { from: Day? = none, pattern: Pattern? = none, minute: Minute? = none }

// Takes its author's exception from one original date to another. It says what that exception was,
// since a device that receives it may have dropped the exception already.
pub data Carry { from: Day, to: Day, effect: Effect }

// An occurrence as an agenda shows it, with the exception that takes effect, if it has any.
pub data Occurrence { original: Day, slot: Slot, exception: Exception? }

// An exception whose original date no longer has an occurrence.
// `ended_by` is none unless only an ending rules the date out.
pub data Stranded { original: Day, exception: Exception, ended_by: Text? = none }

pub spec fn Series.began_with(self, first_day: Day, pattern: Pattern, minute: Minute) -> Bool {
  @first_day == first_day
    and @rhythms.initial == Rhythm { pattern, start: first_day }
    and @minutes.initial == minute
}

pub spec fn Series.offers(self, setting: Setting<Value>, day: Day) -> Bool {
  match setting.value {
    :rhythm(value) => @rhythms.offers(Setting { id: setting.id, from: setting.from, value }, day)
    :minute(value) => @minutes.offers(Setting { id: setting.id, from: setting.from, value }, day)
  }
}

// How many dates its patterns give before that day, whatever the endings are.
pub spec fn Series.slow_count_before(self, day: Int) -> Int {
  counter.slow_count_before(@rhythms, day)
}

// Whether that date is past that ending.
pub spec fn Series.is_past(self, ending: Ending, day: Day) -> Bool {
  match ending {
    :on(last) => day > last
    :after(count) => @slow_count_before(day) >= count
    :endless => false
    :deleted => true
  }
}

// Whether the patterns give that date, and every ending allows it.
pub spec fn Series.has_date(self, day: Day) -> Bool {
  @rhythms.winner(day).includes(day) and every end in @ends { not @is_past(end.ending, day) }
}

// The first name among the authors of the endings that rule out a date which the patterns give.
pub spec fn Series.ender(self, day: Day) -> Text? {
  claim (result is not none) == (@rhythms.winner(day).includes(day) and not @has_date(day))
  claim if result is some(name) {
    (any end in @ends { end.id.author == name and @is_past(end.ending, day) })
      and every end in @ends { name <= end.id.author or not @is_past(end.ending, day) }
  }

  if not @rhythms.winner(day).includes(day) { return none }
  @ends.filter(end => @is_past(end.ending, day)).map(end => end.id.author).min()
}

pub fn Series.new(first_day: Day, pattern: Pattern, minute: Minute) -> Series {
  claim result.began_with(first_day, pattern, minute)
  claim every setting: Setting<Value>, day: Day { not result.offers(setting, day) }
  claim every day: Day { result.exceptions_on(day).is_empty() }
  claim result.ends.is_empty()

  Series {
    first_day,
    rhythms: Timeline.new(Rhythm { pattern, start: first_day }),
    minutes: Timeline.new(minute),
  }
}

// Whether the series has an occurrence with this original date, even a canceled or a moved one.
pub fn Series.occurs(self, day: Day) -> Bool {
  claim result == @has_date(day)
  claim never panics

  @gives(day) and @ends.all(end => @ending_allows(end.ending, day))
}

// Whether the patterns give this date, whatever the endings are.
pub fn Series.gives(self, day: Day) -> Bool {
  claim result == @rhythms.at(day).pattern.includes(@rhythms.at(day).start, day)

  @rhythms.at(day).includes(day)
}

// Who ended the series before this date, if the patterns give it. Of several, it's the first by
// name.
pub fn Series.ended_by(self, day: Day) -> Text? {
  claim result == @ender(day)

  if not @gives(day) { return none }
  passed = @ends.filter(end => not @ending_allows(end.ending, day))
  prove every end in passed { @ends.has(end) and @is_past(end.ending, day) }
  prove every end in @ends { passed.has(end) == @is_past(end.ending, day) }

  passed.min_by(end => end.id.author[..])?.id.author
}

fn Series.ending_allows(self, ending: Ending, day: Day) -> Bool {
  proved require ending is not :after(_) or @counter is not none
  claim result == not @is_past(ending, day)
  claim never panics

  match ending {
    :on(last) => day <= last
    :after(count) => {
      some(kept) = @counter else panic("a series that ends after a count has a counter")
      kept.count_before(@rhythms, day) < count
    }
    :endless => true
    :deleted => false
  }
}

pub fn Series.exceptions_on(self, day: Day) -> [Exception] { @standing.get(day) else [] }

pub fn Series.is_canceled(self, day: Day) -> Bool {
  @exceptions_on(day).any(exception => exception.effect is :canceled)
}

// The effect of that author's stranded exception on that date, if they have one.
pub fn Series.stranded_effect(self, author: Str, day: Day) -> Effect? {
  spec own = @exceptions_on(day).filter(exception => exception.id.author == author)
  claim (result is none) == (@has_date(day) or own.is_empty())
  claim if result is some(effect) {
    any exception in own { exception.effect == effect }
  }

  if @occurs(day) { return none }
  @exceptions_on(day).first_where(exception => exception.id.author == author)?.effect
}

pub fn Series.revise(edit self, origin: Origin, revision: Revision) {
  // An earlier pattern could give dates before the first day, where an agenda doesn't look. No edit
  // has one, since refusals.accept refuses such a split on its author's device.
  require (revision.from else @first_day) >= @first_day

  // No revision touches an exception, and a new time neither adds nor removes an occurrence.
  claim every day: Day { @exceptions_on(day) == (old self).exceptions_on(day) }
  claim if revision.pattern is none {
    every day: Day { @occurs(day) == (old self).occurs(day) }
  }

  // Nor does one alter an ending.
  claim @ends == old @ends

  from = revision.from else @first_day
  if revision.pattern is some(pattern) {
    @rhythms.change(origin, from, Rhythm { pattern, start: from })

    // The counts up to that day stand, so the counter only needs to go on from there.
    prove every day: Day {
      if day <= from {
        counter.slow_count_before(@rhythms, day) == counter.slow_count_before(old @rhythms, day)
      }
    } by {
      // A count depends only on the patterns of earlier days.
      counter.same_count(@rhythms, old @rhythms, day)
    }

    if edit @counter is some(kept) { kept.recount(@rhythms, from) }
  }

  if revision.minute is some(minute) { @minutes.change(origin, from, minute) }
}

pub fn Series.end(edit self, origin: Origin, ending: Ending) {
  // An occurrence that it leaves is as it was.
  claim every day: Day {
    if @occurs(day) and (old self).occurs(day) { @occurrence(day) == (old self).occurrence(day) }
  }

  // It replaces just the endings that its author had seen, and loses nothing else.
  claim every end: End {
    @ends.has(end)
      == ((end == End { id: origin.id(), ending } and ending is not :endless)
        or ((old @ends).has(end) and not origin.seen.has(end.id)))
  }

  claim @first_day == old @first_day
    and identical(@rhythms, old @rhythms)
    and identical(@minutes, old @minutes)
    and identical(@standing, old @standing)

  if ending is :after(_) and @counter is none { @counter = Counter(@rhythms) }
  endings.apply(edit @ends, origin, ending)
}

pub fn Series.edit_occurrence(edit self, origin: Origin, original: Day, action: Action) {
  // It affects no other day.
  claim every day: Day {
    day == original or @exceptions_on(day) == (old self).exceptions_on(day)
  }

  claim every day: Day { @occurs(day) == (old self).occurs(day) }

  // An exception only goes if the edit's author had seen it, and only its own author can dismiss
  // it.
  claim every exception in (old self).exceptions_on(original) {
    @exceptions_on(original).has(exception)
      or (origin.seen.has(exception.id)
        and (action is not :dismiss or origin.author == exception.id.author))
  }

  // It adds the exception that it makes, and drops just those that it replaces.
  claim every exception: Exception {
    @exceptions_on(original).count_of(exception)
      == (if exceptions.made(origin, action) == exception { 1 } else { 0 })
        + if exceptions.replaces(origin, action, exception) {
          0
        } else {
          (old self).exceptions_on(original).count_of(exception)
        }
  }

  // A cancellation takes effect, and no move undoes one.
  claim if action is :cancel { @is_canceled(original) }
  claim if action is :move(_) and (old self).is_canceled(original) { @is_canceled(original) }

  exceptions.apply(edit @standing.get_or_insert(original, []), origin, action)
}

pub fn Series.carry(edit self, origin: Origin, carry: Carry) {
  claim every day: Day { @occurs(day) == (old self).occurs(day) }

  // It adds one exception on the second date, and drops just those that it replaces on either.
  claim every day: Day, exception: Exception {
    is_dropped = (day == carry.from and exceptions.replaces(origin, :dismiss, exception))
      or (day == carry.to and exceptions.makes_way(exception, origin, carry.effect))
    @exceptions_on(day).count_of(exception)
      == Int(day == carry.to and exception == Exception { id: origin.id(), effect: carry.effect })
        + if is_dropped { 0 } else { (old self).exceptions_on(day).count_of(exception) }
  }

  // No occurrence that was canceled takes place again, unless its cancellation was carried away.
  claim every day: Day {
    if day != carry.from and (old self).is_canceled(day) { @is_canceled(day) }
  }

  // Other authors' exceptions on the first date stay there.
  claim every exception in (old self).exceptions_on(carry.from) {
    if exception.id.author != origin.author and carry.from != carry.to {
      @exceptions_on(carry.from).has(exception)
    }
  }

  // The exception was stranded on its author's device, so it leaves as a dismissed one does.
  @edit_occurrence(origin, carry.from, :dismiss)
  exceptions.add_carried(edit @standing.get_or_insert(carry.to, []), origin, carry.effect)
}

// What the occurrence with this original date looks like, if the series has one.
pub fn Series.occurrence(self, original: Day) -> Occurrence? {
  claim (result is not none) == @occurs(original)
  claim if result is some(shown) and @exceptions_on(original).is_empty() {
    shown.slot.day == original
  }

  claim if result is some(shown) {
    shown.original == original and (shown.exception?.effect == :canceled) == @is_canceled(original)
  }

  // It's only shown on another day, or as canceled, by an exception that was made for this one.
  claim if result is some(shown) {
    match shown.exception {
      none => @exceptions_on(original).is_empty()
      some(cause) => @exceptions_on(original).has(cause)
        and if cause.effect is :moved(target) {
          shown.slot == target
        } else {
          shown.slot.day == original
        }
    }
  }

  // Unless it was moved, it's at the time that the series has on that day.
  claim if result is some(shown) and shown.exception?.effect is not some(:moved(_)) {
    shown.slot.minute == @minutes.at(original)
  }

  claim if result is some(shown) {
    shown.exception == exceptions.winner(@exceptions_on(original))
  }

  if not @occurs(original) { return none }
  exception = exceptions.winner(@exceptions_on(original))
  slot = match exception?.effect {
    some(:moved(target)) => target
    some(:canceled) | none => Slot { day: original, minute: @minutes.at(original) }
  }

  Occurrence { original, slot, exception }
}

// The occurrences that fall on the days from `first` to `last`, wherever they were moved from.
pub fn Series.agenda(self, first: Day, last: Day) -> List<Occurrence> {
  // Each occurrence in the range is listed exactly once, and nothing else is.
  claim every shown in result { @occurrence(shown.original) == shown }
  claim every day: Day {
    result.count(shown => shown.original == day) == if @falls_in(day, first, last) { 1 } else { 0 }
  }

  var listed = List<Occurrence>()
  originals = @candidates(first, last)
  for original in originals {
    invariant every shown in listed { @occurrence(shown.original) == shown }
    invariant every day: Day {
      listed.count(shown => shown.original == day)
        == if originals.has(day) and not _rest.has(day) and @falls_in(day, first, last) {
          1
        } else {
          0
        }
    }

    if @occurrence(original) is some(shown) and first <= shown.slot.day <= last {
      listed.push(shown)
    }
  }

  listed
}

pub spec fn Series.falls_in(self, original: Day, first: Day, last: Day) -> Bool {
  @occurrence(original) is some(due) and first <= due.slot.day <= last
}

// How often an agenda asks whether it can stop its walk. Counting a series' dates can cost as much
// as walking through a few weeks, which a short agenda shouldn't pay for.
const days_between_checks = 64

// Every original date whose occurrence could fall in the range. It walks through the range from the
// series' first day, and stops soon after it can tell that the rest has no occurrence.
fn Series.candidates(self, first: Day, last: Day) -> Set<Day> {
  claim every day: Day {
    if (first <= day <= last and @has_date(day)) or @standing.has(day) { result.has(day) }
  }

  var days = Set.of(@standing.keys())
  start = max(first, @first_day)
  for next in start..last + 1 {
    is_time_to_check = (next + 1 - start) % days_between_checks == 0
    if is_time_to_check and (@has_ended_before(next) or @counts_no_dates(next, last)) { break }
    if @gives(next) { days.add(next) }
  }

  days
}

// Whether an ending rules out that day, and so every later one.
fn Series.has_ended_before(self, day: Day) -> Bool {
  claim if result {
    every later: Day { later < day or not @has_date(later) }
  }

  // A count never falls, so one that has reached its limit stays there.
  prove every later: Day {
    if day < later { @slow_count_before(day) <= @slow_count_before(later) }
  }

  @ends.any(end => not @ending_allows(end.ending, day))
}

// Whether the counter shows that the patterns give no date from `first` to `last`. They may give
// more after that, so the series needn't have ended.
//
// It's for an `after` that's never reached because the patterns have stopped giving dates, as
// `monthly 30 every 12` does in February. No other ending depends on the patterns. So a series that
// never had an `after` keeps no counter, and for it this is always false.
fn Series.counts_no_dates(self, first: Day, last: Day) -> Bool {
  claim if result {
    every day: Day {
      if first <= day <= last { not @has_date(day) }
    }
  }

  // A date between the two would have made the later count larger.
  prove every early: Day, late: Day {
    if early < late {
      @slow_count_before(early) + Int(@rhythms.winner(early).includes(early))
        <= @slow_count_before(late)
    }
  }

  some(kept) = @counter else return false

  // A count is of the dates before its day, so equal counts say nothing about `last` itself.
  not @gives(last) and kept.count_before(@rhythms, first) == kept.count_before(@rhythms, last)
}

// Whether its date has no occurrence, for the reason that it gives.
pub spec fn Series.is_stranding(self, item: Stranded) -> Bool {
  not @occurs(item.original) and item.ended_by == @ender(item.original)
}

// These are kept, and apply again if a later pattern or ending brings their dates back.
pub fn Series.stranded(self) -> List<Stranded> {
  // Every exception that fits no occurrence is listed as often as it's held, and no other is.
  claim every item: Stranded {
    result.count_of(item)
      == if not @is_stranding(item) {
        0
      } else {
        @exceptions_on(item.original).count_of(item.exception)
      }
  }

  var listed = List<Stranded>()
  for original, standing in @standing {
    invariant every item: Stranded {
      listed.count_of(item)
        == if _rest.has(item.original) or not @is_stranding(item) {
          0
        } else {
          @exceptions_on(item.original).count_of(item.exception)
        }
    }

    if @occurs(original) { continue }
    ended_by = @ended_by(original)
    listed.append(standing.map(exception => Stranded { original, exception, ended_by }))
  }

  listed
}
