// What a device refuses from its own user, and why. An edit from another device is never refused,
// since it made sense where it was made, and every device has to end up with the same edits.
import ./calendar { Calendar, Change, SeriesId }
import ./endings { Ending }
import ./exceptions { Action, Effect }
import ./pattern { Day }
import ./request { Request, SeriesName }
import ./series { Carry, Series }

// Only the simulation knows whether a device is running, so network.stet gives the first two.
// `accept` gives all the others.
pub type Refusal =
  | is_down
  | is_up
  | name_taken
  | unknown_series
  | shared_name(choices: Text)
  | before_start
  | no_occurrence
  | is_canceled
  | nothing_to_restore
  | nothing_stranded

pub fn Refusal.message(self) -> Text {
  match self {
    :is_down => "the device is down"
    :is_up => "the device is already running"
    :name_taken => "there's already a series with that name"
    :unknown_series => "this device has no such series"
    :shared_name(choices) => "several series have that name, so write {choices}"
    :before_start => "the series starts after that date"
    :no_occurrence => "no occurrence has that original date"
    :is_canceled => "that occurrence is canceled"
    :nothing_to_restore => "that occurrence isn't canceled or moved"
    :nothing_stranded => "this device has no stranded exception of its own on that date"
  }
}

// The change that a request comes to on a device with that calendar. It fails with a Refusal.
pub fn accept(known: Calendar, author: Str, request: Request) -> Change {
  match request {
    :create(new) => {
      if not known.named(new.name).is_empty() { fail Refusal.name_taken }
      check_ending(new.first_day, new.ending)
      :create(new)
    }
    :revise(name, revision) => {
      (id, one) = find(known, name)
      if revision.from is some(from) and from < one.first_day { fail Refusal.before_start }
      :revise(id, revision)
    }
    :end(name, ending) => {
      (id, one) = find(known, name)
      check_ending(one.first_day, ending)
      :end(id, ending)
    }
    :occurrence(name, day, action) => {
      (id, one) = find(known, name)
      check_action(one, author, day, action)
      :occurrence(id, day, action)
    }
    :carry(name, from, to) => {
      (id, one) = find(known, name)
      effect = own_stranded(one, author, from)
      check_destination(one, to, effect)
      :carry(id, Carry { from, to, effect })
    }
  }
}

fn find(known: Calendar, series: SeriesName) -> (SeriesId, read Series) {
  id = resolve(known, series)
  one = known.series.get(id) else fail Refusal.unknown_series
  (id, one)
}

fn resolve(known: Calendar, series: SeriesName) -> SeriesId {
  if series.creator is some(creator) { return SeriesId { creator, name: series.name } }
  match known.named(series.name) {
    [] => fail Refusal.unknown_series
    [id] => id
    several => {
      choices = several.map(id => "{id.creator}/{id.name}").sorted().join(" or ")
      fail Refusal.shared_name(choices)
    }
  }
}

fn check_ending(first_day: Day, ending: Ending) {
  if ending is :on(last) and last < first_day { fail Refusal.before_start }
}

fn check_action(one: Series, author: Str, day: Day, action: Action) {
  match action {
    :cancel | :move(_) | :restore if not one.occurs(day) => fail Refusal.no_occurrence
    :cancel | :move(_) => if one.is_canceled(day) { fail Refusal.is_canceled }
    :restore => if one.exceptions_on(day).is_empty() { fail Refusal.nothing_to_restore }
    :dismiss => _ = own_stranded(one, author, day)
  }
}

// A user can only dismiss or carry an exception that's their own, and is stranded.
fn own_stranded(one: Series, author: Str, day: Day) -> Effect {
  one.stranded_effect(author, day) else fail Refusal.nothing_stranded
}

fn check_destination(one: Series, day: Day, carried: Effect) {
  if not one.occurs(day) { fail Refusal.no_occurrence }

  // No move undoes a cancellation, even a carried one (NOTES.md, rule 2).
  if carried is :moved(_) and one.is_canceled(day) { fail Refusal.is_canceled }
}
