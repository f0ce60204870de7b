// Which changes a device refuses from its own user. An edit from another device is never refused,
// since it made sense where it was made, and every device has to end up with the same edits.
import ./calendar { Calendar, Change }
import ./endings { Ending }
import ./exceptions { Action }
import ./pattern { Day }
import ./series { Carry, Series }

pub table Refusal    | message: Str {
  name_taken         | "there's already a series with that name"
  unknown_series     | "this device has no such series"
  before_start       | "the series starts after that date"
  no_occurrence      | "no occurrence has that original date"
  is_canceled        | "that occurrence is canceled"
  nothing_to_restore | "that occurrence isn't canceled or moved"
  nothing_stranded   | "this device has no stranded exception of its own on that date"
}

pub fn refusal(known: Calendar, author: Str, change: Change) -> Refusal? {
  match change {
    :create(new) if not known.named(new.name).is_empty() => :name_taken
    :create(new) => ending_refusal(new.first_day, new.ending)
    :revise(id, revision) => {
      one = known.series.get(id) else return :unknown_series
      if revision.from is some(from) and from < one.first_day { :before_start } else { none }
    }
    :end(id, ending) => {
      one = known.series.get(id) else return :unknown_series
      ending_refusal(one.first_day, ending)
    }
    :occurrence(id, day, action) => {
      one = known.series.get(id) else return :unknown_series
      action_refusal(one, author, day, action)
    }
    :carry(id, carry) => {
      one = known.series.get(id) else return :unknown_series
      carry_refusal(one, author, carry)
    }
  }
}

fn ending_refusal(first_day: Day, ending: Ending) -> Refusal? {
  if ending is :on(last) and last < first_day { :before_start } else { none }
}

fn action_refusal(one: Series, author: Str, day: Day, action: Action) -> Refusal? {
  standing = one.exceptions_on(day)
  match action {
    :cancel | :move(_) | :restore if not one.occurs(day) => :no_occurrence
    :cancel | :move(_) => if one.is_canceled(day) { :is_canceled } else { none }
    :restore => if standing.is_empty() { :nothing_to_restore } else { none }
    :dismiss => if one.stranded_effect(author, day) is none { :nothing_stranded } else { none }
  }
}

fn carry_refusal(one: Series, author: Str, carry: Carry) -> Refusal? {
  if one.stranded_effect(author, carry.from) != carry.effect { return :nothing_stranded }
  if not one.occurs(carry.to) { return :no_occurrence }

  // No move undoes a cancellation, even a carried one (NOTES.md, rule 2).
  if carry.effect is :moved(_) and one.is_canceled(carry.to) { :is_canceled } else { none }
}
