// The edits to one occurrence, and how they merge.
import ./pattern { Day }
import ./version { EditId, Origin }

// A time of day, in minutes from midnight.
pub type Minute = Int where 0 <= it < 24 * 60

pub data Slot { day: Day, minute: Minute }

pub type Action =
  | cancel
  | move(Slot)
  | restore  // Puts the occurrence back as the series has it.
  | dismiss  // Withdraws the author's own exceptions.

pub type Effect = canceled | moved(Slot)
pub data Exception { id: EditId, effect: Effect }

// An edit never replaces an exception that its author hadn't seen.
pub fn replaces(origin: Origin, action: Action, exception: Exception) -> Bool {
  claim if result { origin.seen.has(exception.id) }
  claim if result and exception.effect is :canceled {
    action is :restore or (action is :dismiss and origin.author == exception.id.author)
  }

  if not origin.seen.has(exception.id) { return false }
  match action {
    :cancel | :move(_) => exception.effect is :moved(_)
    :restore => true
    :dismiss => origin.author == exception.id.author
  }
}

pub fn made(origin: Origin, action: Action) -> Exception? {
  claim if result is some(new) { new.id.author == origin.author }

  match action {
    :cancel => Exception { id: origin.id(), effect: :canceled }
    :move(slot) => Exception { id: origin.id(), effect: :moved(slot) }
    :restore | :dismiss => none
  }
}

// `standing` holds an occurrence's exceptions that nothing has replaced. Concurrent ones all stay,
// even though only one takes effect, since each has to be listed if they're ever stranded.
pub fn apply(edit standing: List<Exception>, origin: Origin, action: Action) {
  // It adds the exception that the edit makes, and drops just those that it replaces.
  claim every exception: Exception {
    standing.count_of(exception)
      == (if made(origin, action) == exception { 1 } else { 0 })
        + if replaces(origin, action, exception) { 0 } else { (old standing).count_of(exception) }
  }

  standing.retain(exception => not replaces(origin, action, exception))
  if made(origin, action) is some(exception) { standing.push(exception) }
}

// Whether an exception on a carry's second date makes way for the one that's carried there. A move
// does, and so does the author's own cancellation for another, so that they never have two.
pub fn makes_way(there: Exception, origin: Origin, carried: Effect) -> Bool {
  origin.seen.has(there.id) and match there.effect {
    :moved(_) => true
    :canceled => carried is :canceled and there.id.author == origin.author
  }
}

// Puts a carried exception among those that are standing on its second date.
pub fn add_carried(edit standing: List<Exception>, origin: Origin, carried: Effect) {
  claim every exception: Exception {
    standing.count_of(exception)
      == (if exception == Exception { id: origin.id(), effect: carried } { 1 } else { 0 })
        + if makes_way(exception, origin, carried) { 0 } else { (old standing).count_of(exception) }
  }

  standing.retain(there => not makes_way(there, origin, carried))
  standing.push(Exception { id: origin.id(), effect: carried })
}

// The exception that takes effect. A cancellation beats a move, and then the first name wins.
pub fn winner(standing: [Exception]) -> Exception? {
  claim (result is none) == standing.is_empty()
  claim if result is some(chosen) {
    standing.has(chosen)
      and (chosen.effect is :canceled) == standing.any(exception => exception.effect is :canceled)
  }

  claim if result is some(chosen) {
    every other in standing {
      if (other.effect is :canceled) == (chosen.effect is :canceled) {
        (chosen.id.author, chosen.id.number) <= (other.id.author, other.id.number)
      }
    }
  }

  standing.min_by(
    exception => (exception.effect is not :canceled, exception.id.author[..], exception.id.number)
  )
}
