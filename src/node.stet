// The rules that each device follows to make, save and exchange edits.
//
// Devices pull: one says which edits it has, and the other answers with the rest. Neither remembers
// anything about the other, so a message that's lost, late or repeated needs no special handling,
// and asking again makes up for any fault.
part lemmas/node

import ./calendar { Calendar, Edit }
import ./history
import ./refusals
import ./request { Request }
import ./version { EditId, Origin, Version }

// Edits never change, so logs and the many messages that may be in flight share them.
pub type Log = List<Frozen<Edit>>

pub type Message = ask(Version) | edits(Log)

// Only `log` outlasts a crash. An edit is added to it before it's shown or sent to anyone.
pub type Node {
  pub readonly name: Text,
  pub readonly log: Log = [],
  pub readonly version: Version = Version(),
  pub readonly calendar: Calendar = Calendar(),
}
  claim every saved in @log { @version.has(saved.origin.id()) }

  // No edit is taken twice, and no two edits have the same id.
  claim every i in 0..@log.size, j in 0..i { @log[i].origin.id() != @log[j].origin.id() }

  // The version counts the edits in the log, and no others.
  claim every id: EditId {
    if @version.has(id) {
      any saved in @log { saved.origin.id() == id }
    }
  }
  claim every other: Version {
    @version.count_beyond(other) == @log.count(saved => not other.has(saved.origin.id()))
  }

  // It has all that the author of any of its edits had seen.
  claim every saved in @log { @version.has_all(saved.origin.seen) }
  claim is_in_order(@log)

  // What it shows is the result of just the edits in its log.
  claim history.explains_series(@log, @calendar)
  claim history.explains_settings(@log, @calendar)
  claim history.explains_exceptions(@log, @calendar)
  claim history.explains_endings(@log, @calendar)

// Whether each edit comes after all those that its author had seen.
spec fn is_in_order(log: [Frozen<Edit>]) -> Bool {
  every at, saved in log {
    every id: EditId {
      if saved.origin.seen.has(id) {
        any earlier in 0..at { log[earlier].origin.id() == id }
      }
    }
  }
}

spec fn lacked_by(log: [Frozen<Edit>], theirs: Version) -> [Frozen<Edit>] {
  claim result.size == log.count(saved => not theirs.has(saved.origin.id()))

  log.filter(saved => not theirs.has(saved.origin.id()))
}

// Whether a device with that version can take these edits, one after another.
pub spec fn can_follow(edits: [Frozen<Edit>], version: Version) -> Bool {
  every at, update in edits {
    every id: EditId {
      if update.origin.seen.has(id) {
        version.has(id) or any earlier in 0..at { edits[earlier].origin.id() == id }
      }
    }
  }
}

pub fn Node.new(name: Str) -> Node { Node { name } }

// Starts a device again from what it had saved.
pub fn Node.recover(name: Str, log: Log) -> Node {
  claim identical(result.log, log)

  var node = Node(name)
  for saved in log {
    if not node.is_ready(saved) { panic("a log is in the order in which its edits were taken") }
    node.commit(saved)
  }

  node
}

// Makes the change that this device's user asks for. It needs no connection.
pub fn Node.make(edit self, request: Request) {
  // A change that's accepted is saved, and one that's refused leaves no trace.
  claim if succeeds {
    @log.size == old @log.size + 1
      and identical(@log[..old @log.size], old @log[..])
      and @log[old @log.size].change == refusals.accept(old @calendar, @name, request)
  }

  claim if fails { identical(self, old self) }

  // It's in this device's name, and has seen just the edits that the device had.
  claim if succeeds {
    @log.last() is some(saved)
      and saved.origin.author == @name
      and identical(saved.origin.seen, old @version)
  }

  // Only a refusal stops it.
  claim succeeds == (refusals.accept(old @calendar, @name, request) succeeds)

  change = refusals.accept(@calendar, @name, request)
  @commit(Frozen.of(Edit { origin: Origin { author: @name, seen: @version }, change }))
}

// The message to send to some other device from time to time.
pub fn Node.ask(self) -> Message {
  claim result is :ask(asked) and identical(asked, @version)

  :ask(@version)
}

// Returns the answer for the sender, if there is one.
pub fn Node.receive(edit self, message: Message) -> Message? {
  // No message removes or alters a saved edit.
  claim @log.size >= old @log.size and identical(@log[..old @log.size], old @log[..])

  // It saves nothing but what it was offered.
  claim every at in old @log.size..@log.size {
    message is :edits(offered) and any update in offered { identical(update, @log[at]) }
  }

  // An answer has just the edits that the asker lacks, in an order in which it can take them.
  claim if message is :ask(theirs) {
    missing = lacked_by(@log, theirs)
    if missing.is_empty() {
      result is none
    } else {
      result is some(:edits(answer)) and identical(answer, missing) and can_follow(answer, theirs)
    }
  }

  // Of such an answer, it takes every edit that it doesn't have yet.
  claim @version.has_all(old @version)
  claim if message is :edits(offered) and can_follow(offered, old @version) {
    every update in offered { @version.has(update.origin.id()) }
  }

  match message {
    :ask(theirs) => {
      missing = @missing_from(theirs)
      if missing.is_empty() { none } else { :edits(missing) }
    }
    :edits(offered) => {
      for at, update in offered {
        invariant @version.has_all(old @version)
        invariant if can_follow(offered, old @version) {
          every done in 0..at { @version.has(offered[done].origin.id()) }
        }

        prove if can_follow(offered, old @version) { @version.has_all(update.origin.seen) } by {
          prove every id: EditId {
            if update.origin.seen.has(id) { @version.has(id) }
          }

          version.has_each(@version, update.origin.seen)
        }

        if @is_ready(update) { @commit(update) }
      }

      none
    }
  }
}

// Whether this is its author's next edit, and all that they had seen is here.
fn Node.is_ready(self, update: Edit) -> Bool {
  origin = update.origin
  origin.id().number == @version.count(origin.author) and origin.seen.lead_over(@version) == 0
}

fn Node.commit(edit self, take update: Frozen<Edit>) {
  proved require update.origin.id().number == @version.count(update.origin.author)
  proved require @version.has_all(update.origin.seen)

  @calendar.apply(update)
  @version.advance(update.origin.author)
  @log.push(update)
}

// In the log's order, so that each edit comes after those that its author had seen. They're mostly
// recent, so the search starts at the end.
fn Node.missing_from(self, theirs: Version) -> Log {
  claim identical(result, lacked_by(@log, theirs))
  claim can_follow(result, theirs)

  count = @version.lead_over(theirs)
  var missing: Log = []
  for at, saved in reverse @log {
    invariant identical(missing.reversed(), lacked_by(@log[at..], theirs))

    // Once the later part of the log has given them all, the earlier part has none.
    prove identical(
      lacked_by(@log, theirs),
      lacked_by(@log[..=at], theirs) + lacked_by(@log[at + 1..], theirs),
    )
    if missing.size == count { break }
    if not theirs.has(saved.origin.id()) { missing.push(saved) }
  }

  proof the_rest_can_follow(@log, theirs)
  missing.reverse()
  missing
}
