// Names for edits, and version vectors, which say which edits a device had when it made one.
// Nothing here depends on a clock, since disconnected devices don't agree on the time.

// Each device numbers its own edits from 0.
pub data EditId { author: Text, number: Size }

// A set of edits. A device takes each author's edits in order, so a count for each is enough.
pub type Version { counts: Map<Text, Size> = Map() }

pub fn Version.new() -> Version { Version {} }

pub fn Version.count(self, author: Str) -> Size { @counts.get(author) else 0 }

pub fn Version.has(self, id: EditId) -> Bool { id.number < @count(id.author) }

pub spec fn Version.has_all(self, other: Version) -> Bool {
  every author: Text { other.count(author) <= @count(author) }
}

pub spec fn Version.count_beyond(self, other: Version) -> Int {
  @counts.entry_list().sum(entry => max(entry.value - other.count(entry.key), 0))
}

// How many of these edits the other version doesn't have.
pub fn Version.lead_over(self, other: Version) -> Int {
  claim result == @count_beyond(other)
  claim (result == 0) == other.has_all(self)

  var lead = 0
  for author, count in @counts { lead += max(count - other.count(author), 0) }

  lead
}

// Adds the author's next edit.
pub fn Version.advance(edit self, author: Str) {
  claim @count(author) == (old self).count(author) + 1
  claim every other: Text { other == author or @count(other) == (old self).count(other) }
  claim every other: Version {
    @count_beyond(other)
      == (old self).count_beyond(other) + if @count(author) > other.count(author) { 1 } else { 0 }
  }

  @counts[author] = @count(author) + 1
}

pub proof fn has_each(larger: Version, smaller: Version) {
  require every id: EditId {
    if smaller.has(id) { larger.has(id) }
  }

  claim larger.has_all(smaller)

  prove every author: Text { smaller.count(author) <= larger.count(author) } by {
    prove not smaller.has(EditId { author, number: larger.count(author) })
  }
}

// Who made an edit, and which edits they had then.
pub data Origin { author: Text, seen: Version }

pub fn Origin.id(self) -> EditId { EditId { author: @author, number: @seen.count(@author) } }

test "an edit has seen its author's earlier edits, but not itself" {
  var seen = Version()
  first = Origin { author: "ann", seen }
  seen.advance("ann")
  second = Origin { author: "ann", seen }
  expect first.id() == EditId { author: "ann", number: 0 } and second.id().number == 1
  expect second.seen.has(first.id()) and not second.seen.has(second.id())
  expect not second.seen.has(EditId { author: "bob", number: 0 })
}
