// The proof that no device ever has half of a carry. Nothing here runs.
import ../calendar { Edit, SeriesId }
import ../exceptions { Exception }
import ../history
import ../node { Node }
import ../pattern { Day }
import ../series { Carry }

// A carry is all or nothing, in every state that a device can be in. `taken` is the exception that
// it takes off its first date.
pub proof fn carry_is_whole(a: Node, update: Edit, id: SeriesId, carry: Carry, taken: Exception) {
  require update.change == :carry(id, carry)
  require taken.id.author == update.origin.author, update.origin.seen.has(taken.id)
  require every saved in a.log {
    if saved.origin.id() == update.origin.id() { identical(saved, Frozen.of(update)) }
  }

  spec put = Exception { id: update.origin.id(), effect: carry.effect }

  // With the edit it has both halves, and without it neither, apart from what other edits undid.
  claim if a.version.has(put.id) {
    not a.calendar.holds(id, carry.from, taken)
      and a.calendar.holds(id, carry.to, put) != another_undoes(a, update, id, carry.to, put)
  }

  claim if not a.version.has(put.id) {
    not a.calendar.holds(id, carry.to, put)
      and a.calendar.holds(id, carry.from, taken)
        == ((any saved in a.log { history.makes(saved, id, carry.from, taken) })
          and not another_undoes(a, update, id, carry.from, taken))
  }

  prove a.calendar.holds(id, carry.from, taken) == (a.calendar.copies(id, carry.from, taken) > 0)
  prove a.calendar.holds(id, carry.to, put) == (a.calendar.copies(id, carry.to, put) > 0)
  prove a.calendar.holds(id, carry.from, taken) == history.stands(a.log, id, carry.from, taken)
  prove a.calendar.holds(id, carry.to, put) == history.stands(a.log, id, carry.to, put)
}

spec fn another_undoes(
  a: Node,
  update: Edit,
  id: SeriesId,
  day: Day,
  exception: Exception,
) -> Bool {
  any saved in a.log {
    saved.origin.id() != update.origin.id() and history.undoes(saved, id, day, exception)
  }
}
