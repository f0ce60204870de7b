// What edits mean, for claims. Nothing here runs, or calls the code that merges them.
import ./calendar { Edit, SeriesId }
import ./exceptions { Exception }
import ./pattern { Day }

// Whether it's the edit that canceled or moved that occurrence in that way.
pub spec fn makes(update: Edit, id: SeriesId, day: Day, exception: Exception) -> Bool {
  update.change is :occurrence(target, original, action)
    and target == id
    and original == day
    and exception.id == update.origin.id()
    and match exception.effect {
      :canceled => action is :cancel
      :moved(slot) => action == :move(slot)
    }
}

// Whether the edit does away with that exception.
pub spec fn undoes(update: Edit, id: SeriesId, day: Day, exception: Exception) -> Bool {
  update.change is :occurrence(target, original, action)
    and target == id
    and original == day
    and update.origin.seen.has(exception.id)
    and match action {
      :cancel | :move(_) => exception.effect is :moved(_)
      :restore => true
      :dismiss => update.origin.author == exception.id.author
    }
}
