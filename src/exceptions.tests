import ./helpers { made_by }

const morning = Slot { day: 1, minute: 540 }
const evening = Slot { day: 2, minute: 1080 }

fn outcome(edits: [(Origin, Action)]) -> Effect? {
  var standing = List<Exception>()
  for (origin, action) in edits { apply(edit standing, origin, action) }
  winner(standing)?.effect
}

// The outcome of two concurrent edits after `earlier`, which has to be the same in either order.
fn merged(earlier: List<(Origin, Action)>, a: (Origin, Action), b: (Origin, Action)) -> Effect? {
  expect outcome(earlier + [a, b]) == outcome(earlier + [b, a])
  outcome(earlier + [a, b])
}

test "a move replaces one that its author had seen" {
  expect outcome([(made_by("ann"), :move(morning)), (made_by("bob", ["ann"]), :move(evening))])
    == :moved(evening)
}

test "of two concurrent moves, the first name's wins" {
  expect merged([], (made_by("ann"), :move(morning)), (made_by("bob"), :move(evening)))
    == :moved(morning)
}

test "a cancellation beats a concurrent move" {
  expect merged([], (made_by("ann"), :move(morning)), (made_by("bob"), :cancel)) == :canceled
}

test "restoring undoes only the cancellations that its author had seen" {
  canceled: List<(Origin, Action)> = [(made_by("ann"), :cancel)]
  restored: (Origin, Action) = (made_by("bob", ["ann"]), :restore)
  expect outcome(canceled + [restored]) is none
  expect merged(canceled, restored, (made_by("cat"), :cancel)) == :canceled
}

test "nobody can dismiss another's exception" {
  expect outcome([(made_by("ann"), :cancel), (made_by("bob", ["ann"]), :dismiss)]) == :canceled
  expect outcome([(made_by("ann"), :cancel), (made_by("ann", ["ann"]), :dismiss)]) is none
}
