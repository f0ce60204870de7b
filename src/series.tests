import ./helpers { daily, date, jan, made_by, mondays, tuesdays }

const nine = 9 * 60
const ten = 10 * 60

fn standup() -> Series { Series(jan(4), mondays, nine) }

// Each occurrence in January as its day and hour, such as "4@9", with an x if it's canceled.
fn Series.january(self) -> Text {
  @agenda(jan(1), jan(31))
    .sorted_by(shown => shown.slot.day)
    .map(shown => {
      mark = if shown.exception?.effect == :canceled { "x" } else { "" }
      "{shown.slot.day - jan(1) + 1}@{shown.slot.minute / 60}{mark}"
    })
    .join(" ")
}

test "a series meets from its first day on" {
  expect standup().january() == "4@9 11@9 18@9 25@9"
  expect standup().agenda(jan(-20), jan(3)).is_empty()
}

test "overlapping splits show each occurrence once" {
  var series = standup()
  series.revise(made_by("ann"), Revision { from: jan(18), minute: 11 * 60 })
  series.revise(made_by("bob"), Revision { from: jan(11), minute: ten })
  expect series.january() == "4@9 11@10 18@11 25@11"
}

test "a new pattern and a concurrent new time both take effect" {
  var series = standup()
  series.revise(made_by("ann"), Revision { minute: ten })
  series.revise(made_by("bob"), Revision { from: jan(18), pattern: tuesdays })
  expect series.january() == "4@10 11@10 19@10 26@10"
}

test "a split's pattern counts from the split" {
  var series = standup()
  fortnightly = Pattern { repeat: :weekly([:mon]), interval: 2 }
  series.revise(made_by("ann"), Revision { from: jan(11), pattern: fortnightly })
  expect series.january() == "4@9 11@9 25@9"
}

test "exceptions outlast a new time" {
  var series = standup()
  series.edit_occurrence(made_by("ann"), jan(11), :cancel)
  series.edit_occurrence(made_by("cat"), jan(18), :move(Slot { day: jan(20), minute: nine }))
  series.revise(made_by("bob", ["ann"]), Revision { minute: ten })
  expect series.january() == "4@10 11@10x 20@9 25@10"
}

test "a moved occurrence is in the range that it was moved to" {
  var series = standup()
  series.edit_occurrence(made_by("ann"), jan(32), :move(Slot { day: jan(29), minute: ten }))
  series.edit_occurrence(made_by("bob"), jan(4), :move(Slot { day: jan(40), minute: ten }))
  expect series.january() == "11@9 18@9 25@9 29@10"
}

fn Series.stranded_authors(self) -> List<Text> { @stranded().map(item => item.exception.id.author) }

test "a new pattern strands an exception, and the old pattern brings it back" {
  var series = standup()
  series.edit_occurrence(made_by("ann"), jan(11), :cancel)
  expect series.stranded().is_empty()

  series.revise(made_by("bob"), Revision { pattern: tuesdays })
  expect series.january() == "5@9 12@9 19@9 26@9"
  expect series.stranded_authors() == ["ann"] and series.stranded()[0].original == jan(11)

  series.revise(made_by("bob", ["bob"]), Revision { pattern: mondays })
  expect series.january() == "4@9 11@9x 18@9 25@9" and series.stranded().is_empty()
}

test "a stranded move doesn't double the occurrence that took its place" {
  var series = standup()
  series.edit_occurrence(made_by("ann"), jan(11), :move(Slot { day: jan(12), minute: ten }))
  series.revise(made_by("bob"), Revision { from: jan(11), pattern: tuesdays })
  expect series.january() == "4@9 12@9 19@9 26@9" and series.stranded_authors() == ["ann"]
}

test "an exception that lost to a concurrent one is stranded too" {
  var series = standup()
  series.edit_occurrence(made_by("ann"), jan(11), :cancel)
  series.edit_occurrence(made_by("bob"), jan(11), :move(Slot { day: jan(12), minute: ten }))
  series.revise(made_by("cat"), Revision { pattern: tuesdays })
  expect series.stranded_authors() == ["ann", "bob"]

  series.edit_occurrence(made_by("ann", ["ann", "bob", "cat"]), jan(11), :dismiss)
  expect series.stranded_authors() == ["bob"]
}

test "an ending goes by original dates" {
  var series = standup()
  series.edit_occurrence(made_by("ann"), jan(11), :move(Slot { day: jan(30), minute: ten }))
  series.edit_occurrence(made_by("bob"), jan(18), :move(Slot { day: jan(5), minute: ten }))
  series.end(made_by("cat"), :on(jan(each(11, 17))))
  expect series.january() == "4@9 30@10" and series.stranded_authors() == ["bob"]
}

test "an ending replaces those that its author had seen, and the others all apply" {
  var series = standup()
  series.end(made_by("ann"), :deleted)
  series.end(made_by("bob"), :on(jan(18)))
  series.end(made_by("cat"), :endless)
  expect series.january() == ""

  series.end(made_by("dan", ["ann"]), :on(jan(25)))
  expect series.january() == "4@9 11@9 18@9"
}

test "a split doesn't alter an ending, and shows once the series is extended" {
  var series = standup()
  series.end(made_by("ann"), :on(jan(11)))
  series.revise(made_by("bob", ["ann"]), Revision { from: jan(18), pattern: tuesdays, minute: ten })
  expect series.january() == "4@9 11@9"

  series.end(made_by("cat", ["ann"]), :endless)
  expect series.january() == "4@9 11@9 19@10 26@10"
}

test "a stranded exception names the first author whose ending rules out its date" {
  var series = standup()
  for day in [11, 18, 25] { series.edit_occurrence(made_by("dan"), jan(day), :cancel) }
  series.end(made_by("cat"), :deleted)
  series.end(made_by("bob"), :on(jan(11)))
  series.revise(made_by("ann"), Revision { from: jan(25), pattern: tuesdays })
  expect series.stranded().map(item => item.ended_by else "the pattern")
    == ["cat", "bob", "the pattern"]
}

test "a count is the same whether it comes before or after the splits" {
  var series = standup()
  splits = [("ann", 19, tuesdays), ("bob", 10, Pattern { repeat: :daily, interval: 4 })]
  position = each(0..=2)
  for at, (author, day, pattern) in splits {
    if at == position { series.end(made_by("cat"), :after(5)) }
    series.revise(made_by(author), Revision { from: jan(day), pattern })
  }

  if position == 2 { series.end(made_by("cat"), :after(5)) }
  expect series.january() == "4@9 10@9 14@9 18@9 19@9"
}

test "a count works at both ends of the calendar, and if the patterns give fewer dates" {
  (first, wanted) = each((date("0000-01-01"), 3), (date("9999-12-30"), 2))
  var series = Series(first, tuesdays, nine)
  series.end(made_by("ann"), :after(3))
  series.revise(made_by("bob"), Revision { pattern: daily })
  expect series.agenda(first, min(first + 30, date("9999-12-31"))).size == wanted
}

// With these gaps, the agenda asks whether it can stop both before the last day and on it.
test "a range's last day is listed, however long the gap before it" {
  gap = each(1..=3 * days_between_checks)
  var series = Series(jan(1), Pattern { repeat: :daily, interval: gap }, nine)
  series.end(made_by("ann"), :after(2))
  if each(false, true) { series.end(made_by("bob", ["ann"]), :endless) }
  expect series.agenda(jan(1), jan(1 + gap)).map(shown => shown.original) == [jan(1), jan(1 + gap)]
}

test "a carried cancellation replaces moves and its author's own, and leaves others' alone" {
  var series = standup()
  for author in ["ann", "dan"] { series.edit_occurrence(made_by(author), jan(11), :cancel) }
  series.revise(made_by("eve"), Revision { pattern: tuesdays })
  for author in ["bob", "cat"] { series.edit_occurrence(made_by(author), jan(12), :cancel) }
  series.edit_occurrence(made_by("dan", ["dan"]), jan(12), :cancel)
  series.edit_occurrence(made_by("fay"), jan(12), :move(Slot { day: jan(14), minute: ten }))

  origin = made_by("dan", ["ann", "bob", "cat", "dan", "dan", "eve", "fay"])
  series.carry(origin, Carry { from: jan(11), to: jan(12), effect: :canceled })
  expect series.january() == "5@9 12@9x 19@9 26@9" and series.stranded_authors() == ["ann"]
  cancelers = [made_by("bob"), made_by("cat"), origin]
  expect series.exceptions_on(jan(12))
    == cancelers.map(canceler => Exception { id: canceler.id(), effect: :canceled })
}

test "a carried move doesn't undo a cancellation" {
  var series = standup()
  slot = Slot { day: jan(14), minute: ten }
  series.edit_occurrence(made_by("ann"), jan(11), :move(slot))
  series.revise(made_by("cat"), Revision { pattern: tuesdays })
  series.edit_occurrence(made_by("bob", ["cat"]), jan(12), :cancel)

  origin = made_by("ann", ["ann", "cat", "bob"][..each(2, 3)])
  series.carry(origin, Carry { from: jan(11), to: jan(12), effect: :moved(slot) })
  expect series.january() == "5@9 12@9x 19@9 26@9" and series.stranded().is_empty()
}
