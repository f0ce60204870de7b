import ./helpers { made_by }

data Change { origin: Origin, from: Day, letter: Char }

// Starts with a dot on every day, and returns the letters for days 0 to 7.
fn letters(changes: [Change]) -> Text {
  var timeline = Timeline.new<Char>('.'), shown = ""
  for change in changes { timeline.change(change.origin, change.from, change.letter) }
  for day in 0..8 { shown.push_char(timeline.at(day)) }
  shown
}

fn anns(from: Day) -> Change { Change { origin: made_by("ann"), from, letter: 'a' } }

fn bobs(from: Day, seen: [Str] = []) -> Change {
  Change { origin: made_by("bob", seen), from, letter: 'b' }
}

test "a change leaves earlier days alone" { expect letters([anns(3)]) == "...aaaaa" }

test "a change replaces those that its author had seen" {
  expect letters([anns(2), bobs(5, ["ann"])]) == "..aaabbb"
  expect letters([anns(5), bobs(2, ["ann"])]) == "..bbbbbb"
  expect letters([anns(2), bobs(2, ["ann"])]) == "..bbbbbb"
}

test "concurrent changes each keep some days, in either order" {
  expect letters([anns(5), bobs(2)]) == "..bbbaaa" and letters([bobs(2), anns(5)]) == "..bbbaaa"
  expect letters([anns(2), bobs(5)]) == "..aaabbb" and letters([bobs(5), anns(2)]) == "..aaabbb"
}

test "a tie goes to the first name, in either order" {
  expect letters([anns(2), bobs(2)]) == "..aaaaaa" and letters([bobs(2), anns(2)]) == "..aaaaaa"
}

test "a change that was replaced doesn't hide one that wasn't" {
  cats = Change { origin: made_by("cat", ["ann"]), from: 1, letter: 'c' }
  expect letters([anns(6), bobs(4), cats]) == ".cccbbbb"
  expect letters([anns(6), cats, bobs(4)]) == ".cccbbbb"
}

test "a stretch lasts until the next change begins" {
  var timeline = Timeline.new<Char>('.')
  for change in [anns(5), bobs(2)] { timeline.change(change.origin, change.from, change.letter) }
  expect timeline.stretch_from(1) == Stretch { value: '.', until: 2 }
  expect timeline.stretch_from(2) == Stretch { value: 'b', until: 5 }
  expect timeline.stretch_from(9) == Stretch { value: 'a', until: none }
}
