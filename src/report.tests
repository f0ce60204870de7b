import ./calendar { Change }
import ./helpers { calendar_with, jan, standup, tuesdays }
import ./series { Revision }

const bobs = SeriesId { creator: "bob", name: "standup" }
const lunch = SeriesId { creator: "bob", name: "lunch" }
const to_tuesdays = Revision { pattern: tuesdays }

test "a stranded exception is listed before, in and after the range, even an empty one" {
  known = calendar_with([standup], "cat", [
    :occurrence(standup, jan(11), :cancel),
    :revise(standup, to_tuesdays),
  ])

  (first, last, scheduled) = each(
    (5, 5, "tue 2027-01-05 09:00 standup"),
    (11, 12, "tue 2027-01-12 09:00 standup"),
    (19, 19, "tue 2027-01-19 09:00 standup"),
    (1, 3, "nothing scheduled"),
    (11, 11, "nothing scheduled"),
    (20, 21, "nothing scheduled"),
  )

  expect agenda(known, jan(first), jan(last))
    == [scheduled, "stranded: mon 2027-01-11 standup, canceled by cat"]
}

test "a stranded line names the creator only if the series shares its name" {
  known = calendar_with([standup, bobs, lunch], "cat", [
    :occurrence(bobs, jan(11), :cancel),
    :occurrence(lunch, jan(11), :cancel),
    :revise(bobs, to_tuesdays),
    :revise(lunch, to_tuesdays),
  ])

  expect agenda(known, jan(11), jan(11)) == [
    "mon 2027-01-11 09:00 ann/standup",
    "stranded: mon 2027-01-11 lunch, canceled by cat",
    "stranded: mon 2027-01-11 bob/standup, canceled by cat",
  ]
}

test "occurrences that were moved to one slot are in order of original date" {
  slot = Slot { day: jan(4), minute: 540 }
  originals = each([11, 18], [18, 11])
  moves = originals.map(day => Change.occurrence(standup, jan(day), :move(slot)))
  known = calendar_with([standup], "cat", moves)
  expect agenda(known, jan(4), jan(4)) == [
    "mon 2027-01-04 09:00 standup",
    "mon 2027-01-04 09:00 standup, moved from mon 2027-01-11 by cat",
    "mon 2027-01-04 09:00 standup, moved from mon 2027-01-18 by cat",
  ]
}
