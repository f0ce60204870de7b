import ./calendar { NewSeries }
import ./exceptions { Slot }
import ./helpers { calendar_with, daily, jan, mondays, new_standup, standup, standup_name }
import ./series { Revision }

// Meets on the 4th to the 9th, and then on Mondays. Ann has canceled the 5th and the 12th.
fn sample() -> Calendar {
  calendar_with([standup], "ann", [
    :revise(standup, Revision { pattern: daily }),
    :occurrence(standup, jan(5), :cancel),
    :occurrence(standup, jan(12), :cancel),
    :revise(standup, Revision { from: jan(10), pattern: mondays }),
  ])
}

fn refusal(known: Calendar, author: Str, request: Request) -> Refusal? {
  _ = accept(known, author, request) catch reason { return reason }
  none
}

fn refusal_on(day: Int, action: Action, author: Str = "bob") -> Refusal? {
  refusal(sample(), author, :occurrence(standup_name, jan(day), action))
}

test "a name is only used once" {
  expect refusal(sample(), "bob", :create(new_standup)) == :name_taken
  expect refusal(Calendar(), "bob", :create(new_standup)) is none
}

test "a name that several series share needs its creator" {
  bobs = SeriesId { creator: "bob", name: "standup" }
  known = calendar_with([standup, bobs], "cat", [])
  expect refusal(known, "cat", :end(standup_name, :deleted))
    == :shared_name("ann/standup or bob/standup")
  expect accept(known, "cat", :end(SeriesName { ..standup_name, creator: "bob" }, :deleted))
    == :end(bobs, :deleted)
  expect refusal(known, "cat", :end(SeriesName { ..standup_name, creator: "cat" }, :deleted))
    == :unknown_series
}

test "a split needs a series that has started" {
  expect refusal(sample(), "bob", :revise(standup_name, Revision { from: jan(4), minute: 0 }))
    is none
  early: Request = :revise(standup_name, Revision { from: jan(3), minute: 0 })
  expect refusal(sample(), "bob", early) == :before_start
  expect refusal(Calendar(), "bob", early) == :unknown_series
  expect refusal(Calendar(), "bob", :occurrence(standup_name, jan(4), :cancel)) == :unknown_series
}

test "a series can end on its first day, but not before" {
  (day, wanted) = each((3, some(Refusal.before_start)), (4, none))
  ending: Ending = :on(jan(day))
  expect refusal(sample(), "bob", :end(standup_name, ending)) == wanted
  expect refusal(Calendar(), "bob", :create(NewSeries { ..new_standup, ending })) == wanted
  expect refusal(Calendar(), "bob", :end(standup_name, ending)) == :unknown_series
}

test "only an occurrence that takes place can be moved or canceled" {
  action = each(Action.cancel, Action.move(Slot { day: jan(1), minute: 0 }))
  expect refusal_on(4, action) is none
  expect refusal_on(5, action) == :is_canceled
  expect refusal_on(13, action) == :no_occurrence
}

test "anyone can restore an occurrence, but only its author can clear a stranded exception" {
  expect refusal_on(5, :restore) is none
  expect refusal_on(4, :restore) == :nothing_to_restore
  expect refusal_on(12, :restore) == :no_occurrence
  expect refusal_on(12, :dismiss, "ann") is none
  expect refusal_on(12, :dismiss, "bob") == :nothing_stranded
  expect refusal_on(5, :dismiss, "ann") == :nothing_stranded
}

fn carrying(from: Int, to: Int) -> Request { :carry(standup_name, jan(from), jan(to)) }

test "a carry takes its author's own stranded exception to an occurrence" {
  expect refusal(sample(), "bob", carrying(12, 18)) == :nothing_stranded
  expect refusal(sample(), "ann", carrying(5, 18)) == :nothing_stranded
  expect refusal(sample(), "ann", carrying(13, 18)) == :nothing_stranded
  expect refusal(sample(), "ann", carrying(12, each(3, 12, 13))) == :no_occurrence
  expect refusal(Calendar(), "ann", carrying(12, 18)) == :unknown_series

  to = each(4, 5, 18)
  expect accept(sample(), "ann", carrying(12, to))
    == :carry(standup, Carry { from: jan(12), to: jan(to), effect: :canceled })
}

test "a move is carried as it is, but not onto a canceled occurrence" {
  slot = Slot { day: jan(1), minute: 0 }
  known = calendar_with([standup], "ann", [
    :occurrence(standup, jan(11), :cancel),
    :occurrence(standup, jan(18), :move(slot)),
    :end(standup, :after(2)),
  ])

  expect accept(known, "ann", carrying(18, 4))
    == :carry(standup, Carry { from: jan(18), to: jan(4), effect: :moved(slot) })
  expect refusal(known, "ann", carrying(18, 11)) == :is_canceled
}
