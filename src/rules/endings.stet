// The proofs that `after N` gives N occurrences, and that an ending loses nothing. Nothing here
// runs.
import ../endings { Ending }
import ../pattern { Day }
import ../series { Series }
import ../version { Origin }

// A series whose only ending is `after N` has N occurrences, however it's split, unless its
// patterns give fewer dates. With `pattern.latest + 1` for `day`, that's all the occurrences that
// it ever has.
pub proof fn has_its_count(one: Series, count: Int, day: Int) {
  require one.ends.size == 1, one.ends[0].ending is :after(limit) and limit == count
  require pattern.earliest <= day <= pattern.latest + 1
  decreases day - pattern.earliest
  claim range_list(pattern.earliest, day).count(n => Day.of(n) is some(date) and one.has_date(date))
    == min(count, one.slow_count_before(day))

  if pattern.earliest < day { has_its_count(one, count, day - 1) }
}

// Lifting an ending gives back every occurrence as it was.
pub fn end_and_reopen(edit one: Series, ender: Origin, ending: Ending, reopener: Origin) {
  proved require one.ends.is_empty(), reopener.seen.has(ender.id())
  claim every day: Day { one.occurrence(day) == (old one).occurrence(day) }

  one.end(ender, ending)
  one.end(reopener, :endless)
}
