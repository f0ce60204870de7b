// What an edit's or an agenda's work mustn't grow with. In a test, CPU time is a count of calls and
// loop passes, so these limits are the same on any machine.
import tasks
import ./driver { play }
import ./network { Network }

// Runs the lines once for each of the first `count` series, with its name in place of NAME, and
// returns how many were refused.
fn run_for_series(edit world: Network, lines: Str, count: Int) -> Int {
  var refusals = 0
  for number in 0..count {
    refusals += play(edit world, lines.replace("NAME", "s{number}")).count("refused: ")
  }

  refusals
}

// These edits take under 3 ms, and wouldn't fit in 5 if each looked through the 3,000 series.
test "an edit's work doesn't grow with the number of other series" {
  set_time_limit(120s)
  (lines, is_refused) = each(
    ("ann: create new-NAME from 2027-01-04 daily at 09:00", false),
    ("ann: create NAME from 2027-01-04 daily at 09:00", true),
    ("ann: change NAME at 10:00", false),
    ("ann: split NAME from 2027-01-11 weekly tue", false),
    ("ann: move NAME 2027-01-04 to 2027-01-05 at 10:00", false),
    ("ann: cancel NAME 2027-01-04\nann: restore ann/NAME 2027-01-04", false),
    (
      "ann: cancel NAME 2027-01-04\nann: change NAME weekly tue\nann: dismiss NAME 2027-01-04",
      false,
    ),
    (
      """
        ann: cancel NAME 2027-01-04
        ann: change NAME weekly tue
        ann: carry NAME 2027-01-04 to 2027-01-05
        """,
      false,
    ),
    ("ann: end NAME after 10000", false),
    ("ann: delete NAME", false),
    ("ann: cancel unknown-NAME 2027-01-04", true),
    ("ann: cancel NAME 2027-01-04\nsettle", false),
  )

  var crowded = Network(["ann", "bob"], 1)
  expect run_for_series(edit crowded, "ann: create NAME from 2027-01-04 daily at 09:00", 3000) == 0
  crowded.settle()

  refusals = tasks.isolated(limits: tasks.Limits { cpu: :total(5ms) }, () => {
    var world = copy crowded
    run_for_series(edit world, lines, 200)
  })

  expect refusals == if is_refused { 200 } else { 0 }
}

// These fit in the same 5 ms as the edits above. They wouldn't if one walked through 10,000 dates.
test "an edit's work doesn't grow with its series' count" {
  set_time_limit(120s)
  repeat = each("daily", "weekly fri", "monthly 29", "monthly 31 every 12")
  lines = each(
    "ann: create new-NAME from 2027-01-29 PATTERN at 09:00 ends after 10000",
    "ann: end NAME after 9999",
    "ann: change NAME PATTERN",
    "ann: split NAME from 2050-01-01 PATTERN",
    "ann: cancel NAME 2049-01-29",
  )

  var counted = Network(["ann", "bob"], 1)
  creation = "ann: create NAME from 2027-01-29 {repeat} at 09:00 ends after 10000"
  expect run_for_series(edit counted, creation, 200) == 0

  refusals = tasks.isolated(limits: tasks.Limits { cpu: :total(5ms) }, () => {
    var world = copy counted
    run_for_series(edit world, lines.replace("PATTERN", repeat), 200)
  })

  expect refusals
    == if repeat == "monthly 31 every 12" and lines.contains("cancel") { 200 } else { 0 }
}

// The limit allows a walk through a few years of days, and the range has 10,000.
test "an agenda's work doesn't grow with the days before a series, or past its end" {
  set_time_limit(120s)
  year = each("0000", "2027", "9999")
  repeat = each("daily", "weekly mon,fri every 2", "monthly 29")
  ending = each("end s after 5", "end s on {year}-06-30", "delete s")
  concurrent = each(
    "end s never",
    "end s on 9999-12-31",
    "end s after 10000",
    "end s after 1",
    "split s from 9999-12-01 daily",
    "split s from {year}-02-01 monthly 30 every 12",  // It gives no dates, so a count may not end.
    "change s daily every 5000000",
  )

  lines = """
    ann: create s from {year}-01-29 {repeat} at 09:00
    settle
    ann: {ending}
    bob: {concurrent}
    settle
    """
  var world = Network(["ann", "bob"], 1)
  expect play(edit world, lines) == ""

  its_year = play(edit world, "agenda {year}-01-01 {year}-12-31")
  all_time = tasks.isolated(limits: tasks.Limits { cpu: :total(2ms) }, () => {
    var same = copy world
    play(edit same, "agenda 0000-01-01 9999-12-31")
  })

  expect all_time.lines()[1..] == its_year.lines()[1..]
}
