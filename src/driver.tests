// SPEC.md's three promises, and the other things that a user would notice, on a bad network.
import tasks
import ./helpers { date, jan, on_each }
import ./network { Faults }

const opening = """
  devices ann bob
  network loss 40 duplicate 20 crash 10 delay 5
  ann: create standup from 2027-01-04 weekly mon at 09:00
  settle
  """

// The agendas and refusals that these lines print after the opening.
fn output(lines: Str, seed: Int = 1) -> Text {
  parsed = script.parse("{opening}\n{lines}")
  var world = Network(parsed.devices, seed), printed = ""
  for step in parsed.steps {
    text = run(edit world, step.command) catch e { "refused: {e.message}\n" }
    if step.command is not :settle { printed.add(text) }
  }

  printed
}

// Both devices show these lines for January, once they've exchanged the edits.
fn expect_january(edits: [Str], seed: Int, lines: [Str]) {
  shown = lines.map(line => "  {line}\n").join("")
  expect output(edits.join("\n") + "\nsettle\nagenda 2027-01-01 2027-01-31", seed)
    == on_each(["ann", "bob"], "agenda from fri 2027-01-01 to sun 2027-01-31\n{shown}")
}

test "two overlapping splits never make an occurrence appear twice" (seed: Int) {
  edits = [
    "ann: split standup from 2027-01-11 at 10:00",
    "bob: split standup from 2027-01-18 weekly mon,tue at 11:00",
  ]
  expect_january(edits, seed, [
    "mon 2027-01-04 09:00 standup",
    "mon 2027-01-11 10:00 standup",
    "mon 2027-01-18 11:00 standup",
    "tue 2027-01-19 11:00 standup",
    "mon 2027-01-25 11:00 standup",
    "tue 2027-01-26 11:00 standup",
  ])
}

test "a canceled occurrence stays canceled when someone else changes the time" (seed: Int) {
  between = each("# at the same time", "settle")
  expect_january(
    ["ann: cancel standup 2027-01-11", between, "bob: change standup at 10:30"],
    seed,
    [
      "mon 2027-01-04 10:30 standup",
      "mon 2027-01-11 10:30 standup, canceled by ann",
      "mon 2027-01-18 10:30 standup",
      "mon 2027-01-25 10:30 standup",
    ],
  )
}

test "a stranded exception is listed, even outside the range" (seed: Int) {
  edits = [
    "ann: move standup 2027-01-04 to 2027-01-05 at 14:00",
    "ann: move standup 2027-01-18 to 2027-01-20 at 14:00",
    "ann: cancel standup 2028-01-03",
    "bob: split standup from 2027-01-11 monthly 15",
  ]

  expect_january(edits, seed, [
    "tue 2027-01-05 14:00 standup, moved from mon 2027-01-04 by ann",
    "fri 2027-01-15 09:00 standup",
    "stranded: mon 2027-01-18 standup, moved to wed 2027-01-20 14:00 by ann",
    "stranded: mon 2028-01-03 standup, canceled by ann",
  ])
}

test "an author can dismiss a stranded exception" (seed: Int) {
  edits = [
    "ann: cancel standup 2027-01-11",
    "bob: change standup monthly 1",
    "settle",
    "ann: dismiss standup 2027-01-11",
  ]

  expect_january(edits, seed, ["nothing scheduled"])
}

const stranded_move = """
  ann: move standup 2027-01-11 to 2027-01-13 at 14:00
  ann: change standup monthly 12
  settle
  """

test "a move is only carried onto a canceled occurrence once that's restored" {
  canceler = each("ann", "bob")
  lines = """
    {stranded_move}
    {canceler}: cancel standup 2027-01-12
    settle
    bob: crash
    ann: carry standup 2027-01-11 to 2027-01-12
    agenda 2027-01-11 2027-01-17
    ann: restore standup 2027-01-12
    ann: carry standup 2027-01-11 to 2027-01-12
    agenda 2027-01-11 2027-01-17
    """
  expect output(lines) == """
    refused: that occurrence is canceled
    agenda from mon 2027-01-11 to sun 2027-01-17
      ann
        tue 2027-01-12 09:00 standup, canceled by {canceler}
        stranded: mon 2027-01-11 standup, moved to wed 2027-01-13 14:00 by ann
      bob (down)
    agenda from mon 2027-01-11 to sun 2027-01-17
      ann
        wed 2027-01-13 14:00 standup, moved from tue 2027-01-12 by ann
      bob (down)

    """
}

test "a cancellation beats a move that's carried at the same time" (seed: Int) {
  edits = [
    stranded_move,
    "ann: carry standup 2027-01-11 to 2027-01-12",
    "bob: cancel standup 2027-01-12",
  ]
  expect_january(edits, seed, ["tue 2027-01-12 09:00 standup, canceled by bob"])
}

test "a carry outlasts a concurrent restore of its first date" (seed: Int) {
  edits = [
    stranded_move,
    "ann: carry standup 2027-01-11 to 2027-01-12",
    "bob: change standup monthly 11",
    "bob: restore standup 2027-01-11",
  ]

  expect_january(edits, seed, [
    "mon 2027-01-11 09:00 standup",
    "stranded: tue 2027-01-12 standup, moved to wed 2027-01-13 14:00 by ann",
  ])
}

test "a carry needs a running device that has the series" {
  lines = """
    {stranded_move}
    ann: carry bob/standup 2027-01-11 to 2027-01-12
    ann: crash
    ann: carry standup 2027-01-11 to 2027-01-12
    """
  expect output(lines) == "refused: this device has no such series\nrefused: the device is down\n"
}

test "no device ever shows half of a carry" (seed: Int) {
  parsed = script.parse("""
    {opening}
    {stranded_move}
    network loss 30 duplicate 20 crash 50 delay 5
    ann: carry standup 2027-01-11 to 2027-01-12
    """)
  var world = Network(parsed.devices, seed)
  for step in parsed.steps { _ = run(edit world, step.command) }

  before: List<Text> = [
    "tue 2027-01-12 09:00 standup",
    "stranded: mon 2027-01-11 standup, moved to wed 2027-01-13 14:00 by ann",
  ]
  while report.agenda(world.node(1).calendar, jan(1), jan(31)) == before { world.tick() }

  for device in 0..2 {
    expect report.agenda(world.node(device).calendar, jan(1), jan(31))
      == ["wed 2027-01-13 14:00 standup, moved from tue 2027-01-12 by ann"]
  }
}

test "what a device does offline reaches the others once it's online" (seed: Int) {
  edits = [
    "ann: cancel standup 2027-01-11",
    "settle",
    "bob: offline",
    "bob: restore standup 2027-01-11",
    "bob: cancel standup 2027-01-18",
    "wait 20",
    "bob: online",
  ]

  expect_january(edits, seed, [
    "mon 2027-01-04 09:00 standup",
    "mon 2027-01-11 09:00 standup",
    "mon 2027-01-18 09:00 standup, canceled by bob",
    "mon 2027-01-25 09:00 standup",
  ])
}

test "the network has the faults that it's given, and a wait takes as long as it says" {
  var world = Network(["ann", "bob"], 1)
  faults = Faults { loss: 1, duplicate: 2, crash: 3, delay: 4 }
  expect run(edit world, :set_faults(faults)) == "" and world.faults == faults
  expect run(edit world, :wait(7)) == "" and world.now == 7
}

test "settling prints the traffic so far" {
  var world = Network(["ann", "bob"], 1)
  world.crash(1)
  for _ in 0..5 { world.tick() }
  expect run(edit world, :settle) == "settled at tick 5: 5 sent, 4 lost, 0 duplicated, 1 crash\n"
}

test "devices differ until they've met" {
  lines = """
    bob: offline
    ann: cancel standup 2027-01-04
    wait 100
    agenda 2027-01-04 2027-01-04
    ann: crash
    ann: restore standup 2027-01-04
    agenda 2027-01-05 2027-01-05
    """
  expect output(lines) == """
    agenda from mon 2027-01-04 to mon 2027-01-04
      ann
        mon 2027-01-04 09:00 standup, canceled by ann
      bob (offline)
        mon 2027-01-04 09:00 standup
    refused: the device is down
    agenda from tue 2027-01-05 to tue 2027-01-05
      ann (down)
      bob (offline)
        nothing scheduled

    """
}

test "a device that restarts shows its own edits and those that it had received" {
  lines = """
    ann: cancel standup 2027-01-04
    settle
    bob: offline
    bob: cancel standup 2027-01-11
    bob: crash
    bob: restart
    bob: restart
    wait 100
    agenda 2027-01-04 2027-01-11
    """
  expect output(lines) == """
    refused: the device is already running
    agenda from mon 2027-01-04 to mon 2027-01-11
      ann
        mon 2027-01-04 09:00 standup, canceled by ann
        mon 2027-01-11 09:00 standup
      bob (offline)
        mon 2027-01-04 09:00 standup, canceled by ann
        mon 2027-01-11 09:00 standup, canceled by bob

    """
}

test "series with the same name are told apart by their creators" {
  lines = """
    bob: cancel lunch 2027-01-05
    ann: create lunch from 2027-01-05 daily at 12:00
    bob: create lunch from 2027-01-05 daily at 12:00
    settle
    ann: crash
    bob: cancel lunch 2027-01-05
    bob: cancel ann/lunch 2027-01-05
    agenda 2027-01-05 2027-01-05
    """
  expect output(lines) == """
    refused: this device has no such series
    refused: several series have that name, so write ann/lunch or bob/lunch
    agenda from tue 2027-01-05 to tue 2027-01-05
      ann (down)
      bob
        tue 2027-01-05 12:00 ann/lunch, canceled by bob
        tue 2027-01-05 12:00 bob/lunch

    """
}

// Runs the lines once for each of the first `count` series, with its name in place of NAME, and
// returns how many were refused.
fn run_for_series(edit world: Network, lines: Str, count: Int) -> Int {
  var refusals = 0
  for number in 0..count {
    for step in script.parse("devices ann bob\n" + lines.replace("NAME", "s{number}")).steps {
      _ = run(edit world, step.command) catch _ { refusals += 1 }
    }
  }

  refusals
}

// In a test, CPU time is a count of calls and loop passes, so it's the same on any machine. These
// edits take under 3 ms of it, and wouldn't fit in 5 if each looked through the 3,000 series.
test "an edit's work doesn't grow with the number of other series" {
  set_time_limit(120s)
  (lines, is_refused) = each(
    ("ann: create new-NAME from 2027-01-04 daily at 09:00", false),
    ("ann: create NAME from 2027-01-04 daily at 09:00", true),
    ("ann: change NAME at 10:00", false),
    ("ann: split NAME from 2027-01-11 weekly tue", false),
    ("ann: move NAME 2027-01-04 to 2027-01-05 at 10:00", false),
    ("ann: cancel NAME 2027-01-04\nann: restore ann/NAME 2027-01-04", false),
    (
      "ann: cancel NAME 2027-01-04\nann: change NAME weekly tue\nann: dismiss NAME 2027-01-04",
      false,
    ),
    (
      """
        ann: cancel NAME 2027-01-04
        ann: change NAME weekly tue
        ann: carry NAME 2027-01-04 to 2027-01-05
        """,
      false,
    ),
    ("ann: end NAME after 10000", false),
    ("ann: delete NAME", false),
    ("ann: cancel unknown-NAME 2027-01-04", true),
    ("ann: cancel NAME 2027-01-04\nsettle", false),
  )

  var crowded = Network(["ann", "bob"], 1)
  expect run_for_series(edit crowded, "ann: create NAME from 2027-01-04 daily at 09:00", 3000) == 0
  crowded.settle()

  refusals = tasks.isolated(limits: tasks.Limits { cpu: :total(5ms) }, () => {
    var world = copy crowded
    run_for_series(edit world, lines, 200)
  })

  expect refusals == if is_refused { 200 } else { 0 }
}

// These fit in the same 5 ms as the edits above. They wouldn't if one walked through 10,000 dates.
test "an edit's work doesn't grow with its series' count" {
  set_time_limit(120s)
  repeat = each("daily", "weekly fri", "monthly 29", "monthly 31 every 12")
  lines = each(
    "ann: create new-NAME from 2027-01-29 PATTERN at 09:00 ends after 10000",
    "ann: end NAME after 9999",
    "ann: change NAME PATTERN",
    "ann: split NAME from 2050-01-01 PATTERN",
    "ann: cancel NAME 2049-01-29",
  )

  var counted = Network(["ann", "bob"], 1)
  creation = "ann: create NAME from 2027-01-29 {repeat} at 09:00 ends after 10000"
  expect run_for_series(edit counted, creation, 200) == 0

  refusals = tasks.isolated(limits: tasks.Limits { cpu: :total(5ms) }, () => {
    var world = copy counted
    run_for_series(edit world, lines.replace("PATTERN", repeat), 200)
  })

  expect refusals
    == if repeat == "monthly 31 every 12" and lines.contains("cancel") { 200 } else { 0 }
}

// The limit allows a walk through a few years of days, and the range has 10,000.
test "an agenda's work doesn't grow with the days before a series, or past its end" {
  set_time_limit(120s)
  year = each("0000", "2027", "9999")
  repeat = each("daily", "weekly mon,fri every 2", "monthly 29")
  ending = each("end s after 5", "end s on {year}-06-30", "delete s")
  concurrent = each(
    "end s never",
    "end s on 9999-12-31",
    "end s after 10000",
    "end s after 1",
    "split s from 9999-12-01 daily",
    "split s from {year}-02-01 monthly 30 every 12",  // It gives no dates, so a count may not end.
    "change s daily every 5000000",
  )

  parsed = script.parse("""
    devices ann bob
    ann: create s from {year}-01-29 {repeat} at 09:00
    settle
    ann: {ending}
    bob: {concurrent}
    settle
    """)
  var world = Network(parsed.devices, 1)
  for step in parsed.steps { _ = run(edit world, step.command) }

  its_year = run(edit world, :agenda(date("{year}-01-01"), date("{year}-12-31")))
  all_time = tasks.isolated(limits: tasks.Limits { cpu: :total(2ms) }, () => {
    agendas(world, pattern.earliest, pattern.latest)
  })

  expect all_time.lines()[1..] == its_year.lines()[1..]
}
