// SPEC.md's three promises, and the other things that a user would notice, on a bad network.
import ./helpers { jan, on_each }
import ./network { Faults }

// Runs a script's lines on a network of ann and bob, and returns the agendas and refusals.
pub fn play(edit world: Network, lines: Str) -> Text {
  var printed = ""
  for step in script.parse("devices ann bob\n{lines}").steps {
    text = run(edit world, step.command) catch e { "refused: {e.message()}\n" }
    if step.command is not :settle { printed.add(text) }
  }

  printed
}

const opening = """
  network loss 40 duplicate 20 crash 10 delay 5
  ann: create standup from 2027-01-04 weekly mon at 09:00
  settle
  """

// The agendas and refusals that these lines print after the opening.
fn output(lines: Str, seed: Int = 1) -> Text {
  var world = Network(["ann", "bob"], seed)
  play(edit world, "{opening}\n{lines}")
}

// Both devices show these lines for January, once they've exchanged the edits.
fn expect_january(edits: [Str], seed: Int, lines: [Str]) {
  shown = lines.map(line => "  {line}\n").join("")
  expect output(edits.join("\n") + "\nsettle\nagenda 2027-01-01 2027-01-31", seed)
    == on_each(["ann", "bob"], "agenda from fri 2027-01-01 to sun 2027-01-31\n{shown}")
}

test "two overlapping splits never make an occurrence appear twice" (seed: Int) {
  edits = [
    "ann: split standup from 2027-01-11 at 10:00",
    "bob: split standup from 2027-01-18 weekly mon,tue at 11:00",
  ]
  expect_january(edits, seed, [
    "mon 2027-01-04 09:00 standup",
    "mon 2027-01-11 10:00 standup",
    "mon 2027-01-18 11:00 standup",
    "tue 2027-01-19 11:00 standup",
    "mon 2027-01-25 11:00 standup",
    "tue 2027-01-26 11:00 standup",
  ])
}

test "a canceled occurrence stays canceled when someone else changes the time" (seed: Int) {
  between = each("# at the same time", "settle")
  expect_january(
    ["ann: cancel standup 2027-01-11", between, "bob: change standup at 10:30"],
    seed,
    [
      "mon 2027-01-04 10:30 standup",
      "mon 2027-01-11 10:30 standup, canceled by ann",
      "mon 2027-01-18 10:30 standup",
      "mon 2027-01-25 10:30 standup",
    ],
  )
}

test "a stranded exception is listed, even outside the range" (seed: Int) {
  edits = [
    "ann: move standup 2027-01-04 to 2027-01-05 at 14:00",
    "ann: move standup 2027-01-18 to 2027-01-20 at 14:00",
    "ann: cancel standup 2028-01-03",
    "bob: split standup from 2027-01-11 monthly 15",
  ]

  expect_january(edits, seed, [
    "tue 2027-01-05 14:00 standup, moved from mon 2027-01-04 by ann",
    "fri 2027-01-15 09:00 standup",
    "stranded: mon 2027-01-18 standup, moved to wed 2027-01-20 14:00 by ann",
    "stranded: mon 2028-01-03 standup, canceled by ann",
  ])
}

test "an author can dismiss a stranded exception" (seed: Int) {
  edits = [
    "ann: cancel standup 2027-01-11",
    "bob: change standup monthly 1",
    "settle",
    "ann: dismiss standup 2027-01-11",
  ]

  expect_january(edits, seed, ["nothing scheduled"])
}

const stranded_move = """
  ann: move standup 2027-01-11 to 2027-01-13 at 14:00
  ann: change standup monthly 12
  settle
  """

test "a move is only carried onto a canceled occurrence once that's restored" {
  canceler = each("ann", "bob")
  lines = """
    {stranded_move}
    {canceler}: cancel standup 2027-01-12
    settle
    bob: crash
    ann: carry standup 2027-01-11 to 2027-01-12
    agenda 2027-01-11 2027-01-17
    ann: restore standup 2027-01-12
    ann: carry standup 2027-01-11 to 2027-01-12
    agenda 2027-01-11 2027-01-17
    """
  expect output(lines) == """
    refused: that occurrence is canceled
    agenda from mon 2027-01-11 to sun 2027-01-17
      ann
        tue 2027-01-12 09:00 standup, canceled by {canceler}
        stranded: mon 2027-01-11 standup, moved to wed 2027-01-13 14:00 by ann
      bob (down)
    agenda from mon 2027-01-11 to sun 2027-01-17
      ann
        wed 2027-01-13 14:00 standup, moved from tue 2027-01-12 by ann
      bob (down)

    """
}

test "a cancellation beats a move that's carried at the same time" (seed: Int) {
  edits = [
    stranded_move,
    "ann: carry standup 2027-01-11 to 2027-01-12",
    "bob: cancel standup 2027-01-12",
  ]
  expect_january(edits, seed, ["tue 2027-01-12 09:00 standup, canceled by bob"])
}

test "a carry outlasts a concurrent restore of its first date" (seed: Int) {
  edits = [
    stranded_move,
    "ann: carry standup 2027-01-11 to 2027-01-12",
    "bob: change standup monthly 11",
    "bob: restore standup 2027-01-11",
  ]

  expect_january(edits, seed, [
    "mon 2027-01-11 09:00 standup",
    "stranded: tue 2027-01-12 standup, moved to wed 2027-01-13 14:00 by ann",
  ])
}

test "a carry needs a running device that has the series" {
  lines = """
    {stranded_move}
    ann: carry bob/standup 2027-01-11 to 2027-01-12
    ann: crash
    ann: carry standup 2027-01-11 to 2027-01-12
    """
  expect output(lines) == "refused: this device has no such series\nrefused: the device is down\n"
}

test "no device ever shows half of a carry" (seed: Int) {
  lines = """
    {opening}
    {stranded_move}
    network loss 30 duplicate 20 crash 50 delay 5
    ann: carry standup 2027-01-11 to 2027-01-12
    """
  var world = Network(["ann", "bob"], seed)
  expect play(edit world, lines) == ""

  before: List<Text> = [
    "tue 2027-01-12 09:00 standup",
    "stranded: mon 2027-01-11 standup, moved to wed 2027-01-13 14:00 by ann",
  ]
  while report.agenda(world.node(1).calendar, jan(1), jan(31)) == before { world.tick() }

  for device in 0..2 {
    expect report.agenda(world.node(device).calendar, jan(1), jan(31))
      == ["wed 2027-01-13 14:00 standup, moved from tue 2027-01-12 by ann"]
  }
}

test "what a device does offline reaches the others once it's online" (seed: Int) {
  edits = [
    "ann: cancel standup 2027-01-11",
    "settle",
    "bob: offline",
    "bob: restore standup 2027-01-11",
    "bob: cancel standup 2027-01-18",
    "wait 20",
    "bob: online",
  ]

  expect_january(edits, seed, [
    "mon 2027-01-04 09:00 standup",
    "mon 2027-01-11 09:00 standup",
    "mon 2027-01-18 09:00 standup, canceled by bob",
    "mon 2027-01-25 09:00 standup",
  ])
}

test "the network has the faults that it's given, and a wait takes as long as it says" {
  var world = Network(["ann", "bob"], 1)
  faults = Faults { loss: 1, duplicate: 2, crash: 3, delay: 4 }
  expect run(edit world, :set_faults(faults)) == "" and world.faults == faults
  expect run(edit world, :wait(7)) == "" and world.now == 7
}

test "settling prints the traffic so far" {
  var world = Network(["ann", "bob"], 1)
  world.crash(1)
  for _ in 0..5 { world.tick() }
  expect run(edit world, :settle) == "settled at tick 5: 5 sent, 4 lost, 0 duplicated, 1 crash\n"
}

test "devices differ until they've met" {
  lines = """
    bob: offline
    ann: cancel standup 2027-01-04
    wait 100
    agenda 2027-01-04 2027-01-04
    ann: crash
    ann: restore standup 2027-01-04
    agenda 2027-01-05 2027-01-05
    """
  expect output(lines) == """
    agenda from mon 2027-01-04 to mon 2027-01-04
      ann
        mon 2027-01-04 09:00 standup, canceled by ann
      bob (offline)
        mon 2027-01-04 09:00 standup
    refused: the device is down
    agenda from tue 2027-01-05 to tue 2027-01-05
      ann (down)
      bob (offline)
        nothing scheduled

    """
}

test "a device that restarts shows its own edits and those that it had received" {
  lines = """
    ann: cancel standup 2027-01-04
    settle
    bob: offline
    bob: cancel standup 2027-01-11
    bob: crash
    bob: restart
    bob: restart
    wait 100
    agenda 2027-01-04 2027-01-11
    """
  expect output(lines) == """
    refused: the device is already running
    agenda from mon 2027-01-04 to mon 2027-01-11
      ann
        mon 2027-01-04 09:00 standup, canceled by ann
        mon 2027-01-11 09:00 standup
      bob (offline)
        mon 2027-01-04 09:00 standup, canceled by ann
        mon 2027-01-11 09:00 standup, canceled by bob

    """
}

test "series with the same name are told apart by their creators" {
  lines = """
    bob: cancel lunch 2027-01-05
    ann: create lunch from 2027-01-05 daily at 12:00
    bob: create lunch from 2027-01-05 daily at 12:00
    settle
    ann: crash
    bob: cancel lunch 2027-01-05
    bob: cancel ann/lunch 2027-01-05
    agenda 2027-01-05 2027-01-05
    """
  expect output(lines) == """
    refused: this device has no such series
    refused: several series have that name, so write ann/lunch or bob/lunch
    agenda from tue 2027-01-05 to tue 2027-01-05
      ann (down)
      bob
        tue 2027-01-05 12:00 ann/lunch, canceled by bob
        tue 2027-01-05 12:00 bob/lunch

    """
}
