// Random users edit on three devices that go offline and crash, on a network with every fault.
// Whatever a device has received so far, it has to show what the model says.
import random { Rng }
import ./calendar { NewSeries, SeriesId }
import ./endings { Ending }
import ./exceptions { Action, Slot }
import ./helpers { jan }
import ./model { Fact }
import ./network { Faults, Network }
import ./node { Node }
import ./pattern { Day, Pattern, Repeat, Weekday }
import ./refusals { Refusal }
import ./report
import ./request { Request, SeriesName }
import ./series { Revision }
import ./version { EditId }

// A few weeks around the end of a month, so that edits often meet.
const days = List.filled_by(20, offset => jan(22 + offset))

type World { network: Network, rng: Rng, accepted: Map<EditId, Fact> = Map() }

fn World.day(edit self) -> Day { days[@rng.below(days.size)] }

fn World.pattern(edit self) -> Pattern {
  repeat: Repeat = match @rng.below(6) {
    0 | 1 => :daily
    2 => :monthly(@rng.between(1, 31))
    else => :weekly(@rng.sample(Weekday.all, @rng.between(1, 4)))
  }

  Pattern { repeat, interval: @rng.between(1, 2) }
}

fn World.ending(edit self) -> Ending {
  match @rng.below(8) {
    0 => :deleted
    1..=3 => :endless
    4 | 5 => :after(@rng.between(1, 12))
    else => :on(@day())
  }
}

fn full_name(id: SeriesId) -> SeriesName { SeriesName { creator: id.creator, name: id.name } }

// Takes one of the device's own stranded exceptions to an occurrence, often one that has its own.
fn World.carry(edit self, running: Node) -> Request? {
  own = running.calendar.stranded()
    .filter(entry => entry.stranded.exception.id.author == running.name)
  chosen = try @rng.choice(own)
  shown = running.calendar.series[chosen.series].agenda(days[0], days[19])
  edited = shown.filter(one => one.exception is not none)
  to = (try @rng.choice(shown + edited + edited)).original
  :carry(full_name(chosen.series), chosen.stranded.original, to)
}

fn World.request(edit self, running: Node) -> Request {
  // Half are at one time, so that the order of an agenda's lines often comes down to a tie.
  minute = if @rng.below(2) == 0 { 9 * 60 } else { @rng.below(24 * 60) }
  known = running.calendar.series.keys()
  if known.is_empty() or @rng.below(20) == 0 {
    name = if @rng.below(2) == 0 { "standup" } else { "lunch" }
    first_day = days[@rng.below(4)]
    return :create(NewSeries { name, first_day, pattern: @pattern(), minute, ending: @ending() })
  }

  if @rng.below(3) == 0 and @carry(running) is some(carry) { return carry }
  id = known[@rng.below(known.size)]
  name = if @rng.below(10) == 0 { SeriesName { name: id.name } } else { full_name(id) }
  from: Day? = if @rng.below(4) == 0 { none } else { @day() }
  original = days[@rng.between(9, 12)]
  match @rng.below(15) {
    0 => :revise(name, Revision { from, minute })
    1 => :revise(name, Revision { from, pattern: @pattern() })
    2 => :revise(name, Revision { from, pattern: @pattern(), minute })
    3 | 4 => :occurrence(name, original, :cancel)
    5..=7 => :occurrence(name, original, :move(Slot { day: @day(), minute }))
    8 | 9 => :occurrence(name, original, :restore)
    10 | 11 => :end(name, @ending())
    12 => :carry(name, original, @day())
    else => :occurrence(name, original, :dismiss)
  }
}

fn ids(running: Node) -> List<EditId> { running.log.map(saved => saved.origin.id()) }

fn World.facts(self, running: Node) -> List<Fact> { ids(running).map(id => @accepted[id]) }

fn World.make(edit self, device: Size) {
  before = copy @network.node(device)
  request = @request(before)
  wanted = model.change_for(@facts(before), before.name, request)
  @network.make(device, request) catch Refusal(_) {
    expect wanted is none and @network.node(device) == before
    return
  }

  saved = @network.node(device).log[before.log.size]
  (id, change) = (saved.origin.id(), saved.change)
  expect wanted == change
  expect id.author == before.name and not @accepted.has(id)
  @accepted[id] = Fact { id, seen: Set.of(ids(before)), change }
}

fn World.step(edit self) {
  device = @rng.below(3)
  if @network.devices[device].power is :down(_) { return @network.restart(device) }
  match @rng.below(20) {
    0 => @network.crash(device)
    1 | 2 => @network.set_online(device, @rng.below(3) > 0)
    3..=7 => for _ in 0..4 { @network.tick() }
    8 => @check(device)
    else => @make(device)
  }
}

fn World.check(edit self, device: Size) {
  (first, last) = (days[@rng.below(10)], days[@rng.between(10, 19)])
  running = @network.node(device)
  expected = model.view(@facts(running), days)

  agenda = running.calendar.agenda(first, last)
  in_range = expected.entries.keys().filter(entry => first <= entry.occurrence.slot.day <= last)
  expect Set.of(agenda) == Set.of(in_range) and agenda.size == in_range.size
  expect agenda.map(entry => (entry.occurrence.slot.day, entry.occurrence.slot.minute)).is_sorted()

  stranded = running.calendar.stranded()
  expect Set.of(stranded) == expected.stranded and stranded.size == expected.stranded.size

  // The very lines that it prints, for that range and for one day, which often has nothing on it.
  for end in [last, first] {
    expect report.agenda(running.calendar, first, end)
      == model.lines(@facts(running), days, first, end)
  }
}

test "devices show what the model does, and end up with every edit and the same agenda" (
  seed: Int,
) {
  set_time_limit(120s)
  var world = World { network: Network(["ann", "bob", "cat"], seed), rng: random.stream(seed, 1) }
  world.network.faults = Faults { loss: 25, duplicate: 20, crash: 10, delay: 4 }
  for _ in 0..210 { world.step() }

  for device in 0..3 {
    if world.network.devices[device].power is :down(_) { world.network.restart(device) }
    world.network.set_online(device, true)
  }

  world.network.settle()
  world.check(0)
  anns = world.network.node(0).calendar
  for device in 0..3 {
    running = world.network.node(device)
    expect Set.of(ids(running)) == Set.of(world.accepted.keys())
    expect running.calendar.agenda(jan(1), jan(60)) == anns.agenda(jan(1), jan(60))
    expect running.calendar.stranded() == anns.stranded()
  }
}
