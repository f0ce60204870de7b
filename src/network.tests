import ./calendar { NewSeries }
import ./helpers { new_standup }

const ann = 0
const bob = 1
const cat = 2
const stormy = Faults { loss: 40, duplicate: 30, crash: 20, delay: 8 }

fn creation(name: Str) -> Request { :create(NewSeries { ..new_standup, name }) }

// Each device has made one edit, and nothing has been sent.
fn three_devices(seed: Int = 1, faults: Faults = Faults {}) -> Network {
  var network = Network(["ann", "bob", "cat"], seed)
  network.faults = faults
  for device in [ann, bob, cat] { network.make(device, creation("series-{device}")) }
  network
}

fn Network.log_sizes(self) -> List<Int> {
  @devices.map(device => match device.power {
    :up(running) => running.log.size
    :down(saved) => saved.size
  })
}

test "every edit reaches every device, despite faults" (seed: Int) {
  var network = three_devices(seed, stormy)
  network.settle()
  expect network.log_sizes() == [3, 3, 3]
}

test "an offline device neither gives nor gets edits until it's back" {
  var network = three_devices()
  network.set_online(cat, false)
  for _ in 0..50 { network.tick() }
  expect network.log_sizes() == [2, 2, 1]

  network.set_online(cat, true)
  network.settle()
  expect network.log_sizes() == [3, 3, 3]
}

test "a device that crashed keeps its edits, and catches up once it's restarted" {
  var network = three_devices()
  expect network.restart(cat) fails :is_up
  network.crash(cat)
  expect network.crash(cat) fails :is_down
  expect network.make(cat, creation("late")) fails :is_down
  network.settle()
  expect network.log_sizes() == [2, 2, 1]

  network.restart(cat)
  network.settle()
  expect network.log_sizes() == [3, 3, 3]
}

test "a device that was offline is still offline after a restart" {
  var network = three_devices()
  network.set_online(cat, false)
  network.crash(cat)
  network.restart(cat)
  for _ in 0..50 { network.tick() }
  expect not network.devices[cat].is_online and network.log_sizes() == [2, 2, 1]
}

test "faults happen about as often as they're asked to, and a seed repeats them" {
  var network = three_devices(7, stormy), again = three_devices(7, stormy)
  for _ in 0..1000 {
    network.tick()
    again.tick()
  }

  tally = network.tally
  expect tally == again.tally
  expect 35 < tally.lost * 100 / tally.sent < 45
  expect 25 < tally.duplicated * 100 / (tally.sent - tally.lost) < 35
  expect 15 < tally.crashes * 100 / (tally.sent - tally.lost + tally.duplicated) < 25
}

test "delays slow an exchange down" {
  var quick = three_devices(), slow = three_devices(1, Faults { delay: 1000 })
  quick.settle()
  slow.settle()
  expect quick.now < 10 and slow.now > 50
}

test "delays vary, so that messages overtake each other" {
  var network = three_devices(1, Faults { delay: 3 }), waits = Set<Int>()
  for _ in 0..50 {
    network.arrivals.clear()
    network.tick()
    for due, _ in network.arrivals { waits.add(due - network.now) }
  }

  expect waits == Set.of([1, 2, 3, 4])
}

test "a device that's offline or down sends nothing, and what's sent to it is lost" {
  var network = Network(["ann", "bob"], 1)
  if each(true, false) { network.set_online(bob, false) } else { network.crash(bob) }
  for _ in 0..10 { network.tick() }
  expect network.tally.sent == 10 and network.tally.lost == 9
}

test "a crash can come at any point in a message, and the edits before it are kept" {
  var sender = Node("ann"), rng = random.new(1), kept = Set<Int>()
  for name in ["a", "b", "c"] { sender.make(creation(name)) }
  for _ in 0..100 {
    var receiver = Node("bob")
    crash_during(edit receiver, :edits(sender.log), edit rng)
    expect receiver.log == sender.log[..receiver.log.size]
    kept.add(receiver.log.size)
  }

  expect kept == Set.of([0, 1, 2, 3])
}

test "a lone device has nobody to ask" {
  var network = Network(["ann"], 1)
  network.tick()
  network.settle()
  expect network.tally.sent == 0
}
