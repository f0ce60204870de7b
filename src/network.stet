// Simulated devices on a simulated network. The same seed and the same calls give the same run.
import random
import ./calendar { Edit }
import ./node { Log, Message, Node }
import ./refusals { Refusal }
import ./request { Request }

// A fault that always happened would keep `settle` from ending.
pub type Percent = Int where 0 <= it <= 99

// Devices go on sending while they wait, so memory grows with the delay.
pub const max_delay = 1_000_000
pub type Delay = Int where 0 <= it <= max_delay

// Each is drawn afresh for each message.
pub data Faults {
  loss: Percent = 0,
  duplicate: Percent = 0,
  crash: Percent = 0,  // The receiver crashes partway through the message, and starts again.
  delay: Delay = 0,    // The most ticks by which a message is late.
}

pub data Tally { sent: Int = 0, lost: Int = 0, duplicated: Int = 0, crashes: Int = 0 }

pub type Power = up(Node) | down(saved: Log)
pub data Device { name: Text, power: Power, is_online: Bool = true }

spec fn Device.saved(self) -> [Frozen<Edit>] {
  match @power {
    :up(running) => running.log
    :down(saved) => saved
  }
}

// Devices are numbered by their places in `Network.devices`.
data Packet { from: Size, to: Size, message: Message }

pub type Network {
  pub readonly devices: List<Device>,
  pub faults: Faults = Faults {},
  pub readonly now: Int = 0,
  pub readonly tally: Tally = Tally {},
  arrivals: Map<Int, List<Packet>> = Map(),  // By the tick at which they're due.
  rng: random.Rng,
}
  claim every device in @devices {
    if device.power is :up(running) { running.name == device.name }
  }

  // No fault or command loses a saved edit, or gives one device another's name.
  claim every method {
    @devices.size == old @devices.size and every at, was in old @devices {
      @devices[at].name == was.name and was.saved().is_prefix_of(@devices[at].saved())
    }
  }

  // A device only goes offline or online when it's told to.
  claim every method except [set_online] {
    every at, was in old @devices { @devices.get(at)?.is_online == was.is_online }
  }

// The names have to differ, since they're what tells one device's edits from another's.
pub fn Network.new(names: [Text], seed: Int) -> Network {
  require Set.of(names).size == names.size

  devices = names.map(name => Device { name, power: :up(Node(name)) })
  Network { devices, rng: random.new(seed) }
}

pub fn Network.node(self, device: Size) -> read Node {
  :up(running) = @devices[device].power else fail Refusal.is_down
  running
}

pub fn Network.make(edit self, device: Size, request: Request) {
  claim if fails { identical(self, old self) }

  if edit @devices[device].power is :up(running) {
    running.make(request)
  } else {
    fail Refusal.is_down
  }
}

pub fn Network.set_online(edit self, device: Size, is_online: Bool) {
  claim every at, now in @devices {
    now.is_online == if at == device { is_online } else { old @devices[at].is_online }
  }

  @devices[device].is_online = is_online
}

// The device loses all but its log, and stays down until it's restarted.
pub fn Network.crash(edit self, device: Size) {
  @devices[device].power = :down(@node(device).log)
  @tally.crashes += 1
}

pub fn Network.restart(edit self, device: Size) {
  edit chosen = @devices[device]
  :down(saved) = chosen.power else fail Refusal.is_up
  chosen.power = :up(Node.recover(chosen.name, saved))
}

// The messages that are due arrive, and then each connected device asks another for news.
pub fn Network.tick(edit self) {
  @now += 1
  for packet in take @arrivals.swap_remove(@now) else [] { @deliver(packet) }

  count = @devices.size
  if count < 2 { return }
  for from in 0..count {
    message = @devices[from].connected()?.ask() else continue
    @send(Packet { from, to: (from + @rng.between(1, count - 1)) % count, message })
  }
}

// Runs until the devices that are up and online all have the same edits.
pub fn Network.settle(edit self) {
  claim @is_level()

  while not @is_settled() { @tick() }
}

spec fn Network.is_level(self) -> Bool {
  every a in @devices, b in @devices {
    if a.is_online and b.is_online and a.power is :up(one) and b.power is :up(two) {
      one.version == two.version
    }
  }
}

fn Network.is_settled(self) -> Bool {
  claim if result { @is_level() }

  versions = @devices.filter_map(device => device.connected()?.version)
  prove every device in @devices {
    if device.is_online and device.power is :up(running) {
      any version in versions { identical(version, running.version) }
    }
  }

  versions.all(version => version == versions[0])
}

fn Device.connected(self) -> read Node? {
  if @is_online and @power is :up(running) { running } else { none }
}

fn Network.happens(edit self, chance: Percent) -> Bool { @rng.below(100) < chance }

fn Network.send(edit self, take packet: Packet) {
  @tally.sent += 1
  if @happens(@faults.loss) {
    @tally.lost += 1
    return
  }

  if @happens(@faults.duplicate) {
    @tally.duplicated += 1
    @schedule(packet)
  }

  @schedule(packet)
}

fn Network.schedule(edit self, take packet: Packet) {
  due = @now + 1 + @rng.between(0, @faults.delay)
  @arrivals.get_or_insert(due, []).push(packet)
}

fn Network.deliver(edit self, packet: Packet) {
  crashes = @happens(@faults.crash)
  edit device = @devices[packet.to]
  if device.is_online and edit device.power is :up(receiver) {
    if crashes {
      crash_during(edit receiver, packet.message, edit @rng)
      @tally.crashes += 1
    } else if receiver.receive(packet.message) is some(message) {
      @send(Packet { from: packet.to, to: packet.from, message })
    }
  } else {
    @tally.lost += 1
  }
}

// The receiver saves some of the message's edits at most, and answers nothing.
fn crash_during(edit receiver: Node, message: Message, edit rng: random.Rng) {
  // It starts again from its log. No test can tell, since it then shows what it did before.
  claim any Node.recover() returned recovered { identical(receiver, recovered) }

  if message is :edits(offered) {
    _ = receiver.receive(:edits(offered[..rng.between(0, offered.size)]))
  }

  receiver = Node.recover(receiver.name, receiver.log)
}
