// Runs a script's commands on a simulated network.
import ./calendar { Calendar, SeriesId }
import ./network { Device, DeviceError, Network }
import ./pattern { Day }
import ./refusals { Refusal }
import ./report
import ./script { Command, DeviceCommand, SeriesName }
import ./series { Carry }

// A command that a device wouldn't take, and which changed nothing.
pub data Refused { message: Text }

// Returns what the command prints.
pub fn run(edit world: Network, command: Command) -> Text {
  claim if command is :agenda(first, last) {
    succeeds and result == agendas(old world, first, last) and identical(world, old world)
  }

  // A carry that's refused changes nothing, on any device.
  claim if command is :on(_, :carry(_, _, _)) and fails { identical(world, old world) }

  match command {
    :agenda(first, last) => return agendas(world, first, last)
    :settle => {
      world.settle()
      return summary(world)
    }
    :wait(ticks) => for _ in 0..ticks { world.tick() }
    :set_faults(faults) => world.faults = faults
    :on(device, order) => run_on(edit world, device, order) catch e {
      fail match e {
        Refused(refused) => refused
        Refusal(reason) => Refused { message: reason.message }
        DeviceError(reason) => Refused { message: reason.message }
      }
    }
  }

  ""
}

fn run_on(edit world: Network, device: Size, command: DeviceCommand) {
  match command {
    :create(new) => world.make(device, :create(new))
    :revise(name, revision) => {
      id = resolve(world.node(device).calendar, name)
      world.make(device, :revise(id, revision))
    }
    :end(name, ending) => {
      id = resolve(world.node(device).calendar, name)
      world.make(device, :end(id, ending))
    }
    :occurrence(name, original, action) => {
      id = resolve(world.node(device).calendar, name)
      world.make(device, :occurrence(id, original, action))
    }
    :carry(name, from, to) => {
      running = world.node(device)
      id = resolve(running.calendar, name)
      one = running.calendar.series.get(id) else fail Refusal.unknown_series
      effect = one.stranded_effect(running.name, from) else fail Refusal.nothing_stranded
      world.make(device, :carry(id, Carry { from, to, effect }))
    }
    :set_online(is_online) => world.set_online(device, is_online)
    :crash => world.crash(device)
    :restart => world.restart(device)
  }
}

fn resolve(known: Calendar, series: SeriesName) -> SeriesId {
  if series.creator is some(creator) { return SeriesId { creator, name: series.name } }
  match known.named(series.name) {
    [] => fail Refusal.unknown_series
    [id] => id
    several => {
      choices = several.map(id => "{id.creator}/{id.name}").sorted().join(" or ")
      fail Refused { message: "several series have that name, so write {choices}" }
    }
  }
}

fn agendas(world: Network, first: Day, last: Day) -> Text {
  // After a heading, each device has its section, and there's nothing else.
  claim result
    == heading(first, last) + world.devices.flat_map(device => section(device, first, last).bytes)

  var text = heading(first, last)
  for device in world.devices { text.add(section(device, first, last)) }
  text
}

fn heading(first: Day, last: Day) -> Text {
  "agenda from {report.day_text(first)} to {report.day_text(last)}\n"
}

fn section(device: Device, first: Day, last: Day) -> Text {
  // A device that's running has every line of its own report under its name.
  claim if device.power is :up(running) {
    result
      == "  {device.name}"
        + (if device.is_online { "\n" } else { " (offline)\n" })
        + report.agenda(running.calendar, first, last).flat_map(line => "    {line}\n".bytes)
  }

  :up(running) = device.power else return "  {device.name} (down)\n"
  var text = if device.is_online { "  {device.name}\n" } else { "  {device.name} (offline)\n" }
  for line in report.agenda(running.calendar, first, last) { text.add("    {line}\n") }
  text
}

fn summary(world: Network) -> Text {
  // Its only commas are those between the four counts, however large they are.
  claim result.bytes.count_of(',') == 3

  tally = world.tally
  messages = "{tally.sent} sent, {tally.lost} lost, {tally.duplicated} duplicated"
  noun = if tally.crashes == 1 { "crash" } else { "crashes" }
  "settled at tick {world.now}: {messages}, {tally.crashes} {noun}\n"
}
