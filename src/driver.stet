// Runs a script's commands on a simulated network.
import ./network { Device, Network }
import ./pattern { Day }
import ./report
import ./script { Command }

// Returns what the command prints, or fails with a refusals.Refusal.
pub fn run(edit world: Network, command: Command) -> Text {
  claim if command is :agenda(first, last) {
    succeeds and result == agendas(old world, first, last) and identical(world, old world)
  }

  // A command that's refused changes nothing, on any device.
  claim if fails { identical(world, old world) }

  match command {
    :agenda(first, last) => return agendas(world, first, last)
    :settle => {
      world.settle()
      return summary(world)
    }
    :wait(ticks) => for _ in 0..ticks { world.tick() }
    :set_faults(faults) => world.faults = faults
    :on(device, :make(request)) => world.make(device, request)
    :on(device, :set_online(is_online)) => world.set_online(device, is_online)
    :on(device, :crash) => world.crash(device)
    :on(device, :restart) => world.restart(device)
  }

  ""
}

fn agendas(world: Network, first: Day, last: Day) -> Text {
  // After a heading, each device has its section, and there's nothing else.
  claim result
    == heading(first, last) + world.devices.flat_map(device => section(device, first, last).bytes)

  var text = heading(first, last)
  for device in world.devices { text.add(section(device, first, last)) }
  text
}

fn heading(first: Day, last: Day) -> Text {
  "agenda from {report.day_text(first)} to {report.day_text(last)}\n"
}

fn section(device: Device, first: Day, last: Day) -> Text {
  // A device that's running has every line of its own report under its name.
  claim if device.power is :up(running) {
    result
      == "  {device.name}"
        + (if device.is_online { "\n" } else { " (offline)\n" })
        + report.agenda(running.calendar, first, last).flat_map(line => "    {line}\n".bytes)
  }

  :up(running) = device.power else return "  {device.name} (down)\n"
  var text = if device.is_online { "  {device.name}\n" } else { "  {device.name} (offline)\n" }
  for line in report.agenda(running.calendar, first, last) { text.add("    {line}\n") }
  text
}

fn summary(world: Network) -> Text {
  // Its only commas are those between the four counts, however large they are.
  claim result.bytes.count_of(',') == 3

  tally = world.tally
  messages = "{tally.sent} sent, {tally.lost} lost, {tally.duplicated} duplicated"
  noun = if tally.crashes == 1 { "crash" } else { "crashes" }
  "settled at tick {world.now}: {messages}, {tally.crashes} {noun}\n"
}
