// Parses the scripts that drive a simulation. README.md has the language.
import ./calendar { NewSeries }
import ./endings { Count, Ending }
import ./exceptions { Minute, Slot }
import ./network { Delay, Faults, Percent, max_delay }
import ./pattern { Day }
import ./request { Request, SeriesName }
import ./series { Revision }
import ./words { Unexpected, Words, as_name }

pub type DeviceCommand = make(Request) | set_online(Bool) | crash | restart

pub type Command =
  | on(device: Size, DeviceCommand)
  | set_faults(Faults)
  | wait(ticks: Int)
  | settle
  | agenda(first: Day, last: Day)

pub data Step { line_number: Int, command: Command }
pub data Script { devices: List<Text> = [], steps: List<Step> = [] }
pub data SyntaxError { line_number: Int, message: Text }

pub fn parse(text: Str) -> Script {
  // A line may end in a bare CR, which `lines` wouldn't split at.
  with_line_feeds = text.replace("\r\n", "\n").replace("\r", "\n")
  var script = Script {}
  for index, line in with_line_feeds.lines() {
    line_number = index + 1
    {
      var words = Words(line)
      if words.is_done() { continue }
      if script.devices.is_empty() {
        script.devices = devices(edit words)
      } else {
        script.steps.push(Step { line_number, command: command(edit words, script.devices) })
      }

      words.finish()
    } catch problem {
      fail SyntaxError { line_number, message: problem.message() }
    }
  }

  script
}

fn devices(edit words: Words) -> List<Text> {
  words.keyword("devices")
  var names = List<Text>()
  while names.is_empty() or not words.is_done() {
    name =
      words.next("a new device's name", word => if names.has(word) { none } else { as_name(word) })
    names.push(name)
  }

  names
}

fn command(edit words: Words, names: [Text]) -> Command {
  if words.accept("network") { return :set_faults(faults(edit words)) }
  if words.accept("settle") { return :settle }
  if words.accept("wait") {
    return :wait(words.next("a number of ticks", word => Size.of(try word.to_int())))
  }

  if words.accept("agenda") {
    first = words.day()
    backward = words.unexpected("a last date that isn't before the first")
    last = words.day()
    if last < first { fail backward }
    return :agenda(first, last)
  }

  wanted = "network, wait, settle, agenda, or a device's name and a colon"
  device = words.next(wanted, word => names.find(try word.strip_suffix(":")))
  :on(device, device_command(edit words))
}

// A fault that isn't named is turned off.
fn faults(edit words: Words) -> Faults {
  var chosen = Faults {}
  while not words.is_done() {
    if words.accept("loss") {
      chosen.loss = percent(edit words)
    } else if words.accept("duplicate") {
      chosen.duplicate = percent(edit words)
    } else if words.accept("crash") {
      chosen.crash = percent(edit words)
    } else if words.accept("delay") {
      chosen.delay = words.next("0 to {max_delay} ticks", word => Delay.of(try word.to_int()))
    } else {
      fail words.unexpected("loss, duplicate, crash or delay")
    }
  }

  chosen
}

fn percent(edit words: Words) -> Percent {
  words.next("a percentage from 0 to 99", word => Percent.of(try word.to_int()))
}

type Verb =
  | create
  | change
  | split
  | end
  | delete
  | move
  | cancel
  | restore
  | dismiss
  | carry
  | offline
  | online
  | crash
  | restart

fn device_command(edit words: Words) -> DeviceCommand {
  wanted = "one of " + Verb.all.map(verb => verb.name).join(", ")
  request: Request = match words.next(wanted, word => Verb.from_name(word)) {
    :offline => return :set_online(false)
    :online => return :set_online(true)
    :crash => return :crash
    :restart => return :restart
    :create => :create(new_series(edit words))
    :change => :revise(series_name(edit words), revision(edit words, none))
    :split => {
      series = series_name(edit words)
      words.keyword("from")
      from = words.day()
      :revise(series, revision(edit words, from))
    }
    :end => :end(series_name(edit words), ending(edit words))
    :delete => :end(series_name(edit words), :deleted)
    :move => :occurrence(series_name(edit words), words.day(), :move(destination(edit words)))
    :cancel => :occurrence(series_name(edit words), words.day(), :cancel)
    :restore => :occurrence(series_name(edit words), words.day(), :restore)
    :dismiss => :occurrence(series_name(edit words), words.day(), :dismiss)
    :carry => {
      series = series_name(edit words)
      from = words.day()
      words.keyword("to")
      :carry(series, from, words.day())
    }
  }

  :make(request)
}

fn new_series(edit words: Words) -> NewSeries {
  name = words.next("a name for the series", as_name)
  words.keyword("from")
  first_day = words.day()
  pattern = words.pattern() else fail words.unexpected("daily, weekly or monthly")
  minute = required_time(edit words)
  if not words.accept("ends") { return NewSeries { name, first_day, pattern, minute } }
  NewSeries { name, first_day, pattern, minute, ending: ending(edit words) }
}

fn ending(edit words: Words) -> Ending {
  if words.accept("on") { return :on(words.day()) }
  if words.accept("never") { return :endless }
  if not words.accept("after") { fail words.unexpected("on, after or never") }
  :after(words.next("a number from 1 to 10000", word => Count.of(try word.to_int())))
}

fn series_name(edit words: Words) -> SeriesName {
  words.next("a series' name", word => match word.cut('/') {
    (name, none) => SeriesName { name: try as_name(name) }
    (creator, some(name)) => SeriesName { creator: try as_name(creator), name: try as_name(name) }
  })
}

fn revision(edit words: Words, from: Day?) -> Revision {
  pattern = words.pattern()
  minute = words.at_time()
  if pattern is none and minute is none {
    fail words.unexpected("daily, weekly, monthly or \"at\"")
  }

  Revision { from, pattern, minute }
}

fn destination(edit words: Words) -> Slot {
  words.keyword("to")
  Slot { day: words.day(), minute: required_time(edit words) }
}

fn required_time(edit words: Words) -> Minute {
  words.at_time() else fail words.unexpected("\"at\"")
}
