import ./helpers { daily, jan, standup_name }

fn parsed(line: Str) -> Command { parse("devices ann bob\n{line}").steps[0].command }

fn anns(request: Request) -> Command { :on(0, :make(request)) }

fn complaint(text: Str) -> Text {
  _ = parse(text) catch e { return "{e.line_number}: {e.message}" }
  "none"
}

fn complaint_at(line: Str) -> Text { complaint("devices ann bob\n{line}") }

test "blank lines and comments count as lines" {
  expect parse("# hello\n\ndevices ann bob\r\nsettle # now\n")
    == Script { devices: ["ann", "bob"], steps: [Step { line_number: 4, command: :settle }] }
  expect parse("") == Script {}
}

test "edits" {
  new = NewSeries { name: "standup", first_day: jan(4), pattern: daily, minute: 540 }
  expect parsed("bob: create standup from 2027-01-04 daily at 09:00") == :on(1, :make(:create(new)))

  expect parsed("ann: change standup at 00:05")
    == anns(:revise(standup_name, Revision { minute: 5 }))
  expect parsed("ann: split standup from 2027-01-11 daily")
    == anns(:revise(standup_name, Revision { from: jan(11), pattern: daily }))
  expect parsed("ann: move standup 2027-01-11 to 2027-01-12 at 01:00")
    == anns(:occurrence(standup_name, jan(11), :move(Slot { day: jan(12), minute: 60 })))
  expect parsed("ann: cancel bob/standup 2027-01-11")
    == anns(:occurrence(SeriesName { creator: "bob", name: "standup" }, jan(11), :cancel))
}

test "a carry has two dates, and nothing after them" {
  start = "ann: carry standup 2027-01-11"
  expect parsed("{start} to 2027-01-05") == anns(:carry(standup_name, jan(11), jan(5)))
  expect complaint_at("{start} 2027-01-12") == `2: expected "to", but found "2027-01-12"`
  expect complaint_at("{start} to")
    == "2: expected a date such as 2027-01-31 at the end of the line"
  expect complaint_at("{start} to 2027-01-12 at 10:00")
    == `2: expected nothing more, but found "at"`
}

test "endings" {
  (words, wanted) = each(
    ("on 2027-01-11", Ending.on(jan(11))),
    ("after 1", Ending.after(1)),
    ("after 10000", Ending.after(10_000)),
    ("never", Ending.endless),
  )
  expect parsed("ann: end standup {words}") == anns(:end(standup_name, wanted))
  expect parsed("ann: create standup from 2027-01-04 daily at 09:00 ends {words}")
      is :on(0, :make(:create(new)))
    and new.ending == wanted
  expect parsed("ann: delete standup") == anns(:end(standup_name, :deleted))
}

test "a mistake in an ending is reported" {
  start = each("ann: end standup", "ann: create standup from 2027-01-04 daily at 09:00 ends")
  expect complaint_at(start) == "2: expected on, after or never at the end of the line"
  expect complaint_at("{start} on 2027-02-30")
    == `2: expected a date such as 2027-01-31, but found "2027-02-30"`
  expect complaint_at("{start} never again") == `2: expected nothing more, but found "again"`
  for count in ["0", "-1", "10001", "1.5", "ten", "99999999999999999999"] {
    expect complaint_at("{start} after {count}")
      == "2: expected a number from 1 to 10000, but found \"{count}\""
  }
}

test "the network and the agenda" {
  expect parsed("network delay 4 loss 1 crash 3 duplicate 2")
    == :set_faults(Faults { loss: 1, duplicate: 2, crash: 3, delay: 4 })
  expect parsed("network") == :set_faults(Faults {})
  expect parsed("wait 7") == :wait(7)
  expect parsed("agenda 2027-01-04 2027-01-04") == :agenda(jan(4), jan(4))
}

test "a mistake is reported with its line" {
  expect complaint("settle") == `1: expected "devices", but found "settle"`
  expect complaint("devices") == "1: expected a new device's name at the end of the line"
  expect complaint("devices ann ann") == `1: expected a new device's name, but found "ann"`
  expect complaint_at("settle down") == `2: expected nothing more, but found "down"`
  expect complaint_at("network loss 100")
    == `2: expected a percentage from 0 to 99, but found "100"`
  expect complaint_at("wait -1") == `2: expected a number of ticks, but found "-1"`
  expect complaint_at("agenda 2027-01-05 2027-01-04")
    == `2: expected a last date that isn't before the first, but found "2027-01-04"`
  expect complaint_at("cat: crash")
    == `2: expected network, wait, settle, agenda, or a device's name and a colon, but found "cat:"`
  expect complaint_at("ann: change standup")
    == `2: expected daily, weekly, monthly or "at" at the end of the line`
  expect complaint_at("ann: create lunch from 2027-01-04 at 12:00")
    == `2: expected daily, weekly or monthly, but found "at"`
  expect complaint_at("ann: move lunch 2027-01-04 to 2027-01-05")
    == `2: expected "at" at the end of the line`
}

test "a line with any word replaced is parsed or rejected" (position: u8, word: Text) {
  var line =
    "ann: split a/b from 2027-01-11 weekly mon,tue every 2 at 09:00".words().map(w => copy w)
  line[Int(position) % line.size] = word
  _ = complaint_at(line.join(" "))
}

const every_command = """
  devices ann bob
  network loss 10 duplicate 20 crash 30 delay 40
  ann: create lunch from 2027-01-04 weekly mon,thu every 12 at 12:00 ends after 10
  ann: change ann/lunch monthly 15
  ann: split lunch from 2027-01-11 daily at 13:00
  ann: end lunch on 2027-12-31
  ann: delete lunch
  ann: move lunch 2027-01-11 to 2027-01-12 at 14:00
  ann: cancel lunch 2027-01-11
  ann: restore lunch 2027-01-11
  ann: dismiss lunch 2027-01-11
  ann: carry lunch 2027-01-11 to 2027-01-12
  bob: offline
  bob: online
  bob: crash
  bob: restart
  wait 100
  settle
  agenda 2027-01-01 2027-01-31
  """

test "a # begins a comment where a word could begin, and is a mistake anywhere else" {
  space = each(" ", "\t", "\u{c}")
  rest = each("#", "#2", "# now", "#a#b #c")
  var earlier = ""
  for index, line in every_command.replace(" ", space).lines() {
    for at in 0..=line.size {
      without = earlier + line[..at]
      marked = without + rest + line[at..]
      if at > 0 and not without.ends_with(space) {
        expect complaint(marked).starts_with("{index + 1}: expected a word with no # in it")
      } else if complaint(without) == "none" {
        expect parse(marked) == parse(without)
      } else {
        expect complaint(marked) == complaint(without)
      }
    }

    earlier.add("{line}\n")
  }
}

test "a name is read whole or not at all" (drawn: Char) {
  for char in [drawn] + "#;%!\\\"'\u{b}\u{85}\u{a0}\u{2028}\u{feff}".char_list() {
    if char is ' ' | '\t' | '\u{c}' | '\r' | '\n' { continue }
    for name in ["a{char}", "a{char}b", "a{char}#b"] {
      script = parse("devices {name} bob") catch _ { continue }
      expect script.devices == [name, "bob"]
    }
  }
}

table Line  | content: Str   | is_command: Bool {
  empty     | ""             | false
  blank     | " \t"          | false
  comment   | "# wait 1"     | false
  command   | "settle"       | true
  commented | "settle # now" | true
}

table LineEnd | content: Str {
  lf          | "\n"
  cr_lf       | "\r\n"
  cr          | "\r"
}

test "every command is read, with its line's number, however the lines end" (
  lines: List<(LineEnd, Line)>,
) {
  var text = each("", "\u{feff}") + "# plan" + each(LineEnd.all).content + "devices ann"
  var line_number = 2, steps = List<Step>()
  for (end, line) in lines {
    completes_cr_lf = text.ends_with("\r") and end is :lf
    if not completes_cr_lf { line_number += 1 }
    text.add(end.content + line.content)
    if line.is_command { steps.push(Step { line_number, command: :settle }) }
  }

  expect parse(text) == Script { devices: ["ann"], steps }
  expect complaint(text + each("\r", "\r\n", " \n") + "wait")
    == "{line_number + 1}: expected a number of ticks at the end of the line"
}
