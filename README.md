# recur

`recur` shows how a repeating event, such as a weekly meeting, can survive being edited on several
disconnected devices. It's for people who build calendars. You give it a script in which simulated
devices edit a calendar, and they exchange their edits through losses, delays and crashes. It then
lists each device's agenda, so that you can see how the edits merged.

## Terms
- A **series** is a repeating event. Its **pattern**, such as every Monday, gives the dates on which
  it meets, and each of those meetings is an **occurrence**.
- An occurrence's **original date** is the date that the pattern gave it. Commands name an occurrence
  by that date, even after it has been moved.
- An **exception** is a cancellation or a move of one occurrence. Its **author** is the device that
  made it.
- A **split** changes a series' pattern or time from a chosen date onward, and leaves the earlier
  dates alone.
- An exception is **stranded** if its original date no longer has an occurrence, because the pattern
  changed or the series ended. It then has no effect, but every agenda lists it, and it applies again
  if its date comes back. Its author can **dismiss** it, or **carry** it to another occurrence.
- Two edits are **concurrent** if neither device had the other's edit when it made its own.

## Running it
Build the program with `stet build`, and give it a script. In this one, ann cancels two Mondays,
while bob changes the time and moves the meeting to Tuesdays from January 18:

    tmp/main <<'END'
    devices ann bob
    network loss 30 delay 4
    ann: create standup from 2027-01-04 weekly mon at 09:00
    settle
    ann: cancel standup 2027-01-11
    ann: cancel standup 2027-01-18
    bob: change standup at 10:00
    bob: split standup from 2027-01-18 weekly tue
    settle
    agenda 2027-01-04 2027-01-24
    END

It prints:

    settled at tick 9: 22 sent, 8 lost, 0 duplicated, 0 crashes
    settled at tick 15: 42 sent, 18 lost, 0 duplicated, 0 crashes
    agenda from mon 2027-01-04 to sun 2027-01-24
      ann
        mon 2027-01-04 10:00 standup
        mon 2027-01-11 10:00 standup, canceled by ann
        tue 2027-01-19 10:00 standup
        stranded: mon 2027-01-18 standup, canceled by ann
      bob
        mon 2027-01-04 10:00 standup
        mon 2027-01-11 10:00 standup, canceled by ann
        tue 2027-01-19 10:00 standup
        stranded: mon 2027-01-18 standup, canceled by ann

Each `settle` waits until the devices have the same edits, and prints the traffic so far. January 11
is still canceled at its new time. There's no longer a meeting on Monday the 18th, so ann's other
cancellation is stranded.

To run a script from a file, name it, as in `tmp/main examples/standup.txt --seed 7`. The seed chooses
the faults, so a run repeats exactly. It's 1 if you leave it out.

The program exits with 1 if a device refused a command, though the rest of the script still runs. It
exits with 2, and runs nothing, if the script or the options can't be read, and with 3 if output was
lost.

## Scripts
There's one command on each line. A line ends at a line feed, a carriage return and line feed, or a bare
carriage return, in any mix. A `#` at the start of a line or after white space begins a comment.
Anywhere else outside a comment, it makes the script unreadable.

Time only passes in `wait` and `settle`, so edits by different devices with neither between them are
concurrent.

| Command | What it does |
|-|-|
| `devices ann bob …` | Names the devices. This comes first. |
| `ann: create NAME from DATE PATTERN at TIME [ends ENDING]` | Makes a series. Without an ending, it never ends. |
| `ann: change NAME [PATTERN] [at TIME]` | Changes the whole series' pattern, time or both. |
| `ann: split NAME from DATE [PATTERN] [at TIME]` | Splits the series, by making that change from that date onward. |
| `ann: end NAME ENDING` | Shortens, extends or reopens the series. |
| `ann: delete NAME` | Ends the series with no occurrence at all. The name stays taken, and `end` brings it back. |
| `ann: move NAME DATE to DATE at TIME` | Moves the occurrence with that original date. |
| `ann: cancel NAME DATE` | Cancels the occurrence with that original date. |
| `ann: restore NAME DATE` | Undoes the move or cancellation of that occurrence. |
| `ann: dismiss NAME DATE` | Drops ann's own stranded exception. |
| `ann: carry NAME DATE to DATE` | Takes ann's own stranded exception off the first date, and puts it on the occurrence whose original date is the second. |
| `ann: offline`, `ann: online` | Disconnects or connects the device. It can still edit. |
| `ann: crash`, `ann: restart` | Stops the device, or starts it from its saved edits. |
| `network [loss P] [duplicate P] [crash P] [delay TICKS]` | Sets the faults, and turns off those that it doesn't name. If it names one twice, the later value applies. P is a percentage of messages, up to 99. A delay is up to 1,000,000 ticks. |
| `wait TICKS` | Lets the devices exchange messages for a while. |
| `settle` | Waits until the connected devices have the same edits, and prints the traffic so far, in plain digits. |
| `agenda DATE DATE` | Lists each device's occurrences from one date to the other, inclusive, and all the stranded exceptions that it has. |

A DATE is like `2027-01-31`, and a TIME like `09:30`. A PATTERN is `daily`, `weekly mon,thu` or
`monthly 15`, and may end with an interval, as in `weekly mon every 2`. If two devices each create a
`lunch`, those are two series, `ann/lunch` and `bob/lunch`.

### Endings
An ENDING is `on DATE`, `after N` or `never`, where N is from 1 to 10000. It goes by original dates,
so an occurrence that was moved past the end still takes place. One whose original date is past the end
doesn't, even if it was moved earlier.

`after N` allows the first N dates that the patterns give, across all splits, and counts even canceled
and moved ones. So a new pattern can change the last date.

An exception past the end is stranded, and its line says who ended the series:

    stranded: mon 2027-02-08 course, canceled by bob (series ended by ann)

### Carries
A carried exception replaces all the moves that the device had on the second date, and from then on is an
ordinary cancellation or move of that date. A carried move keeps the date and time that it was moved
to. A carried cancellation joins any that are there, with one for each author. The agenda names the
author who sorts first, and lists all of them if they're stranded. One `restore` lifts all that its
device has.

A `carry` is refused if the device has no stranded exception of its own on the first date, or if no
occurrence has the second as its original date. Like a `move`, it's also refused if it would move a
canceled occurrence, so `restore` that first.

## How edits merge
A split doesn't make a second series. It changes the pattern or the time from a date on, so each date
has one pattern, one time and at most one occurrence. Exceptions are kept under their original dates.

- An edit replaces only what its author had seen. The pattern, the time and the ending merge
  separately.
- Where concurrent splits overlap, the one that starts later wins from its date on. A change to the
  whole series counts as a split on its first day.
- A cancellation beats a concurrent move, and a restore that hadn't seen it.
- Concurrent endings all apply, so an occurrence exists only if every one allows it, and `never` loses
  to any other.
- Other ties go to the device whose name sorts first.

## What's proved
`stet prove` proves the rules below for every input. They share three gaps:
- They say what an edit does once it's accepted. Which commands a device accepts, and that each becomes
  the right edit on the right device, are only tested.
- The rules on carries and on exchanging edits assume that an edit's id means the same edit on every
  device. That's only tested.
- They don't rule out a panic, a long wait or running out of memory.

**Agendas**
- An agenda lists each occurrence in its range exactly once, and no others, whatever the splits. They
  go by time, then by series, then by original date.
- A pattern gives just the dates that it names, at its interval. This trusts Stet's own calendar.
- A new pattern or time applies from its date on, and replaces only what its author had seen. Which
  concurrent split or exception wins is as "How edits merge" says.
- A canceled occurrence is listed as canceled, whether a change of time or a move arrives before the
  cancellation or after it.
- An exception stays on its date until someone who had seen it undoes or replaces it, as with a
  `restore`. Only its own author can dismiss it or carry it away.
- An author who has canceled a date has a cancellation there until they dismiss it or carry it away,
  or someone who had it restores that occurrence.
- Every exception whose date has no occurrence is listed as stranded, once, whatever the range. Its
  line names its author and its series, with the creator if the name is shared.
- The `agenda` command prints a line for each of these entries under each running device's name,
  unless output is lost. An occurrence's line begins with its date, time and series. That the date
  and time are written correctly is only tested.

**Endings**
- A date has an occurrence just if the patterns give it and every ending allows it. No agenda lists
  one whose original date is past an ending, wherever it was moved to.
- An ending stays until someone who had seen it replaces it, with an `end` or a `delete`.
- A series whose only ending is `after N` has exactly N occurrences, however it's split, unless its
  patterns give fewer dates.
- An ending alters no pattern, time or exception, and the occurrences that it leaves are as they were.
  Ending an endless series and then reopening it gives back every occurrence.
- A stranded line says who ended the series just if the patterns give its date. It names the first of
  the authors whose endings rule that date out.

**Carries**
- A carry is all or nothing, whatever is lost or crashes. A device either takes the author's exception
  off the first date and puts one on the second, or does neither. Other edits can still undo either
  exception. That the new one is the same cancellation or move as the stranded one is only tested.
- A carry onto a canceled occurrence leaves it canceled.
- On the second date, a carry replaces the moves that its author had seen, and a carried cancellation
  also replaces that author's own earlier one. Everything else stays there.
- Other authors' exceptions on the first date stay there.

**Devices**
- A command that's refused, such as a `carry`, changes nothing on any device.
- A device saves each change that it accepts, and never takes an edit twice. No message, crash or
  restart removes a saved edit, or takes a device offline or online.
- A device's calendar is the result of just the edits in its log, before and after a crash.
  src/history.stet says what that result is.
- Devices with the same edits list the same occurrences and stranded exceptions, in the same order,
  in whatever order the edits came.
- When one device asks another for edits, the answer has just those that it lacked. Once it has taken
  the whole answer, however late, it has every edit that the other had when it answered.
- `settle` only ends when the connected devices have the same edits. Its line has exactly three
  commas, however large its four counts are.

## What's only tested
`stet test --scripts` runs the tests. Besides the gaps named above, these are only tested:
- The simulated network delivers an answer in the end, so every edit reaches every connected device
  and `settle` does end. Its faults and tallies are as the script asks.
- An edit's work doesn't grow with the number of other series, or with the N in `after N`. The days
  before a series' first day and past its end don't slow an agenda down.
- Dates, times and the rest of each line are written correctly.
- Scripts and options are read correctly, every command runs in turn, and the exit code is right.

In one test, random users edit on a network with every fault, and what each device prints and refuses
is compared with a slow, plain model.

## What's checked at run time
The program checks that a log is in order when it's replayed, that an edit's series exists, that a
device never creates one name twice, and that no accepted split begins before its series' first day, so
that no original date does. It would stop if any of these were false.

## Speed
These times are for five devices, unless they say otherwise. 100,000 cancellations take about 2 seconds,
in one series or in 50,000. Making 50,000 exceptions and carrying them all takes about 3, on a network
with every fault. An ending, even `after 10000`, makes little difference to edits or agendas, apart from
the two cases below that name `after`.

An agenda skips the days before a series' first day, and stops soon after its end. So five devices list
100 courses of ten lessons within 0.01 seconds, even from 0001-01-01 to 9999-12-31. It does look at each day
in between, so a series that never ends costs each device about 0.05 seconds up to 9999, however seldom
it meets.

These are slower, at sizes that the owner doesn't need:
- Splits of one series take quadratic time, and 10,000 take about 9 seconds.
- Once a series has had an `after`, a new pattern recounts the splits that come after it, which only
  remain if its author hadn't seen them. If two devices each make 3,000 interleaved splits without
  meeting, merging them takes about 2 seconds, some 7 times as long as with no ending.
- Under an `after`, an agenda counts the dates up to each exception, which is slowest for `monthly 29`,
  `30` and `31`. With 100 `monthly 31` series and 2,000 cancellations, 1,000 agendas of a month take
  2.9 seconds with `after 10000`, and 1.3 with no ending.
- An agenda looks at every exception, even those outside its range. With 100 weekly series, 3,650
  agendas of one day take 16 seconds if there are 13,000 cancellations, and 0.3 if there are none.
- A `wait` simulates every tick, even with no edits to exchange, so `wait 100000000` takes 30 seconds.
- Each crash replays the device's whole log. With `crash 5`, 10,000 edits that are each followed by
  `settle` take about 40 seconds.
- Devices ask again in every tick, and each late answer repeats all that they lacked. With
  `delay 1000000`, 10,000 edits, a `settle` and `wait 1000000` take a minute and 7 GB.
- Each edit records what its author had from every device. 1,000 devices with two edits each take
  about 20 seconds.

## Where things are
All of these are in src/, apart from test/. A file x.tests has the tests of x.stet.

| Files | What they hold |
|-|-|
| main.stet, script.stet, words.stet, driver.stet, report.stet | They read a script, run it and print the agendas. |
| network.stet | This is the simulation. It takes saving one edit to be all or nothing. |
| node.stet | These are the rules that each device follows. They use no clock, disk or network. |
| request.stet, refusals.stet | They say what a user can ask of a device, and turn that into a change or a refusal. |
| calendar.stet, series.stet, timeline.stet, endings.stet, exceptions.stet, version.stet | They merge the edits. |
| pattern.stet, month_lengths.stet, counter.stet | They give a pattern's dates, and count them for `after`. |
| history.stet, rules/ | They say what edits mean, and prove the rules on convergence, endings and carries that span several calls. Other claims are on the functions that they're about, and lemmas/ has the steps behind them. |
| model.tests, simulation.tests | These are the slow model, and the random users who are checked against it. |
| stories/, speed.tests | They test whole scripts by topic, and how the work grows. |
| test/ | These scripts run the built program on the largest inputs, and on the example above. |
