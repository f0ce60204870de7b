// These tests run the real main on a simulated machine.
import server/scenarios { CommandResult, run_command, start_command, write_file }
import ./helpers { on_each }

const lunch = """
  devices ann
  ann: create lunch from 2027-01-04 daily at 12:00
  """

const show = "agenda 2027-01-04 2027-01-04"

const shown =
  "agenda from mon 2027-01-04 to mon 2027-01-04\n  ann\n    mon 2027-01-04 12:00 lunch\n"

fn with_tool(scene: fn()) {
  scenarios.run(main, autostart: false, files: [("in", "{lunch}\n{show}")], scene)
}

fn expect_run(input: Str, expected: CommandResult) {
  with_tool(() => { expect run_command("", input: input) == expected })
}

test "a script comes from a file or from standard input" with scenarios {
  with_tool(() => {
    expect run_command("in") == CommandResult { stdout: shown }
    expect run_command("", input: "{lunch}\n{show}") == CommandResult { stdout: shown }
    expect run_command("", input: "") == CommandResult {}
  })
}

test "a refusal is reported, and the script goes on" with scenarios {
  with_tool(() => {
    stderr = "recur: line 3: refused: no occurrence has that original date\n"
    expect run_command("", input: "{lunch}\nann: cancel lunch 2027-01-03\n{show}")
      == CommandResult { exit_code: 1, stdout: shown, stderr }
  })
}

test "nothing runs if the script can't be read" with scenarios {
  with_tool(() => {
    stderr = "recur: line 4: expected a number of ticks at the end of the line\n"
    expect run_command("", input: "{lunch}\n{show}\nwait") == CommandResult { exit_code: 2, stderr }
    expect run_command("x")
      == CommandResult { exit_code: 2, stderr: "recur: \"x\": no such file or folder\n" }

    write_file("binary", [u8(0xff)])
    expect run_command("binary")
      == CommandResult { exit_code: 2, stderr: "recur: the script isn't UTF-8\n" }
  })
}

test "the seed chooses the faults" with scenarios {
  with_tool(() => {
    input = "devices ann bob\nnetwork loss 50 duplicate 50\nwait 100\nsettle"
    expect run_command("--seed 5", input: input) == run_command("--seed 5", input: input)
    expect run_command("--seed 5", input: input).stdout != run_command("", input: input).stdout
  })
}

test "a reader that goes away ends the tool with 3" with scenarios {
  with_tool(() => {
    process = start_command("in")
    process.close_output()
    expect process.wait_for_exit(1m) == 3
  })
}

test "an ending strands what's past it, and reopening brings that back" with scenarios {
  input = """
    devices ann bob
    ann: create standup from 2027-01-04 weekly mon at 09:00
    wait 100
    bob: end standup on 2027-01-17
    ann: move standup 2027-01-18 to 2027-01-15 at 14:00
    ann: cancel standup 2027-02-01
    ann: split standup from 2027-01-25 weekly tue at 10:00
    wait 100
    agenda 2027-01-11 2027-02-07
    ann: end standup never
    wait 100
    agenda 2027-01-11 2027-02-07
    """
  stdout = on_each(["ann", "bob"], """
    agenda from mon 2027-01-11 to sun 2027-02-07
      mon 2027-01-11 09:00 standup
      stranded: mon 2027-01-18 standup, moved to fri 2027-01-15 14:00 by ann (series ended by bob)
      stranded: mon 2027-02-01 standup, canceled by ann
    agenda from mon 2027-01-11 to sun 2027-02-07
      mon 2027-01-11 09:00 standup
      fri 2027-01-15 14:00 standup, moved from mon 2027-01-18 by ann
      tue 2027-01-26 10:00 standup
      tue 2027-02-02 10:00 standup
      stranded: mon 2027-02-01 standup, canceled by ann
    """)
  expect_run(input, CommandResult { stdout })
}

test "nothing ends before it starts, and only dismissing is allowed past the end" with scenarios {
  input = """
    devices ann
    ann: create demo from 2027-01-08 weekly fri at 15:00 ends on 2027-01-07
    ann: create demo from 2027-01-08 weekly fri at 16:00 ends never
    ann: end demo on 2027-01-07
    ann: cancel demo 2027-01-15
    ann: cancel demo 2027-01-22
    ann: end demo on 2027-01-08
    ann: restore demo 2027-01-15
    ann: move demo 2027-01-29 to 2027-01-07 at 09:00
    ann: dismiss demo 2027-01-22
    agenda 2027-01-01 2027-01-31
    ann: end demo on 2027-01-29
    agenda 2027-01-01 2027-02-28
    """
  stdout = """
    agenda from fri 2027-01-01 to sun 2027-01-31
      ann
        fri 2027-01-08 16:00 demo
        stranded: fri 2027-01-15 demo, canceled by ann (series ended by ann)
    agenda from fri 2027-01-01 to sun 2027-02-28
      ann
        fri 2027-01-08 16:00 demo
        fri 2027-01-15 16:00 demo, canceled by ann
        fri 2027-01-22 16:00 demo
        fri 2027-01-29 16:00 demo

    """
  stderr = """
    recur: line 2: refused: the series starts after that date
    recur: line 4: refused: the series starts after that date
    recur: line 8: refused: no occurrence has that original date
    recur: line 9: refused: no occurrence has that original date

    """
  expect_run(input, CommandResult { exit_code: 1, stdout, stderr })
}

test "a series can be created with an ending, which outlasts a crash" with scenarios {
  input = """
    devices ann
    ann: create course from 2027-01-04 weekly mon at 18:00 ends after 3
    ann: create audit from 2027-01-05 weekly tue at 10:00 ends on 2027-01-12
    ann: create rent from 2027-01-01 monthly 31 at 08:00 ends after 2
    ann: cancel course 2027-01-11
    ann: move audit 2027-01-12 to 2027-01-20 at 11:00
    ann: crash
    ann: restart
    agenda 2027-01-01 2027-12-31
    """
  stdout = """
    agenda from fri 2027-01-01 to fri 2027-12-31
      ann
        mon 2027-01-04 18:00 course
        tue 2027-01-05 10:00 audit
        mon 2027-01-11 18:00 course, canceled by ann
        mon 2027-01-18 18:00 course
        wed 2027-01-20 11:00 audit, moved from tue 2027-01-12 by ann
        sun 2027-01-31 08:00 rent
        wed 2027-03-31 08:00 rent

    """
  expect_run(input, CommandResult { stdout })
}

test "a count follows the merged patterns" with scenarios {
  input = """
    devices ann bob
    ann: create course from 2027-01-04 weekly mon at 18:00 ends after 6
    wait 100
    bob: cancel course 2027-02-08
    ann: split course from 2027-01-18 weekly mon,thu
    wait 100
    agenda 2027-01-01 2027-03-31
    bob: change course weekly mon
    wait 100
    agenda 2027-01-25 2027-03-31
    """
  stdout = on_each(["ann", "bob"], """
    agenda from fri 2027-01-01 to wed 2027-03-31
      mon 2027-01-04 18:00 course
      mon 2027-01-11 18:00 course
      mon 2027-01-18 18:00 course
      thu 2027-01-21 18:00 course
      mon 2027-01-25 18:00 course
      thu 2027-01-28 18:00 course
      stranded: mon 2027-02-08 course, canceled by bob (series ended by ann)
    agenda from mon 2027-01-25 to wed 2027-03-31
      mon 2027-01-25 18:00 course
      mon 2027-02-01 18:00 course
      mon 2027-02-08 18:00 course, canceled by bob
    """)
  expect_run(input, CommandResult { stdout })
}

test "concurrent endings all apply" with scenarios {
  input = """
    devices ann bob cat
    ann: create sync from 2027-01-04 weekly mon at 09:00
    ann: cancel sync 2027-01-25
    ann: cancel sync 2027-02-08
    wait 100
    ann: end sync never
    bob: end sync on 2027-02-01
    cat: end sync after 3
    wait 100
    agenda 2027-01-18 2027-02-14
    bob: change sync weekly mon,wed,fri every 3
    wait 100
    agenda 2027-01-01 2027-02-14
    """
  stdout = on_each(["ann", "bob", "cat"], """
    agenda from mon 2027-01-18 to sun 2027-02-14
      mon 2027-01-18 09:00 sync
      stranded: mon 2027-01-25 sync, canceled by ann (series ended by cat)
      stranded: mon 2027-02-08 sync, canceled by ann (series ended by bob)
    agenda from fri 2027-01-01 to sun 2027-02-14
      mon 2027-01-04 09:00 sync
      wed 2027-01-06 09:00 sync
      fri 2027-01-08 09:00 sync
      stranded: mon 2027-01-25 sync, canceled by ann (series ended by cat)
      stranded: mon 2027-02-08 sync, canceled by ann
    """)
  expect_run(input, CommandResult { stdout })
}

test "a deleted series keeps its name, and can be brought back" with scenarios {
  input = """
    devices ann bob
    ann: create lunch from 2027-01-04 daily at 12:00
    wait 100
    ann: delete lunch
    bob: change lunch at 12:30
    bob: move lunch 2027-01-05 to 2027-01-05 at 13:00
    wait 100
    agenda 2027-01-04 2027-01-10
    ann: create lunch from 2027-02-01 daily at 12:00
    bob: end lunch after 2
    wait 100
    agenda 2027-01-04 2027-02-28
    """
  stdout = on_each(["ann", "bob"], """
    agenda from mon 2027-01-04 to sun 2027-01-10
      nothing scheduled
      stranded: tue 2027-01-05 lunch, moved to tue 2027-01-05 13:00 by bob (series ended by ann)
    agenda from mon 2027-01-04 to sun 2027-02-28
      mon 2027-01-04 12:30 lunch
      tue 2027-01-05 13:00 lunch, moved from tue 2027-01-05 by bob
    """)
  stderr = "recur: line 9: refused: there's already a series with that name\n"
  expect_run(input, CommandResult { exit_code: 1, stdout, stderr })
}

test "a series can end after 10000" with scenarios {
  input = """
    devices ann
    ann: create pills from 2027-01-01 daily at 08:00 ends after 10000
    agenda 2054-05-16 2054-05-25
    """
  stdout = """
    agenda from sat 2054-05-16 to mon 2054-05-25
      ann
        sat 2054-05-16 08:00 pills
        sun 2054-05-17 08:00 pills
        mon 2054-05-18 08:00 pills

    """
  expect_run(input, CommandResult { stdout })
}

test "a script with a count of 0 can't be read" with scenarios {
  input = """
    devices ann
    ann: create course from 2027-01-04 weekly mon at 18:00
    agenda 2027-01-04 2027-01-10
    ann: end course after 0
    """
  stderr = """
    recur: line 4: expected a number from 1 to 10000, but found "0"

    """
  expect_run(input, CommandResult { exit_code: 2, stderr })
}

test "a cancellation and a move are carried, which outlasts a crash" with scenarios {
  input = """
    devices ann bob
    ann: create standup from 2027-01-04 weekly mon at 09:00
    wait 100
    ann: cancel standup 2027-01-11
    ann: move standup 2027-01-18 to 2027-01-20 at 14:00
    bob: change standup weekly tue at 10:00
    wait 100
    ann: carry standup 2027-01-11 to 2027-01-12
    ann: carry standup 2027-01-18 to 2027-01-19
    ann: crash
    ann: restart
    agenda 2027-01-11 2027-01-24
    wait 100
    agenda 2027-01-11 2027-01-24
    """
  apart = """
    agenda from mon 2027-01-11 to sun 2027-01-24
      ann
        tue 2027-01-12 10:00 standup, canceled by ann
        wed 2027-01-20 14:00 standup, moved from tue 2027-01-19 by ann
      bob
        tue 2027-01-12 10:00 standup
        tue 2027-01-19 10:00 standup
        stranded: mon 2027-01-11 standup, canceled by ann
        stranded: mon 2027-01-18 standup, moved to wed 2027-01-20 14:00 by ann

    """
  stdout = apart + on_each(["ann", "bob"], """
    agenda from mon 2027-01-11 to sun 2027-01-24
      tue 2027-01-12 10:00 standup, canceled by ann
      wed 2027-01-20 14:00 standup, moved from tue 2027-01-19 by ann
    """)
  expect_run(input, CommandResult { stdout })
}

test "a carried move replaces the one shown, and can be restored" with scenarios {
  input = """
    devices ann bob
    ann: create standup from 2027-01-04 weekly mon at 09:00
    wait 100
    bob: move standup 2027-01-11 to 2027-01-13 at 14:00
    ann: change standup weekly tue
    ann: move standup 2027-01-12 to 2027-01-14 at 08:00
    wait 100
    bob: carry standup 2027-01-11 to 2027-01-12
    wait 100
    agenda 2027-01-11 2027-01-17
    ann: restore standup 2027-01-12
    wait 100
    agenda 2027-01-11 2027-01-17
    """
  stdout = on_each(["ann", "bob"], """
    agenda from mon 2027-01-11 to sun 2027-01-17
      wed 2027-01-13 14:00 standup, moved from tue 2027-01-12 by bob
    agenda from mon 2027-01-11 to sun 2027-01-17
      tue 2027-01-12 09:00 standup
    """)
  expect_run(input, CommandResult { stdout })
}

test "a carried exception doesn't return, and others' stay behind" with scenarios {
  input = """
    devices ann bob
    ann: create standup from 2027-01-04 weekly mon at 09:00
    wait 100
    ann: cancel standup 2027-01-11
    bob: move standup 2027-01-11 to 2027-01-15 at 16:00
    bob: change standup weekly tue
    wait 100
    ann: carry standup 2027-01-11 to 2027-01-12
    wait 100
    agenda 2027-01-11 2027-01-17
    bob: change standup weekly mon
    wait 100
    agenda 2027-01-11 2027-01-17
    """
  stdout = on_each(["ann", "bob"], """
    agenda from mon 2027-01-11 to sun 2027-01-17
      tue 2027-01-12 09:00 standup, canceled by ann
      stranded: mon 2027-01-11 standup, moved to fri 2027-01-15 16:00 by bob
    agenda from mon 2027-01-11 to sun 2027-01-17
      fri 2027-01-15 16:00 standup, moved from mon 2027-01-11 by bob
      stranded: tue 2027-01-12 standup, canceled by ann
    """)
  expect_run(input, CommandResult { stdout })
}

test "what an ending strands can be carried to an earlier date" with scenarios {
  input = """
    devices ann
    ann: create course from 2027-01-04 weekly mon at 18:00 ends after 4
    ann: move course 2027-01-25 to 2027-01-30 at 10:00
    ann: end course after 3
    ann: carry course 2027-01-25 to 2027-01-18
    agenda 2027-01-01 2027-02-28
    ann: end course after 4
    agenda 2027-01-01 2027-02-28
    """
  stdout = """
    agenda from fri 2027-01-01 to sun 2027-02-28
      ann
        mon 2027-01-04 18:00 course
        mon 2027-01-11 18:00 course
        sat 2027-01-30 10:00 course, moved from mon 2027-01-18 by ann
    agenda from fri 2027-01-01 to sun 2027-02-28
      ann
        mon 2027-01-04 18:00 course
        mon 2027-01-11 18:00 course
        mon 2027-01-25 18:00 course
        sat 2027-01-30 10:00 course, moved from mon 2027-01-18 by ann

    """
  expect_run(input, CommandResult { stdout })
}

test "a carry that's refused changes nothing" with scenarios {
  input = """
    devices ann bob
    ann: create standup from 2027-01-04 weekly mon at 09:00
    wait 100
    ann: cancel standup 2027-01-11
    ann: change standup weekly tue
    ann: end standup on 2027-01-19
    ann: move standup 2027-01-05 to 2027-01-06 at 11:00
    wait 100
    bob: carry standup 2027-01-11 to 2027-01-12
    ann: carry standup 2027-01-05 to 2027-01-12
    ann: carry standup 2027-01-18 to 2027-01-19
    ann: carry standup 2027-01-11 to 2027-01-11
    ann: carry standup 2027-01-11 to 2027-01-13
    ann: carry standup 2027-01-11 to 2027-01-26
    agenda 2027-01-04 2027-01-31
    """
  stdout = on_each(["ann", "bob"], """
    agenda from mon 2027-01-04 to sun 2027-01-31
      wed 2027-01-06 11:00 standup, moved from tue 2027-01-05 by ann
      tue 2027-01-12 09:00 standup
      tue 2027-01-19 09:00 standup
      stranded: mon 2027-01-11 standup, canceled by ann
    """)
  stderr = """
    recur: line 9: refused: this device has no stranded exception of its own on that date
    recur: line 10: refused: this device has no stranded exception of its own on that date
    recur: line 11: refused: this device has no stranded exception of its own on that date
    recur: line 12: refused: no occurrence has that original date
    recur: line 13: refused: no occurrence has that original date
    recur: line 14: refused: no occurrence has that original date

    """
  expect_run(input, CommandResult { exit_code: 1, stdout, stderr })
}

test "a carried exception can be stranded and carried again" with scenarios {
  input = """
    devices ann bob
    ann: create standup from 2027-01-04 weekly mon at 09:00
    wait 100
    ann: cancel standup 2027-01-11
    bob: change standup weekly tue
    wait 100
    ann: carry standup 2027-01-11 to 2027-01-12
    bob: change standup weekly wed
    wait 100
    agenda 2027-01-11 2027-01-17
    ann: carry ann/standup 2027-01-12 to 2027-01-13
    wait 100
    agenda 2027-01-11 2027-01-17
    """
  stdout = on_each(["ann", "bob"], """
    agenda from mon 2027-01-11 to sun 2027-01-17
      wed 2027-01-13 09:00 standup
      stranded: tue 2027-01-12 standup, canceled by ann
    agenda from mon 2027-01-11 to sun 2027-01-17
      wed 2027-01-13 09:00 standup, canceled by ann
    """)
  expect_run(input, CommandResult { stdout })
}

test "a carried move merges like any other" with scenarios {
  input = """
    devices ann bob
    ann: create standup from 2027-01-04 weekly mon at 09:00
    wait 100
    bob: move standup 2027-01-11 to 2027-01-13 at 14:00
    ann: change standup weekly tue
    wait 100
    bob: carry standup 2027-01-11 to 2027-01-12
    ann: move standup 2027-01-12 to 2027-01-14 at 08:00
    wait 100
    agenda 2027-01-11 2027-01-17
    ann: delete standup
    wait 100
    agenda 2027-01-11 2027-01-17
    """
  stdout = on_each(["ann", "bob"], """
    agenda from mon 2027-01-11 to sun 2027-01-17
      thu 2027-01-14 08:00 standup, moved from tue 2027-01-12 by ann
    agenda from mon 2027-01-11 to sun 2027-01-17
      nothing scheduled
      stranded: tue 2027-01-12 standup, moved to thu 2027-01-14 08:00 by ann (series ended by ann)
      stranded: tue 2027-01-12 standup, moved to wed 2027-01-13 14:00 by bob (series ended by ann)
    """)
  expect_run(input, CommandResult { stdout })
}

test "a script with a time after a carry can't be read" with scenarios {
  input = """
    devices ann
    ann: create standup from 2027-01-04 weekly mon at 09:00
    ann: carry standup 2027-01-11 to 2027-01-12
    agenda 2027-01-04 2027-01-10
    ann: carry standup 2027-01-11 to 2027-01-12 at 10:00
    """
  stderr = """
    recur: line 5: expected nothing more, but found "at"

    """
  expect_run(input, CommandResult { exit_code: 2, stderr })
}

test "a carried cancellation joins other people's, which outlast it" with scenarios {
  input = """
    devices ann bob cat
    ann: create s from 2027-01-04 weekly mon at 09:00
    ann: cancel s 2027-01-18
    ann: change s weekly tue
    wait 100
    bob: cancel s 2027-01-19
    cat: cancel s 2027-01-19
    wait 100
    ann: carry s 2027-01-18 to 2027-01-19
    ann: change s weekly wed
    wait 100
    agenda 2027-01-18 2027-01-24
    ann: carry s 2027-01-19 to 2027-01-20
    ann: change s weekly tue
    wait 100
    agenda 2027-01-18 2027-01-24
    """
  stdout = on_each(["ann", "bob", "cat"], """
    agenda from mon 2027-01-18 to sun 2027-01-24
      wed 2027-01-20 09:00 s
      stranded: tue 2027-01-19 s, canceled by ann
      stranded: tue 2027-01-19 s, canceled by bob
      stranded: tue 2027-01-19 s, canceled by cat
    agenda from mon 2027-01-18 to sun 2027-01-24
      tue 2027-01-19 09:00 s, canceled by bob
      stranded: wed 2027-01-20 s, canceled by ann
    """)
  expect_run(input, CommandResult { stdout })
}

test "an author cancels a date only once, and one restore lifts everyone's" with scenarios {
  input = """
    devices ann bob
    ann: create s from 2027-01-04 weekly mon at 09:00
    wait 100
    bob: cancel s 2027-01-11
    bob: cancel s 2027-01-18
    ann: change s weekly tue
    ann: cancel s 2027-01-19
    wait 100
    bob: carry s 2027-01-11 to 2027-01-19
    bob: carry s 2027-01-18 to 2027-01-19
    wait 100
    ann: change s weekly wed
    agenda 2027-01-18 2027-01-24
    ann: change s weekly tue
    ann: restore s 2027-01-19
    wait 100
    agenda 2027-01-18 2027-01-24
    """
  apart = """
    agenda from mon 2027-01-18 to sun 2027-01-24
      ann
        wed 2027-01-20 09:00 s
        stranded: tue 2027-01-19 s, canceled by ann
        stranded: tue 2027-01-19 s, canceled by bob
      bob
        tue 2027-01-19 09:00 s, canceled by ann

    """
  stdout = apart + on_each(["ann", "bob"], """
    agenda from mon 2027-01-18 to sun 2027-01-24
      tue 2027-01-19 09:00 s
    """)
  expect_run(input, CommandResult { stdout })
}

test "a script with a # inside a word can't be read" with scenarios {
  input = """
    devices ann
    ann: create s from 2027-01-04 weekly mon at 09:00
    agenda 2027-01-18 2027-01-24
    ann: delete s#2
    agenda 2027-01-18 2027-01-24
    """
  stderr = """
    recur: line 4: expected a word with no # in it, but found "s#2"

    """
  expect_run(input, CommandResult { exit_code: 2, stderr })
}

test "a carriage return ends a comment, and counts in a line's number" with scenarios {
  input = "#plan#2\rdevices ann\t# room#4\rann: create s from 2027-01-04 weekly mon at 09:00\r\n"
    + "# holiday\rann: cancel s 2027-01-18 #closed\n\r\r\n"
    + "ann: cancel s 2027-01-19\ragenda 2027-01-18 2027-01-24\r"
  stdout = """
    agenda from mon 2027-01-18 to sun 2027-01-24
      ann
        mon 2027-01-18 09:00 s, canceled by ann

    """
  stderr = "recur: line 8: refused: no occurrence has that original date\n"
  expect_run(input, CommandResult { exit_code: 1, stdout, stderr })
}

test "thousands of crashes are counted in plain digits" with scenarios {
  stdout = "settled at tick 2000: 4000 sent, 0 lost, 0 duplicated, 2009 crashes\n"
  expect_run("devices ann bob\nnetwork crash 50\nwait 2000\nsettle\n", CommandResult { stdout })
}

test "the widest range has what was moved to before the first day, and past the end"
    with scenarios {
  input = """
    devices ann bob
    ann: create s from 2027-01-04 weekly mon at 09:00
    ann: move s 2027-01-04 to 2026-12-30 at 08:00
    ann: move s 2027-01-11 to 2031-06-02 at 14:00
    ann: cancel s 2027-03-01
    wait 100
    ann: end s after 4
    bob: end s on 2027-12-31
    bob: split s from 2027-01-18 monthly 31
    wait 100
    agenda 0001-01-01 9999-12-31
    """
  stdout = on_each(["ann", "bob"], """
    agenda from mon 0001-01-01 to fri 9999-12-31
      wed 2026-12-30 08:00 s, moved from mon 2027-01-04 by ann
      sun 2027-01-31 09:00 s
      wed 2027-03-31 09:00 s
      mon 2031-06-02 14:00 s, moved from mon 2027-01-11 by ann
      stranded: mon 2027-03-01 s, canceled by ann
    """)
  expect_run(input, CommandResult { stdout })
}
