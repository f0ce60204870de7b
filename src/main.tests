// Input, options and exit codes, with the real main on a simulated machine. The tests in stories/
// run it too, to show what the commands do.
import server/scenarios { CommandResult, run_command, start_command, write_file }
import ./helpers { on_each }

const lunch = """
  devices ann
  ann: create lunch from 2027-01-04 daily at 12:00
  """

const show = "agenda 2027-01-04 2027-01-04"

const shown =
  "agenda from mon 2027-01-04 to mon 2027-01-04\n  ann\n    mon 2027-01-04 12:00 lunch\n"

fn with_tool(scene: fn()) {
  scenarios.run(main, autostart: false, files: [("in", "{lunch}\n{show}")], scene)
}

pub fn expect_run(input: Str, expected: CommandResult) {
  with_tool(() => { expect run_command("", input: input) == expected })
}

test "a script comes from a file or from standard input" with scenarios {
  with_tool(() => {
    expect run_command("in") == CommandResult { stdout: shown }
    expect run_command("", input: "{lunch}\n{show}") == CommandResult { stdout: shown }
    expect run_command("", input: "") == CommandResult {}
  })
}

test "a carriage return ends a comment, and counts in a line's number" with scenarios {
  input = "#plan#2\rdevices ann\t# room#4\rann: create s from 2027-01-04 weekly mon at 09:00\r\n"
    + "# holiday\rann: cancel s 2027-01-18 #closed\n\r\r\n"
    + "ann: cancel s 2027-01-19\ragenda 2027-01-18 2027-01-24\r"
  stdout = """
    agenda from mon 2027-01-18 to sun 2027-01-24
      ann
        mon 2027-01-18 09:00 s, canceled by ann

    """
  stderr = "recur: line 8: refused: no occurrence has that original date\n"
  expect_run(input, CommandResult { exit_code: 1, stdout, stderr })
}

test "the seed chooses the faults" with scenarios {
  with_tool(() => {
    input = "devices ann bob\nnetwork loss 50 duplicate 50\nwait 100\nsettle"
    expect run_command("--seed 5", input: input) == run_command("--seed 5", input: input)
    expect run_command("--seed 5", input: input).stdout != run_command("", input: input).stdout
  })
}

test "a script in a file runs with a seed, on a network with every fault" with scenarios {
  plan = """
    devices ann bob
    network loss 30 duplicate 20 crash 10 delay 5
    ann: create s from 2027-01-04 weekly mon at 09:00
    wait 1000
    ann: cancel s 2027-01-11
    ann: move s 2027-01-18 to 2027-01-20 at 14:00
    bob: change s at 10:30
    wait 1000
    agenda 2027-01-04 2027-01-24
    """
  stdout = on_each(["ann", "bob"], """
    agenda from mon 2027-01-04 to sun 2027-01-24
      mon 2027-01-04 10:30 s
      mon 2027-01-11 10:30 s, canceled by ann
      wed 2027-01-20 14:00 s, moved from mon 2027-01-18 by ann
    """)
  with_tool(() => {
    write_file("plan.txt", plan)
    expect run_command("plan.txt --seed 7") == CommandResult { stdout }
  })
}

test "a network line turns off the faults that it omits, and takes the later of two values"
    with scenarios {
  input = "devices ann bob\nnetwork duplicate 50\nnetwork loss 90 loss 0\nwait 10\nsettle\n"
  stdout = "settled at tick 10: 20 sent, 0 lost, 0 duplicated, 0 crashes\n"
  expect_run(input, CommandResult { stdout })
}

test "thousands of crashes are counted in plain digits" with scenarios {
  stdout = "settled at tick 2000: 4000 sent, 0 lost, 0 duplicated, 2009 crashes\n"
  expect_run("devices ann bob\nnetwork crash 50\nwait 2000\nsettle\n", CommandResult { stdout })
}

test "a refusal is reported, and the script goes on" with scenarios {
  with_tool(() => {
    stderr = "recur: line 3: refused: no occurrence has that original date\n"
    expect run_command("", input: "{lunch}\nann: cancel lunch 2027-01-03\n{show}")
      == CommandResult { exit_code: 1, stdout: shown, stderr }
  })
}

test "nothing runs if the script can't be read" with scenarios {
  with_tool(() => {
    stderr = "recur: line 4: expected a number of ticks at the end of the line\n"
    expect run_command("", input: "{lunch}\n{show}\nwait") == CommandResult { exit_code: 2, stderr }
    expect run_command("x")
      == CommandResult { exit_code: 2, stderr: "recur: \"x\": no such file or folder\n" }

    write_file("binary", [u8(0xff)])
    expect run_command("binary")
      == CommandResult { exit_code: 2, stderr: "recur: the script isn't UTF-8\n" }
  })
}

test "a script with a # inside a word can't be read" with scenarios {
  input = """
    devices ann
    ann: create s from 2027-01-04 weekly mon at 09:00
    agenda 2027-01-18 2027-01-24
    ann: delete s#2
    agenda 2027-01-18 2027-01-24
    """
  stderr = """
    recur: line 4: expected a word with no # in it, but found "s#2"

    """
  expect_run(input, CommandResult { exit_code: 2, stderr })
}

test "a script with a count of 0 can't be read" with scenarios {
  input = """
    devices ann
    ann: create course from 2027-01-04 weekly mon at 18:00
    agenda 2027-01-04 2027-01-10
    ann: end course after 0
    """
  stderr = """
    recur: line 4: expected a number from 1 to 10000, but found "0"

    """
  expect_run(input, CommandResult { exit_code: 2, stderr })
}

test "a script with a time after a carry can't be read" with scenarios {
  input = """
    devices ann
    ann: create standup from 2027-01-04 weekly mon at 09:00
    ann: carry standup 2027-01-11 to 2027-01-12
    agenda 2027-01-04 2027-01-10
    ann: carry standup 2027-01-11 to 2027-01-12 at 10:00
    """
  stderr = """
    recur: line 5: expected nothing more, but found "at"

    """
  expect_run(input, CommandResult { exit_code: 2, stderr })
}

test "a reader that goes away ends the tool with 3" with scenarios {
  with_tool(() => {
    process = start_command("in")
    process.close_output()
    expect process.wait_for_exit(1m) == 3
  })
}
