// These tests run the real main on a simulated machine.
import server/scenarios { CommandResult, run_command, start_command, write_file }

const lunch = """
  devices ann
  ann: create lunch from 2027-01-04 daily at 12:00
  """

const show = "agenda 2027-01-04 2027-01-04"

const shown =
  "agenda from mon 2027-01-04 to mon 2027-01-04\n  ann\n    mon 2027-01-04 12:00 lunch\n"

fn with_tool(scene: fn()) {
  scenarios.run(main, autostart: false, files: [("in", "{lunch}\n{show}")], scene)
}

test "a script comes from a file or from standard input" with scenarios {
  with_tool(() => {
    expect run_command("in") == CommandResult { stdout: shown }
    expect run_command("", input: "{lunch}\n{show}") == CommandResult { stdout: shown }
    expect run_command("", input: "") == CommandResult {}
  })
}

test "a refusal is reported, and the script goes on" with scenarios {
  with_tool(() => {
    stderr = "recur: line 3: refused: no occurrence has that original date\n"
    expect run_command("", input: "{lunch}\nann: cancel lunch 2027-01-03\n{show}")
      == CommandResult { exit_code: 1, stdout: shown, stderr }
  })
}

test "nothing runs if the script can't be read" with scenarios {
  with_tool(() => {
    stderr = "recur: line 4: expected a number of ticks at the end of the line\n"
    expect run_command("", input: "{lunch}\n{show}\nwait") == CommandResult { exit_code: 2, stderr }
    expect run_command("x")
      == CommandResult { exit_code: 2, stderr: "recur: \"x\": no such file or folder\n" }

    write_file("binary", [u8(0xff)])
    expect run_command("binary")
      == CommandResult { exit_code: 2, stderr: "recur: the script isn't UTF-8\n" }
  })
}

test "the seed chooses the faults" with scenarios {
  with_tool(() => {
    input = "devices ann bob\nnetwork loss 50 duplicate 50\nwait 100\nsettle"
    expect run_command("--seed 5", input: input) == run_command("--seed 5", input: input)
    expect run_command("--seed 5", input: input).stdout != run_command("", input: input).stdout
  })
}

test "a reader that goes away ends the tool with 3" with scenarios {
  with_tool(() => {
    process = start_command("in")
    process.close_output()
    expect process.wait_for_exit(1m) == 3
  })
}
