// recur [SCRIPT] [--seed N]
//
// Reads a script from the named file, or from standard input if there's none, and runs it.
import cli
import io
import system
import ./driver
import ./network { Network }
import ./script { Script }

// Runs a script in which simulated devices edit repeating events offline, and lists their agendas.
data Options {
  file: cli.File?,
  seed: Int = 1,  // chooses which messages are lost, late or repeated, and when devices crash
}

Options is cli.Cli { file as "SCRIPT", seed as "--seed N" }

const some_refused: u8 = 1
const bad_input: u8 = 2
const output_lost: u8 = 3

fn complain(exit_code: u8, message: Str) -> u8 {
  io.report(exit_code, "recur: {system.unquoted_line(message)}")
}

// A command that's refused changes nothing, so the rest of the script still runs.
fn play(parsed: Script, seed: Int) -> u8 {
  // Unless output is lost, all that a command has to show is written.
  claim if succeeds {
    after driver.run(_, _) returned shown { shown.is_empty() or io.write_stdout(shown) returned _ }
  }

  var world = Network(parsed.devices, seed), exit_code: u8 = 0
  for step in parsed.steps {
    text = driver.run(edit world, step.command) catch refusal {
      exit_code = complain(some_refused, "line {step.line_number}: refused: {refusal.message()}")
      continue
    }

    if not text.is_empty() { io.write_stdout(text) }
  }

  exit_code
}

fn main() -> u8 {
  options = cli.read<Options>("recur") catch e { return cli.report(e) }
  input = io.reader_or_stdin(options.file?.path()).read_all() catch e {
    return complain(bad_input, "{e}")
  }

  text = input.utf8() else return complain(bad_input, "the script isn't UTF-8")
  parsed = script.parse(text) catch e {
    return complain(bad_input, "line {e.line_number}: {e.message}")
  }

  play(parsed, options.seed) catch e { complain(output_lost, "the output is incomplete: {e}") }
}
