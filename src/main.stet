// Exits with 0 if all is safe, 1 if a card is withheld or a clip ends short of copies or lost, 2
// for bad input, and 3 if output was lost.
import cli
import io
import system
import ./report
import ./shoot
import ./simulation
import ./timeline

// Simulates copying a shoot's camera cards to drives, and says which cards were safe to wipe.
data Options {
  file: cli.FileOrDash,  // the shoot, in JSON, or - for standard input
  seed: Int = 1,         // chooses which messages are lost and which copies are damaged
  timeline: Bool,        // first print each copy, pause and wipe as it happened
  flat: Bool,            // put a fill's clips side by side, unless their names clash
}

Options is cli.Cli { file as "SHOOT" }

fn complain(exit_code: u8, message: Str) -> u8 {
  io.report(exit_code, "safewipe: {system.unquoted_line(message)}")
}

fn main() -> u8 {
  options = cli.read<Options>("safewipe") catch e { return cli.report(e) }
  source = io.reader_or_stdin(options.file.path()).read_all() catch e { return complain(2, "{e}") }
  script = shoot.parse(source) catch e { return complain(2, e.message) }
  run = simulation.run(script, options.seed)
  events = if options.timeline { timeline.text(script.kit, run) } else { "" }
  io.write_stdout(events + report.summary(script, run, options.flat)) catch e {
    return complain(3, "the output is incomplete: {e}")
  }

  if run.is_all_clear() and run.has_every_copy(script.kit) { 0 } else { 1 }
}
