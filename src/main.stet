// buslane FILE
//
// Exits with 1 for a mistake in the street file, 2 for a wrong command line or a file that can't be
// read, and 3 if output was lost.
import cli
import io
import system
import ./line { Mistake }
import ./ranking
import ./report
import ./simulation { NeverClears, max_days }
import ./street_file

// Compares the time that people spend on a street with and without a bus lane.
data Options {
  file: cli.File,  // the street, its demand and the proposals
}

Options is cli.Cli { file as "FILE" }

fn output_for(text: Str) -> Text {
  study = street_file.read_study(text)
  comparison = ranking.compare(study.street, study.demand, study.occupancy, study.proposals)
  report.report(study, comparison)
}

fn complain(exit_code: u8, message: Str) -> u8 {
  io.report(exit_code, "buslane: {system.unquoted_line(message)}")
}

fn main() -> u8 {
  options = cli.read<Options>("buslane") catch e { return cli.report(e) }
  text = io.read_text(options.file.path()) catch e { return complain(2, "{e}") }
  output = output_for(text) catch e {
    return complain(1, match e {
      Mistake(mistake) => if mistake.line is some(line) {
        "line {line}: {mistake.message}"
      } else {
        mistake.message
      }
      NeverClears(jam) =>
        "'{jam.layout}' is still jammed after {max_days} days: check the demand, signals and stops"
    })
  }

  io.with_stdout(print => print(output)) catch e { return complain(3, "output was lost: {e}") }

  0
}
