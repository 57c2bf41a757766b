// buslane FILE [--draw NAME]...
//
// Exits with 1 for a mistake in the street file, 2 for a wrong command line or a file that can't be
// read, and 3 if output was lost.
import cli
import io
import system
import ./line { Mistake }
import ./picture
import ./ranking { Comparison, Score }
import ./report
import ./simulation { NeverClears, max_days }
import ./street_file

// Compares the time that people spend on a street with and without a bus lane.
data Options {
  file: cli.File,    // the street, its demand and the proposals
  draw: List<Text>,  // draw this proposal's queues in place of the best one's; may be repeated
}

Options is cli.Cli { file as "FILE", draw as "--draw NAME" }

data NoSuchProposal { name: Text }

fn scores_to_draw(comparison: Comparison, names: [Text]) -> List<Score> {
  var scores: List<Score> = [comparison.baseline]
  if names.is_empty() { scores.extend(comparison.ranked.first_items(1)) }
  for name in names {
    scores.push(
      comparison.ranked.first_where(score => score.layout.name == name)
        else fail NoSuchProposal { name }
    )
  }

  scores
}

fn output_for(text: Str, to_draw: [Text]) -> Text {
  study = street_file.read_study(text)
  comparison = ranking.compare(study.street, study.demand, study.weights, study.proposals)
  pictures = picture.pictures(study, scores_to_draw(comparison, to_draw))
  "{report.report(study, comparison)}\n{pictures}"
}

fn complain(exit_code: u8, message: Str) -> u8 {
  io.report(exit_code, "buslane: {system.unquoted_line(message)}")
}

fn main() -> u8 {
  options = cli.read<Options>("buslane") catch e { return cli.report(e) }
  text = io.read_text(options.file.path()) catch e { return complain(2, "{e}") }
  output = output_for(text, options.draw) catch e {
    return match e {
      Mistake { line: some(line), message } => complain(1, "line {line}: {message}")
      Mistake { line: none, message } => complain(1, message)
      NeverClears { layout } => complain(1, "'{layout}' is still jammed after {max_days} days")
      NoSuchProposal { name } => complain(2, "--draw: there's no proposal named '{name}'")
    }
  }

  io.with_stdout(print => print(output)) catch e { return complain(3, "output was lost: {e}") }

  0
}
