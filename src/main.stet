// buslane FILE [--from TIME] [--to TIME] [--day NAME] [--draw NAME]...
//
// Exits with 1 for a mistake in the street file or a jam that never clears, 2 for a wrong command
// line, a file that can't be read or hours that have no bus, and 3 if output was lost.
import cli
import io
import system
import ./average { compare_days }
import ./demand { Period }
import ./jam { NeverClears }
import ./line { a_time_of_day, time_of_day }
import ./mistake { Mistake }
import ./picture
import ./ranking { Comparison, Score }
import ./report { hours_text }
import ./street_file { read_study }
import ./study { NoBusDue, Study }

// Compares the time that people spend on a street with and without a bus lane.
data Options {
  file: cli.File,    // the street, its demand and the proposals
  from: Text?,       // start with an empty street at this time of day, such as 7:30
  to: Text?,         // leave out the cars and buses that are due at this time of day or later
  day: Text?,        // run only this day of the file
  draw: List<Text>,  // draw this proposal's queues in place of the best one's; may be repeated
}

Options is cli.Cli {
  file as "FILE",
  from as "--from TIME",
  to as "--to TIME",
  day as "--day NAME",
  draw as "--draw NAME"
}

pub data NoSuchDay { name: Text }
pub data NoSuchProposal { name: Text }
data WrongHours { message: Text }

// Returns none if neither time is given.
fn read_hours(from: Text?, to: Text?) -> Period? {
  if from is none and to is none { return none }

  start = read_time("--from", from else "0:00")
  end = read_time("--to", to else "24:00")
  if end <= start {
    fail WrongHours { message: "--to has to be after --from, on a 24-hour clock" }
  }

  Period { start, end }
}

fn read_time(option: Str, word: Str) -> Size {
  time_of_day(word)
    else fail WrongHours { message: "{option}: expected {a_time_of_day}, but found '{word}'" }
}

fn scores_to_draw(comparison: Comparison, names: [Text]) -> List<Score> {
  var scores: List<Score> = [comparison.baseline]
  if names.is_empty() { scores.extend(comparison.ranked.first_items(1)) }
  for name in names {
    scores.push(
      comparison.ranked.first_where(score => score.layout.name == name)
        else fail NoSuchProposal { name }
    )
  }

  scores
}

pub fn output_for(
  text: Str,
  to_draw: [Text],
  only_day: Text? = none,
  hours: Period? = none,
) -> Text {
  var study = read_study(text)
  if hours is some(given) { study = study.during(given) }
  if only_day is some(name) {
    day = study.days.first_where(each => each.name == name) else fail NoSuchDay { name }
    return one_day(study.on(day), to_draw)
  }

  if study.days.is_empty() { one_day(study, to_draw) } else { all_days(study, to_draw) }
}

fn one_day(study: Study, to_draw: [Text]) -> Text {
  comparison = study.compare()
  pictures = picture.pictures(study, scores_to_draw(comparison, to_draw))
  "{report.report(study, comparison)}\n{pictures}"
}

// The average day chooses the layouts to draw, and they're drawn on the most common day.
fn all_days(study: Study, to_draw: [Text]) -> Text {
  average = compare_days(study)
  common = study.days.find_max_by(each => each.times) else panic("there's a day")
  day = study.days[common]
  scores = scores_to_draw(average.overall, to_draw).map(score => score.on_day(common))
  pictures = picture.pictures(study.on(day), scores, " ({day.name})")
  "{report.report_of_days(study, average)}\n{pictures}"
}

fn complain(exit_code: u8, message: Str) -> u8 {
  io.report(exit_code, "buslane: {system.unquoted_line(message)}")
}

fn main() -> u8 {
  options = cli.read<Options>("buslane", reject_repeats: true) catch e { return cli.report(e) }
  hours = read_hours(options.from, options.to) catch e { return complain(2, e.message) }
  text = io.read_text(options.file.path()) catch e { return complain(2, "{e}") }
  output = output_for(text, options.draw, options.day, hours) catch e {
    return match e {
      Mistake { line: some(line), message } => complain(1, "line {line}: {message}")
      Mistake { line: none, message } => complain(1, message)
      NeverClears(jam) => complain(1, jam.message())
      NoBusDue { hours: empty } => complain(2, "no bus is due from {hours_text(empty)}")
      NoSuchDay { name } => complain(2, "--day: there's no day named '{name}'")
      NoSuchProposal { name } => complain(2, "--draw: there's no proposal named '{name}'")
    }
  }

  io.with_stdout(print => print(output)) catch e { return complain(3, "output was lost: {e}") }

  0
}
