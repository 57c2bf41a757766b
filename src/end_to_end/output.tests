// Picks out the parts of what the command prints.

pub fn tables_in(output: Str) -> Text { output.cut_text("\nQUEUES OVER TIME").0 }

// Returns the rows of the report's table that has this title.
pub fn rows_of(title: Str, output: Str) -> List<Text> {
  rest = output.cut_text("\n{title}, in ").1 else panic("the report has no such table")
  rest.cut_text("\n\n").0.lines()[2..].map(row => "{row}")
}

pub fn pictures_in(output: Str) -> Text {
  output.cut_text("\nQUEUES OVER TIME").1 else panic("the report has no pictures")
}

// Returns the name above each picture.
pub fn drawn(output: Str) -> List<Text> {
  lines = output.lines()
  var names = List<Text>()
  for i, line in lines {
    if line.starts_with("  Time  Waiting") { names.push(lines[i - 1]) }
  }

  names
}

// Returns the times of the first picture's first and last rows.
pub fn time_drawn(output: Str) -> Text {
  rows = output.cut_text("└").0.lines().filter(line => line.contains("│"))
  "{rows[0][..6].trim()} to {rows[rows.size - 1][..6].trim()}"
}
