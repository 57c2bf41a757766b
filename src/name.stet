// What a name may hold.
//
// Any name has to show something, and have no control character. A street's is the rest of its
// line, and has no other rule. A proposal's or a day's ends at its line's last colon, so a
// misplaced colon would quietly turn figures into a name. Two rules catch that:
// - A day's name has no colon, and a proposal's has none that's followed by a stretch.
// - A name may repeat its line's figures, but not give others. A proposal's figures are stretches,
//   and a day's are parts, such as "cars 80%".
//
// A figure in a name is checked just like one after the colon. But a name is prose, so it's meant
// to be found differently:
// - Only whole words count, between spaces or colons. So "times 7am" and "(0 to 100 m)" are none.
// - It goes by form alone. So "cars 400%" is one, though it's out of range, and "cars 87.5%" isn't.
// - A stretch may also be written as the report prints it, like "1,600 to 2,050 m". The report
//   prints no day's parts, so "capacity 1,700" isn't one.
import ./day { DayPart }
import ./line { Line, split_number }
import ./measures { DistanceUnit }
import ./mistake { Mistake }
import ./quantity { Quantity, TimeUnit }

const distance_units: List<Text> = DistanceUnit.all.map(unit => "{unit.name}")
const time_units: List<Text> = TimeUnit.all.map(unit => "{unit.name}")

pub fn read_street_name(line: Line) -> Text { checked_name(line, line.rest) }

pub fn read_proposal_name(edit line: Line) -> Text {
  name = read_to_last_colon(edit line)
  refuse_stretch_between_colons(line, name)
  name
}

pub fn read_day_name(edit line: Line) -> Text {
  name = read_to_last_colon(edit line)
  if name.has(':') {
    refuse_stretch_between_colons(line, name)  // For a day, this only chooses the message.
    fail line.mistake("a day has just one colon, after its name")
  }

  name
}

fn read_to_last_colon(edit line: Line) -> Text {
  before = line.up_to_last_colon() else fail line.mistake("expected a name and then a colon")
  checked_name(line, before)
}

// Returns the name with one space between its words.
fn checked_name(line: Line, text: Str) -> Text {
  name = text.words().list().join(" ")
  if name.is_blank() { fail line.mistake("the name is missing") }
  if name.char_list().any(c => c.is_unsafe_to_print()) {
    fail line.mistake("the name has a control character")
  }

  name
}

// In "A: 0 m to 50 m: 90 m to 200 m", the name was meant to end at the first colon. So what follows
// that is read as a line is, and is refused even if it repeats one of the line's stretches.
fn refuse_stretch_between_colons(line: Line, name: Str) {
  if name.split(':').list()[1..].any(piece => starts_with_stretch(Line(line.number, piece))) {
    fail line.mistake(
      "there's a colon after a stretch: join stretches with 'and', and give each proposal a line"
    )
  }
}

// It goes on like "400 m to 900", whatever comes after that.
fn starts_with_stretch(take words: Line) -> Bool {
  _ = words.quantity().literal_distance() catch _ { return false }
  words.accept("to") and not split_number(words.rest).0.is_empty()
}

// Refuses any of a name's figures that the line doesn't give. The rest of the line has been read.
pub fn check_figures<T: Shown>(line: Line, figures: [T], is_given: fn(T) -> Bool fails Mistake) {
  line.finish()
  for figure in figures {
    is_repeat = is_given(figure) catch e {
      fail line.mistake("the name gives '{figure}': {e.message}")
    }

    if not is_repeat {
      fail line.mistake(
        "the name gives '{figure}', which isn't after the colon: move the colon, or change the name"
      )
    }
  }
}

pub data StretchFigure { start: Quantity, end: Quantity }

pub StretchFigure is Shown {
  fn text(self) -> Text { "{@start} to {@end}" }
}

pub data DayFigure { kind: DayPart, value: Quantity }

pub DayFigure is Shown {
  fn text(self) -> Text { "{@kind.name} {@value}" }
}

pub fn stretches_in(name: Str, line_number: Size) -> List<StretchFigure> {
  tails_of(name, line_number).filter_map(words => leading_stretch(words))
}

pub fn day_parts_in(name: Str, line_number: Size) -> List<DayFigure> {
  tails_of(name, line_number).filter_map(words => leading_day_part(words))
}

// Returns the name from each of its words on, as far as the next colon.
fn tails_of(name: Str, line_number: Size) -> List<Line> {
  var tails = List<Line>()
  for piece in name.split(':') {
    var words = Line(line_number, piece)
    while not words.is_finished() {
      tails.push(words)
      _ = words.whole_word()
    }
  }

  tails
}

fn leading_stretch(take words: Line) -> StretchFigure? {
  var start = try read_quantity(edit words, distance_units, allows_commas: true)
  if words.whole_word() != "to" { return none }

  end = try read_quantity(edit words, distance_units, allows_commas: true)
  if end.unit.is_empty() { return none }
  if start.unit.is_empty() { start.unit = end.unit }
  StretchFigure { start, end }
}

fn leading_day_part(take words: Line) -> DayFigure? {
  kind = try DayPart.from_name(words.whole_word())
  units: List<Text> = match kind {
    :times | :capacity => []
    :cars | :riders => ["%"]
    :shift => time_units
  }

  value = try read_quantity(edit words, units, allows_commas: false)
  if value.unit.is_empty() and not units.is_empty() { return none }
  if value.number.has('.') and kind is not :shift { return none }
  DayFigure { kind, value: value.with_percent_sign_joined() }
}

// Reads a word that's a number, and one of these units if it touches that or is the next word.
fn read_quantity(edit words: Line, units: [Text], allows_commas: Bool) -> Quantity? {
  word = words.whole_word()
  if word.has(',') and not allows_commas { return none }

  without_commas = word.replace(",", "")
  (number, touching) = split_number(without_commas)
  if not is_number(try word.strip_suffix(touching)) { return none }
  if not touching.is_empty() and not units.has(touching) { return none }

  is_unit_next = touching.is_empty() and units.has(words.rest.cut(' ').0)
  Quantity {
    line: words.number,
    number,
    unit: if is_unit_next { words.whole_word() } else { touching },
  }
}

// Numerals make a number if there's a digit, at most one point, and commas only between thousands.
fn is_number(numerals: Str) -> Bool {
  (whole, decimals) = numerals.cut('.')
  groups = whole.split(',').list()
  numerals.bytes.any(byte => byte.is_digit())
    and (decimals else "").bytes.all(byte => byte.is_digit())
    and (groups.size == 1 or (1 <= groups[0].size <= 3 and groups[1..].all(each => each.size == 3)))
}
