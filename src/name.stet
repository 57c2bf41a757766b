// Finds the figures that a misplaced colon may have left in a name. It goes by their form alone, so
// one that's out of range is found too. Only whole words count.
import ./day { DayPart }
import ./measures { DistanceUnit }
import ./quantity { TimeUnit }

const numeral = ascii_set("0123456789.,")
const distance_units: List<Text> = DistanceUnit.all.map(unit => "{unit.name}")
const time_units: List<Text> = TimeUnit.all.map(unit => "{unit.name}")

// Returns each stretch as a line would give it, so "1,600 to 2,050 m" is "1600 m to 2050 m".
pub fn stretches_in(name: Str) -> List<Text> { tails_of(name).filter_map(words => words.stretch()) }

pub fn day_parts_in(name: Str) -> List<Text> {
  tails_of(name).filter_map(words => words.day_part())
}

// Some of a name, from the start of a word. A name has one space between words.
type Words { rest: Str }

// Returns the name from each of its words on, as far as the next colon.
fn tails_of(name: Str) -> List<Words> {
  var tails = List<Words>()
  for piece in name.split(':') {
    var words = Words { rest: piece.trim() }
    while not words.rest.is_empty() {
      tails.push(words)
      _ = words.next()
    }
  }

  tails
}

fn Words.stretch(take self) -> Text? {
  (start, start_unit) = try @amount(distance_units)
  if @next() != "to" { return none }

  (end, some(unit)) = (try @amount(distance_units)) else return none
  "{start} {start_unit else unit} to {end} {unit}".replace(",", "")
}

fn Words.day_part(take self) -> Text? {
  kind = try DayPart.from_name(@next())
  units: List<Text> = match kind {
    :times | :capacity => []
    :cars | :riders => ["%"]
    :shift => time_units
  }

  (number, unit) = try @amount(units)
  if number.has(',') or (number.has('.') and kind is not :shift) { return none }

  match unit {
    some("%") => "{kind.name} {number}%"
    some(word) => "{kind.name} {number} {word}"
    none => if units.is_empty() { "{kind.name} {number}" } else { none }
  }
}

// Reads a number, and then one of these units if it touches the number or is the next word.
fn Words.amount(edit self, units: [Text]) -> (Text, Text?)? {
  word = @next()
  size = word.skip(0, numeral)
  (number, touching) = (word[..size], word[size..])
  if not is_number(number) { return none }

  if units.has(touching) { return (number, touching) }
  if not touching.is_empty() { return none }
  (number, if units.has(@rest.cut(' ').0) { @next() } else { none })
}

// The word is empty if none is left.
fn Words.next(edit self) -> Text {
  (word, after) = @rest.cut(' ')
  @rest = after else ""
  word
}

// Numerals make a number if there's a digit, at most one point, and commas only between thousands.
fn is_number(numerals: Str) -> Bool {
  (whole, decimals) = numerals.cut('.')
  groups = whole.split(',').list()
  numerals.bytes.any(byte => byte.is_digit())
    and (decimals else "").bytes.all(byte => byte.is_digit())
    and (groups.size == 1 or (1 <= groups[0].size <= 3 and groups[1..].all(each => each.size == 3)))
}
