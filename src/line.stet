// Reads the words of one line of a street file, from left to right. Each number's range is checked
// here, where it comes in.
import ./demand { Period, seconds_per_day }
import ./measures { Distance, DistanceUnit, SpeedLimit }
import ./ranking { Occupancy, Percent, max_percent }

// `line` is none if the mistake is that a line is missing.
pub data Mistake { line: Size?, message: Text }

// `rest` is the end of `text` that hasn't been read, from the start of a word.
pub type Line { pub readonly number: Size, text: Str, rest: Str }

type Amount = Decimal(3)

pub fn Line.new(number: Size, text: Str) -> Line {
  Line { number, text: text.trim(), rest: text.trim() }
}

// A unit may touch its number, so "400m" is read as two words.
fn first_word(text: Str) -> Str? {
  word = try text.words().first()
  digits = word.skip(0, numeral)
  if digits > 0 and digits < word.size and word[digits].is_letter() { word[..digits] } else { word }
}

const digit = ascii_set("0123456789")
const numeral = ascii_set("0123456789.")

pub fn Line.mistake(self, message: Str) -> Mistake { Mistake { line: @number, message } }

fn Line.expected(self, what: Str) -> Mistake {
  found = if first_word(@rest) is some(word) { "found '{word}'" } else { "the line ends" }
  @mistake("expected {what}, but {found}")
}

// Takes the next word if `parse` accepts it.
pub fn Line.next<T: Plain>(edit self, what: Str, parse: fn(Str) -> T?) -> T {
  word = first_word(@rest) else fail @expected(what)
  value = parse(word) else fail @expected(what)
  @skip(word.size)
  value
}

// Skips the next word if it's this one, and says whether it was.
pub fn Line.accept(edit self, word: Str) -> Bool {
  is_next = first_word(@rest) is some(next) and next == word
  if is_next { @skip(word.size) }
  is_next
}

fn Line.skip(edit self, bytes: Size) { @rest = @rest[bytes..].trim_start() }

pub fn Line.word(edit self, word: Str) {
  if not @accept(word) { fail @expected("'{word}'") }
}

pub fn Line.is_finished(self) -> Bool { @rest.is_empty() }

pub fn Line.finish(self) {
  if not @is_finished() { fail @expected("the end of the line") }
}

// Returns all that follows the line's keyword.
pub fn Line.rest_as_name(self) -> Text { @checked_name(after_keyword(@text)) }

// Reads what's between the line's keyword and its last colon.
pub fn Line.name_before_colon(edit self) -> Text {
  (before, some(after)) =
    after_keyword(@text).cut_last(':') else fail @mistake("expected a name and then a colon")
  name = @checked_name(before)
  if name.split(':').list()[1..].any(part => Line(@number, part).starts_with_stretch()) {
    fail @mistake(
      "there's a colon after a stretch: join stretches with 'and', and give each proposal a line"
    )
  }

  self = Line(@number, after)
  name
}

// It goes on like "400 m to 900", whatever comes after that.
fn Line.starts_with_stretch(take self) -> Bool {
  _ = @any_distance() catch _ { return false }
  @accept("to") and @rest.skip(0, numeral) > 0
}

fn after_keyword(text: Str) -> Str {
  keyword = first_word(text) else panic("a line starts with its keyword")
  text[keyword.size..]
}

fn Line.checked_name(self, text: Str) -> Text {
  name = text.words().list().join(" ")
  if name.is_blank() { fail @mistake("the name is missing") }
  if name.char_list().any(c => c.is_unsafe_to_print()) {
    fail @mistake("the name has a control character")
  }

  name
}

pub fn Line.whole_number(edit self, low: Size, high: Size) -> Size {
  @next("a whole number from {low} to {high}", word => {
    number = try word.parse_digits(10)
    if low <= number <= high { Size.of(number) } else { none }
  })
}

// Reads "110%". Like a unit, the sign needn't touch its number.
pub fn Line.percent(edit self) -> Percent {
  has_sign = first_word(@rest) is some(first) and first.ends_with("%")
  percent = @next("a whole percentage from 0% to {max_percent}%", word => {
    Percent.of(try word.trim_suffix("%").parse_digits(10))
  })

  if not has_sign { @word("%") }
  percent
}

// Reads a number such as 2.5, and returns its thousandths. They fit in 32 bits.
fn Line.thousandths(edit self, what: Str) -> Int {
  Int(@next(what, word => u32.of((try Amount.read(word)).units)))
}

pub fn Line.distance_with_unit(edit self) -> (Distance, DistanceUnit) {
  if @may_mean_thousands() {
    fail @mistake(
      "a distance in m or ft has at most two decimals: write thousands with no separator, as in 1400 m"
    )
  }

  @any_distance()
}

// It goes on like "1.400 m", which is how many people write 1400 m.
fn Line.may_mean_thousands(take self) -> Bool {
  number = first_word(@rest) else return false
  decimals = number.cut('.').1 else return false
  @skip(number.size)
  decimals.skip(0, digit) >= 3 and (@accept("m") or @accept("ft"))
}

fn Line.any_distance(edit self) -> (Distance, DistanceUnit) {
  amount = @thousandths("a distance, such as 400 m")
  unit = @next("m, km, ft or mi", word => DistanceUnit.from_name(word))
  distance = Distance.of(amount * unit.micrometers / 1000)
    else fail @mistake("a distance can be at most 100 km")
  (distance, unit)
}

pub fn Line.speed(edit self) -> SpeedLimit {
  amount = @thousandths("a speed, such as 40 km/h")
  unit: DistanceUnit = @next("km/h or mph", word => match word {
    "km/h" => DistanceUnit.km
    "mph" => DistanceUnit.mi
    else => none
  })

  SpeedLimit.of(amount * unit.micrometers / 1000)
    else fail @mistake("the speed has to be from 5 to 130 km/h")
}

pub table TimeUnit | seconds: Int {
  s                | 1
  min              | 60
}

// Reads a length of time, and returns its seconds.
pub fn Line.duration(edit self, name: Str, low: Size, high: Size) -> Size {
  amount = @thousandths("a time, such as 30 s or 5 min")
  ms = amount * @next("s or min", word => TimeUnit.from_name(word)).seconds
  if ms % 1000 != 0 or not (low <= ms / 1000 <= high) {
    fail @mistake("the {name} has to be a whole number of seconds from {low} to {high}")
  }

  ms / 1000
}

pub fn Line.occupancy(edit self) -> Occupancy {
  @next("the people in a car, from 1 to 10, such as 1.25", word => {
    amount = try Amount.read(word)
    if amount.units % 10 == 0 { Occupancy.of(amount.units / 10) } else { none }
  })
}

// Reads "from 7:00 to 9:30".
pub fn Line.period(edit self) -> Period {
  @word("from")
  start = @next(a_time_of_day, time_of_day)
  @word("to")
  end = @next(a_time_of_day, time_of_day)
  if end <= start {
    fail @mistake("the period has to end after it starts, on a 24-hour clock")
  }

  Period { start, end }
}

pub const a_time_of_day = "a time of day from 0:00 to 24:00"

pub fn time_of_day(word: Str) -> Size? {
  (hour_digits, some(minute_digits)) = word.cut(':') else return none
  if hour_digits.size > 2 or minute_digits.size != 2 { return none }

  minute = try minute_digits.parse_digits(10)
  seconds = (try hour_digits.parse_digits(10)) * 3600 + minute * 60
  if minute < 60 and seconds <= seconds_per_day { Size.of(seconds) } else { none }
}
