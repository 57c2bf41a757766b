// Reads the words of one line of a street file, from left to right.
import ./demand { Period, seconds_per_day }
import ./mistake { Mistake }
import ./quantity { Quantity }

// `rest` is what hasn't been read, from the start of a word.
pub type Line { pub readonly number: Size, pub readonly rest: Str }

pub fn Line.new(number: Size, text: Str) -> Line { Line { number, rest: text.trim() } }

pub fn Line.mistake(self, message: Str) -> Mistake { Mistake { line: @number, message } }

fn Line.expected(self, what: Str) -> Mistake { Mistake.expected(@number, what, first_word(@rest)) }

const numeral = ascii_set("0123456789.")

// Returns any digits and points that the text starts with, and what follows them.
pub fn split_number(text: Str) -> (Str, Str) {
  size = text.skip(0, numeral)
  (text[..size], text[size..])
}

// A unit may touch its number, so "400m" is read as two words. The word is empty if none is left.
fn first_word(text: Str) -> Str {
  word = text.words().first() else ""
  (number, touching) = split_number(word)
  has_unit = not number.is_empty() and touching.get(0) is some(first) and first.is_letter()
  if has_unit { number } else { word }
}

fn Line.skip(edit self, bytes: Size) { @rest = @rest[bytes..].trim_start() }

fn Line.any_word(edit self) -> Text {
  word: Text = first_word(@rest)
  @skip(word.size)
  word
}

// Takes all that comes before the next space, so "400m" is one word. It's empty if none is left.
pub fn Line.whole_word(edit self) -> Text {
  word: Text = @rest.words().first() else ""
  @skip(word.size)
  word
}

// Takes the next word if `parse` accepts it.
pub fn Line.next<T: Plain>(edit self, what: Str, parse: fn(Str) -> T?) -> T {
  word = first_word(@rest)
  value = parse(word) else fail @expected(what)
  @skip(word.size)
  value
}

// Skips the next word if it's this one, and says whether it was.
pub fn Line.accept(edit self, word: Str) -> Bool {
  is_next = first_word(@rest) == word
  if is_next { @skip(word.size) }
  is_next
}

pub fn Line.word(edit self, word: Str) {
  if not @accept(word) { fail @expected("'{word}'") }
}

pub fn Line.is_finished(self) -> Bool { @rest.is_empty() }

pub fn Line.finish(self) {
  if not @is_finished() { fail @expected("the end of the line") }
}

// Returns what comes before the last colon, if there is one, and goes on after it.
pub fn Line.up_to_last_colon(edit self) -> Text? {
  (before, some(after)) = @rest.cut_last(':') else return none
  @rest = after.trim_start()
  before
}

// Reads a number that has no unit.
pub fn Line.bare_number(edit self) -> Quantity { Quantity { line: @number, number: @any_word() } }

// Reads "400 m".
pub fn Line.quantity(edit self) -> Quantity {
  Quantity { line: @number, number: @any_word(), unit: @any_word() }
}

// Reads "110%". Like any other unit, the sign needn't touch its number.
pub fn Line.percentage(edit self) -> Quantity {
  if first_word(@rest).ends_with("%") { @bare_number() } else { @quantity() }
}

pub fn Line.whole_number(edit self, low: Size, high: Size) -> Size {
  @bare_number().whole_number(low, high)
}

pub fn Line.duration(edit self, name: Str, low: Size, high: Size) -> Size {
  @quantity().duration(name, low, high)
}

// Reads "from 7:00 to 9:30".
pub fn Line.period(edit self) -> Period {
  @word("from")
  start = @next(a_time_of_day, time_of_day)
  @word("to")
  end = @next(a_time_of_day, time_of_day)
  if end <= start {
    fail @mistake("the period has to end after it starts, on a 24-hour clock")
  }

  Period { start, end }
}

pub const a_time_of_day = "a time of day from 0:00 to 24:00"

pub fn time_of_day(word: Str) -> Size? {
  (hour_digits, some(minute_digits)) = word.cut(':') else return none
  if hour_digits.size > 2 or minute_digits.size != 2 { return none }

  minute = try minute_digits.parse_digits(10)
  seconds = (try hour_digits.parse_digits(10)) * 3600 + minute * 60
  if minute < 60 and seconds <= seconds_per_day { Size.of(seconds) } else { none }
}
