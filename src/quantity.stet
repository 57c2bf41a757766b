// Works out the value of a number that's written in a street file, and checks its range.
import ./measures { Distance, DistanceUnit, SpeedLimit }
import ./mistake { Mistake }
import ./ranking { Occupancy, Percent, max_percent }

// A number and its unit as they're written on this line, before either has been checked. A word
// that's missing is empty.
pub data Quantity { line: Size, number: Text, unit: Text = "" }

pub Quantity is Shown {
  fn text(self) -> Text {
    if @unit.is_empty() { @number } else { "{@number} {@unit}" }
  }
}

pub table TimeUnit | seconds: Int {
  s                | 1
  min              | 60
}

type Amount = Decimal(3)

const digit = ascii_set("0123456789")

pub fn Quantity.mistake(self, message: Str) -> Mistake { Mistake { line: @line, message } }

fn Quantity.wrong_number(self, what: Str) -> Mistake { Mistake.expected(@line, what, @number) }

fn Quantity.wrong_unit(self, what: Str) -> Mistake { Mistake.expected(@line, what, @unit) }

pub fn Quantity.whole_number(self, low: Size, high: Size) -> Size {
  if @number.parse_digits(10) is some(number) and low <= number <= high { return number }
  fail @wrong_number("a whole number from {low} to {high}")
}

// The sign is either the end of the number's word, or the unit.
pub fn Quantity.percent(self) -> Percent {
  percent = parse_percent(@number.trim_suffix("%"))
    else fail @wrong_number("a whole percentage from 0% to {max_percent}%")
  if not @number.ends_with("%") and @unit != "%" { fail @wrong_unit("'%'") }
  percent
}

// Turns "80 %" into "80%", and leaves any other quantity as it is.
pub fn Quantity.with_percent_sign_joined(take self) -> Quantity {
  if @unit == "%" { Quantity { line: @line, number: "{@number}%" } } else { self }
}

fn parse_percent(digits: Str) -> Percent? { Percent.of(try digits.parse_digits(10)) }

pub fn Quantity.occupancy(self) -> Occupancy {
  parse_occupancy(@number)
    else fail @wrong_number("the people in a car, from 1 to 10, such as 1.25")
}

fn parse_occupancy(number: Str) -> Occupancy? {
  amount = try Amount.read(number)
  if amount.units % 10 == 0 { Occupancy.of(amount.units / 10) } else { none }
}

// Returns the thousandths of a number such as 2.5. They fit in 32 bits.
fn Quantity.thousandths(self, what: Str) -> Int {
  amount = Amount.read(@number) else fail @wrong_number(what)
  Int(u32.of(amount.units) else fail @wrong_number(what))
}

pub fn Quantity.distance_with_unit(self) -> (Distance, DistanceUnit) {
  if @may_mean_thousands() {
    fail @mistake(
      "a distance in m or ft has at most two decimals: write thousands with no separator, as in 1400 m"
    )
  }

  @literal_distance()
}

// It's like "1.400 m", which is how many people write 1400 m.
fn Quantity.may_mean_thousands(self) -> Bool {
  decimals = @number.cut('.').1 else return false
  decimals.skip(0, digit) >= 3 and @unit is "m" | "ft"
}

// This takes "1.400 m" at its word, as 1.4 m.
pub fn Quantity.literal_distance(self) -> (Distance, DistanceUnit) {
  amount = @thousandths("a distance, such as 400 m")
  unit = DistanceUnit.from_name(@unit) else fail @wrong_unit("m, km, ft or mi")
  distance = Distance.of(amount * unit.micrometers / 1000)
    else fail @mistake("a distance can be at most 100 km")
  (distance, unit)
}

pub fn Quantity.speed(self) -> SpeedLimit {
  amount = @thousandths("a speed, such as 40 km/h")
  unit: DistanceUnit = match @unit {
    "km/h" => :km
    "mph" => :mi
    else => fail @wrong_unit("km/h or mph")
  }

  SpeedLimit.of(amount * unit.micrometers / 1000)
    else fail @mistake("the speed has to be from 5 to 130 km/h")
}

// Returns the seconds of a length of time.
pub fn Quantity.duration(self, name: Str, low: Size, high: Size) -> Size {
  amount = @thousandths("a time, such as 30 s or 5 min")
  unit = TimeUnit.from_name(@unit) else fail @wrong_unit("s or min")
  ms = amount * unit.seconds
  if ms % 1000 != 0 or not (low <= ms / 1000 <= high) {
    fail @mistake("the {name} has to be a whole number of seconds from {low} to {high}")
  }

  ms / 1000
}
