// Reads a whole line with `reader`, and returns what it read, or else the mistake.
fn reading<T: Shown>(text: Str, reader: fn(edit Line) -> T fails Mistake) -> Text {
  var line = Line(1, text)
  {
    value = reader(edit line)
    line.finish()
    "{value}"
  } catch mistake {
    mistake.message
  }
}

fn distance(text: Str) -> Text {
  reading(text, line => line.quantity().distance_with_unit().0)
}

fn speed(text: Str) -> Text { reading(text, line => line.quantity().speed()) }
fn cycle(text: Str) -> Text { reading(text, line => line.duration("cycle", 1, 600)) }
fn percent(text: Str) -> Text { reading(text, line => line.percentage().percent()) }
fn period_end(text: Str) -> Text { reading(text, line => line.period().end) }

test "a distance is read in any unit, up to 100 km" {
  expect distance(each("400 m", "400m", " 0.4\tkm ")) == "400000000"
  expect distance(each("1 mi", "5280ft")) == "1609344000"
  expect distance("400") == "expected m, km, ft or mi, but the line ends"
  expect distance("400 m long") == "expected the end of the line, but found 'long'"
  expect distance(each("100.001 km", "4294967 mi")) == "a distance can be at most 100 km"

  bad = each("-1", "1,500", "99999999999999999999", "far")
  expect distance("{bad} m") == "expected a distance, such as 400 m, but found '{bad}'"
  expect distance("0.0001 km") == "expected a distance, such as 400 m, but found '0.0001'"
}

test "a point in m or ft can't be one between thousands" {
  expect [distance("300.25 m"), distance("0.600 km")] == ["300250000", "600000000"]
  expect distance(each("1.400 m", "1.400ft", "+1.400 m", ".500 m", "0.0001 m", "1.400.000 ft"))
    == "a distance in m or ft has at most two decimals: write thousands with no separator, as in 1400 m"
}

test "a speed is read in km/h or mph, within its range" {
  expect speed(each("40 km/h", "40km/h")) == "40000000000"
  expect speed("25 mph") == "40233600000"
  expect speed(each("4.9 km/h", "81 mph")) == "the speed has to be from 5 to 130 km/h"
}

test "a length of time has to be whole seconds, within its range" {
  expect cycle(each("90 s", "90s", "1.5 min")) == "90"
  expect cycle(each("0 s", "11 min", "2.5 s"))
    == "the cycle has to be a whole number of seconds from 1 to 600"
}

test "a period runs forward between two times of day" {
  expect period_end("from 0:00 to 24:00") == "86400"
  expect period_end("from 07:00 to 7:01") == "25260"
  expect period_end(each("from 11:00 to 1:00", "from 7:00 to 7:00"))
    == "the period has to end after it starts, on a 24-hour clock"

  bad = each("24:01", "7:60", "7:5", "7", ":30", "7:00pm")
  expect period_end("from 6:00 to {bad}")
    == "expected a time of day from 0:00 to 24:00, but found '{bad}'"
}

test "a count and an occupancy have to be within their ranges" {
  expect reading("12", line => line.whole_number(1, 12)) == "12"
  expect reading("13", line => line.whole_number(1, 12))
    == "expected a whole number from 1 to 12, but found '13'"
  expect reading("1.25", line => line.bare_number().occupancy()) == "125"
  expect reading(each("0.99", "10.01", "1.255"), line => line.bare_number().occupancy())
    .starts_with("expected the")
}

test "a percentage has to be whole, at most 300, and have its sign" {
  expect percent(each("110%", "110 %")) == "110"
  expect [percent("0%"), percent("300%")] == ["0", "300"]
  expect percent("110") == "expected '%', but the line ends"

  bad = each("301%", "-1%", "1.5%", "%", "5%%", "5%riders", "99999999999999999999%")
  expect percent(bad) == "expected a whole percentage from 0% to 300%, but found '{bad}'"
}
