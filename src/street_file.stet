// Reads a street file, whose lines README.md describes.
import unicode
import ./buses { Stop }
import ./day { Day, DayPart }
import ./demand { BusService, CarFlow, Demand, max_shift, seconds_per_day }
import ./jam { max_days_to_clear, max_seconds_to_clear }
import ./line { Line }
import ./measures { Distance, Scale }
import ./mistake { Mistake }
import ./name {
  check_figures, day_parts_in, read_day_name, read_proposal_name, read_street_name, stretches_in,
}
import ./quantity { Quantity }
import ./ranking { Occupancy, Weights, max_times }
import ./road { Lane, Lanes, max_lanes }
import ./signal { Signal, max_cycle }
import ./street { Layout, Street, Stretch }
import ./study { Study }

// These are far beyond any real street, and keep the totals from overflowing.
const max_cars_per_hour = 50_000
const max_riders = 1000
const max_dwell = 3600

// At most one bus enters in a second, so no run could serve more than this.
const max_buses = max_seconds_to_clear

const max_day_lines = 31

const default_capacity = 1800
const default_occupancy = 120

type Keyword =
  | street
  | length
  | speed
  | capacity
  | lanes
  | section
  | signal
  | stop
  | cars
  | occupancy
  | buses
  | proposal
  | day

// Lines may come in any order, so they're first grouped by their keyword.
type File { lines: List<(Keyword, Line)> }

pub fn read_study(text: Str) -> Study {
  claim if succeeds { result.demand.trips.size <= max_buses }

  file = File.of(text)
  name = read_street_name(file.required(:street))
  ruler = read_ruler(file)
  services = read_services(file)
  (lane, lanes) = (read_lane(file, ruler.scale), read_lanes(file, ruler))
  (signals, corners) = read_signals(file, ruler)
  street = Street { lane, lanes, signals, stops: read_stops(file, ruler, corners, services) }
  flows = read_flows(file)

  Study {
    name,
    scale: ruler.scale,
    demand: Demand.new(flows, services),
    weights: Weights { occupancy: read_occupancy(file) },
    proposals: read_proposals(file, ruler, street),
    days: read_days(file, ruler.scale, lane, flows),
    street,
    flows,
    services,
  }
}

fn File.of(text: Str) -> File {
  known = Keyword.all.map(keyword => keyword.name).join(", ")
  var lines = List<(Keyword, Line)>()
  for index, raw in text.trim_prefix("\u{feff}").lines() {
    if has_line_break(raw) {
      fail Mistake {
        line: index + 1,
        message: "this has a line break of an unusual kind: retype it, or save the file as plain text",
      }
    }

    (content, _) = raw.cut('#')
    if content.is_blank() { continue }

    var line = Line(index + 1, content)
    keyword = line.next("one of {known}", word => Keyword.from_name(word))
    lines.push((keyword, line))
  }

  File { lines }
}

// Some editors start a new line at these, and a comment or a name mustn't swallow that line.
fn has_line_break(text: Str) -> Bool {
  unicode.trim(text).char_list().any(c => c is '\u{b}'..='\r' | '\u{85}' | '\u{2028}' | '\u{2029}')
}

fn File.all(self, keyword: Keyword) -> List<Line> {
  @lines.filter(((each, _)) => each == keyword).map(((_, line)) => line)
}

// Passes each line of this kind to `reader`, which has to leave no word unread.
fn File.read_each(self, keyword: Keyword, reader: fn(edit Line) fails Mistake) {
  var lines = @all(keyword)
  for edit line in lines {
    reader(edit line)
    line.finish()
  }
}

fn File.optional(self, keyword: Keyword) -> Line? {
  var lines = @all(keyword)
  if lines.size > 1 {
    fail lines[1].mistake("line {lines[0].number} has already given the {keyword.name}")
  }

  lines.pop()
}

fn File.required(self, keyword: Keyword) -> Line { @optional(keyword) else fail missing(keyword) }

fn missing(keyword: Keyword) -> Mistake {
  Mistake { line: none, message: "there's no '{keyword.name}' line" }
}

// Turns places on the street into boundaries.
data Ruler { scale: Scale, length: Distance }

fn read_ruler(file: File) -> Ruler {
  var length_line = file.required(:length), speed_line = file.required(:speed)
  (length, unit) = length_line.quantity().distance_with_unit()
  length_line.finish()
  speed = speed_line.quantity().speed()
  speed_line.finish()

  ruler = Ruler { scale: Scale { speed, is_metric: unit.is_metric }, length }
  if ruler.cell_count() == 0 {
    fail length_line.mistake("the street is {ruler.too_short()}")
  }

  ruler
}

fn Ruler.cell_count(self) -> Size { @scale.boundary_at(@length) }

fn Ruler.too_short(self) -> Text { "shorter than a cell, which is {@scale.place(1)}" }

fn Ruler.distance_of(self, written: Quantity) -> Distance {
  (distance, _) = written.distance_with_unit()
  if distance > @length { fail written.mistake("that's past the end of the street") }
  distance
}

// A stretch as it's written, before it's rounded to cells.
data Span { start: Distance, end: Distance }

// Reads "400 m to 900 m".
fn Ruler.read_span(self, edit line: Line) -> Span {
  start = @distance_of(line.quantity())
  line.word("to")
  Span { start, end: @distance_of(line.quantity()) }
}

fn Ruler.stretch_of(self, line: Line, span: Span) -> Stretch {
  (start, end) = (@scale.boundary_at(span.start), @scale.boundary_at(span.end))
  if end < start { fail line.mistake("the stretch ends before it starts") }
  if end == start { fail line.mistake("the stretch is {@too_short()}") }

  Stretch { start, end }
}

fn read_lane(file: File, scale: Scale) -> Lane {
  var capacity = default_capacity
  var line = file.optional(:capacity)
  if edit line is some(given) {
    capacity = given.whole_number(1, max_cars_per_hour)
    given.finish()
  }

  lane_with(capacity, scale, (line else file.required(:speed)).number)
}

// A capacity that's too high for the speed is reported on this line.
fn lane_with(capacity: Size, scale: Scale, line: Size) -> Lane {
  // Otherwise a queue would have to grow backward by more than a cell a second.
  room = scale.lane_room()
  if 2 * capacity > room {
    fail Mistake {
      line,
      message: "at this speed, a lane can't carry {capacity} cars an hour: give a 'capacity' of at most {room / 2}",
    }
  }

  Lane { capacity, room }
}

fn read_lanes(file: File, ruler: Ruler) -> List<Lanes> {
  var usual = file.required(:lanes)
  var lanes: List<Lanes> = List.filled(ruler.cell_count(), usual.whole_number(1, max_lanes))
  usual.finish()

  var sections = List<Stretch>()
  file.read_each(:section, line => {
    span = ruler.read_span(edit line)
    stretch = ruler.stretch_of(line, span)
    line.word("lanes")
    lanes[stretch.start..stretch.end].fill(line.whole_number(1, max_lanes))
    if sections.any(other => other.overlaps(stretch)) {
      fail line.mistake("this overlaps another section")
    }

    sections.push(stretch)
  })

  lanes
}

// The distance that's written for each signal, by the boundary that it rounds to.
type Corners = Map<Size, Distance>

spec fn Ruler.has_rounded(self, corners: Corners) -> Bool {
  every boundary, written in corners { boundary == @scale.boundary_at(written) }
}

fn read_signals(file: File, ruler: Ruler) -> (List<Signal>, Corners) {
  claim if succeeds {
    ruler.has_rounded(result.1) and every signal in result.0 { result.1.has(signal.boundary) }
  }

  var signals = List<Signal>(), corners = Map<Size, Distance>()
  file.read_each(:signal, line => {
    invariant ruler.has_rounded(corners)
      and every signal in signals { corners.has(signal.boundary) }

    line.word("at")
    distance = ruler.distance_of(line.quantity())
    boundary = ruler.scale.boundary_at(distance)
    line.word("cycle")
    cycle = line.duration("cycle", 1, max_cycle)
    line.word("green")
    green = line.duration("green", 1, cycle)
    offset = if line.accept("offset") { line.duration("offset", 0, cycle - 1) } else { 0 }
    if corners.has(boundary) { fail line.mistake("there's already a signal in this cell") }

    signals.push(Signal { boundary, cycle, green, offset })
    corners[boundary] = distance
  })

  (signals, corners)
}

// A bus serves a stop before any signal at the same boundary.
spec fn keeps_sides(corners: Corners, distance: Int, place: Int) -> Bool {
  every boundary, written in corners {
    distance == written or (distance < written) == (place <= boundary)
  }
}

// Returns the boundary of a stop that's written at this distance.
fn Ruler.place_stop(self, line: Line, distance: Distance, corners: Corners) -> Size {
  proved require @has_rounded(corners)

  // It's on the side of every signal where it's written, and only moves a cell for that.
  claim if succeeds { keeps_sides(corners, distance, result) }
  claim if succeeds {
    usual = max(@scale.boundary_at(distance), 1)
    result == usual + Int(not keeps_sides(corners, distance, usual))
  }

  // It's only refused if the street has no such cell.
  claim if fails {
    every other in 1..=@cell_count() { not keeps_sides(corners, distance, other) }
  }

  nearest = @scale.boundary_at(distance)
  if corners.get(nearest) is some(written) {
    if distance < written and nearest == 0 {
      fail line.mistake("the stop is before a signal at the entrance, so there's no cell for it")
    }

    if distance > written and nearest == @cell_count() {
      fail line.mistake("the stop is past a signal at the exit, so there's no cell for it")
    }

    if distance > written { return nearest + 1 }
  }

  max(nearest, 1)  // A stop at the entrance is in the first cell.
}

fn read_stops(file: File, ruler: Ruler, corners: Corners, services: [BusService]) -> List<Stop> {
  proved require ruler.has_rounded(corners)

  var stops = List<(Stop, Size)>()  // each with its line's number
  file.read_each(:stop, line => {
    line.word("at")
    distance = ruler.distance_of(line.quantity())
    boundary = ruler.place_stop(line, distance, corners)
    line.word("dwell")
    dwell = line.duration("dwell", 0, max_dwell)
    on = if line.accept("on") { line.whole_number(0, max_riders) } else { 0 }
    off = if line.accept("off") { line.whole_number(0, max_riders) } else { 0 }
    if stops.any(((other, _)) => other.boundary == boundary) {
      fail line.mistake("there's already a stop in this cell")
    }

    stops.push((Stop { boundary, dwell, on, off }, line.number))
  })

  stops.sort_by(((stop, _)) => stop.boundary)
  for service in services {
    var aboard = service.riders
    for (stop, line) in stops {
      if stop.off > aboard {
        fail Mistake { line, message: "{stop.off} get off a bus that has {aboard} aboard" }
      }

      aboard += stop.on - stop.off
      if aboard > max_riders {
        fail Mistake { line, message: "this puts more than {max_riders} riders on a bus" }
      }
    }
  }

  stops.map(((stop, _)) => stop)
}

fn read_flows(file: File) -> List<CarFlow> {
  var flows = List<CarFlow>()
  file.read_each(:cars, line => {
    per_hour = line.whole_number(0, max_cars_per_hour)
    line.word("per")
    line.word("hour")
    period = line.period()
    if flows.any(other => other.period.start < period.end and period.start < other.period.end) {
      fail line.mistake("this overlaps the period of another 'cars' line")
    }

    flows.push(CarFlow { period, per_hour })
  })

  if flows.is_empty() { fail missing(:cars) }
  flows
}

fn read_occupancy(file: File) -> Occupancy {
  var line = file.optional(:occupancy) else return default_occupancy
  occupancy = line.bare_number().occupancy()
  line.finish()
  occupancy
}

fn read_services(file: File) -> List<BusService> {
  claim if succeeds { result.sum(service => service.bus_count()) <= max_buses }

  var services = List<BusService>(), bus_count = 0
  file.read_each(:buses, line => {
    invariant bus_count == services.sum(each => each.bus_count()) and bus_count <= max_buses

    line.word("every")
    headway = line.duration("time between buses", 1, seconds_per_day)
    period = line.period()
    line.word("riders")
    service = BusService { period, headway, riders: line.whole_number(0, max_riders) }
    if service.bus_count() > max_buses - bus_count {
      fail line.mistake(
        "this makes more than {max_buses.with_commas()} buses, which can't all enter in {max_days_to_clear} days"
      )
    }

    bus_count += service.bus_count()
    services.push(service)
  })

  if services.is_empty() { fail missing(:buses) }
  services
}

fn read_proposals(file: File, ruler: Ruler, street: Street) -> List<Layout> {
  var proposals = List<Layout>(), names = Set.of([Layout.without_bus_lane().name])
  file.read_each(:proposal, line => {
    name = read_proposal_name(edit line)
    if names.has(name) { fail line.mistake("there's already a layout named '{name}'") }
    names.add(name)

    var spans = List<Span>(), stretches = List<Stretch>()
    while stretches.is_empty() or line.accept("and") {
      span = ruler.read_span(edit line)
      stretch = ruler.stretch_of(line, span)
      if stretches.any(other => other.overlaps(stretch)) {
        fail line.mistake("the stretches overlap")
      }

      if street.lanes[stretch.start..stretch.end].find(1) is some(at) {
        fail line.mistake("this leaves no lane for cars at {ruler.scale.place(stretch.start + at)}")
      }

      spans.push(span)
      stretches.push(stretch)
    }

    check_figures(line, stretches_in(name, line.number), figure => {
      spans.has(Span { start: ruler.distance_of(figure.start), end: ruler.distance_of(figure.end) })
    })

    proposals.push(Layout { name, stretches })
  })

  proposals
}

fn read_days(file: File, scale: Scale, lane: Lane, flows: [CarFlow]) -> List<Day> {
  var days = List<Day>()
  file.read_each(:day, line => {
    if days.size == max_day_lines {
      fail line.mistake("a file can have at most {max_day_lines} 'day' lines")
    }

    day = read_day(edit line, scale, lane)
    if days.any(other => other.name == day.name) {
      fail line.mistake("there's already a day named '{day.name}'")
    }

    if flows.any(flow => day.cars_per_hour(flow.per_hour) > max_cars_per_hour) {
      fail line.mistake("this makes more than {max_cars_per_hour.with_commas()} cars an hour")
    }

    days.push(day)
  })

  days
}

fn read_day(edit line: Line, scale: Scale, lane: Lane) -> Day {
  var day = Day { name: read_day_name(edit line), lane }
  var given = List<DayPart>()
  while not line.is_finished() {
    kind = read_part_kind(edit line)
    if given.has(kind) { fail line.mistake("this gives '{kind.name}' twice") }
    given.push(kind)
    day = with_part(day, kind, read_part_value(edit line, kind), scale)
  }

  check_figures(line, day_parts_in(day.name, line.number), figure => {
    given.has(figure.kind) and with_part(day, figure.kind, figure.value, scale) == day
  })

  day
}

fn read_part_kind(edit line: Line) -> DayPart {
  known = DayPart.all.map(each => each.name).join(", ")
  line.next("one of {known}", word => DayPart.from_name(word))
}

fn read_part_value(edit line: Line, kind: DayPart) -> Quantity {
  match kind {
    :times | :capacity => line.bare_number()
    :cars | :riders => line.percentage()
    :shift => line.quantity()
  }
}

// Returns the day with this part set to that value.
fn with_part(take day: Day, kind: DayPart, value: Quantity, scale: Scale) -> Day {
  match kind {
    :times => day.times = value.whole_number(1, max_times)
    :cars => day.cars = value.percent()
    :riders => day.riders = value.percent()
    :capacity => day.lane = lane_with(value.whole_number(1, max_cars_per_hour), scale, value.line)
    :shift => day.shift = value.duration("shift", 0, max_shift)
  }

  day
}
