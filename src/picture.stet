// Draws a layout's queues over time, with a row for each few minutes and the street across the
// page.
import parallel
import ./engine
import ./ranking { Score, divide_to_nearest }
import ./report { clock }
import ./road { units_per_car }
import ./simulation { Queues }
import ./street { Layout, Street, Stretch }
import ./study { Study }

// With the margin, this fits in 80 columns.
const width = 60
const margin = 16
const max_rows = 24

// The last is enough for the longest run.
const minutes_per_row = [1, 2, 5, 10, 15, 30, 60, 120, 240, 480]

const legend = """
  QUEUES OVER TIME
  Time runs down, and traffic runs from left to right, past signals (S), bus
  stops (b) and any bus lane (=). Shading is the share of the time that a
  spot is in a standing queue: ░ from 5%, ▒ from 25%, ▓ from 50%, █ from 75%.
  "Waiting" is the most cars that were in line to enter.

  """

table shade(percent: Int) -> Str {
  0..=4   => " "
  5..=24  => "░"
  25..=49 => "▒"
  50..=74 => "▓"
  else    => "█"
}

// The pictures share one scale of time, so that they can be compared by eye.
pub fn pictures(study: Study, scores: [Score], after_title: Str = "") -> Text {
  last_second =
    scores.map(score => score.outcome().cleared_at).max() else panic("there's a layout to draw")
  span = last_second - study.demand.start
  minutes = minutes_per_row.first_where(each => span <= each * 60 * max_rows)
    else panic("no run is that long")

  legend
    + parallel
      .map(scores, score => "\n" + picture(study, score, after_title, minutes * 60))
      .join("")
}

// This runs the layout again, so that the comparison needn't keep every layout's history.
fn picture(study: Study, score: Score, after_title: Str, row_seconds: Size) -> Text {
  (street, demand) = (study.street, study.demand)
  var text = "{score.layout.name}{after_title}\n"
  text.add("{"Time".pad_start(6)}  Waiting {landmarks(street)}".trim_end() + "\n")
  text.add(edge("┌", "┐", street, score.layout))

  end = score.outcome().cleared_at
  spans: List<Size> = List.filled_by((end - demand.start).ceil_div(row_seconds), i => {
    min(row_seconds, end - demand.start - i * row_seconds)
  })

  most_queued = street.general_lanes(score.layout)
    .map(lanes => lanes * (street.lane.room - street.lane.capacity))
  engine.watch(street, demand, score.layout, spans, (i, queues) => {
    text.add(clock(demand.start + i * row_seconds).pad_start(6))
    text.add(row(queues, most_queued, spans[i]))
  })

  text.add(edge("└", "┘", street, score.layout))
  end_label = study.scale.place(street.lanes.size)
  "{text}{" ".repeat(margin)}0{end_label.pad_start(width - 1)}\n"
}

fn row(queues: Queues, most_queued: [Int], seconds: Size) -> Text {
  shades = List.filled_by(width, column => {
    (first, end) = cells_of(column, most_queued.size)
    shade(queues.queued[first..end].sum() * 100 / (most_queued[first..end].sum() * seconds))
  })

  cars = divide_to_nearest(queues.most_waiting, units_per_car)
  "{(if cars == 0 { "" } else { "{cars}" }).pad_start(9)}│{shades.join("")}│\n"
}

// Returns the range of cells that a column shows. On a short street, a cell fills several columns.
fn cells_of(column: Size, cell_count: Size) -> (Size, Size) {
  first = column * cell_count / width
  (first, max((column + 1) * cell_count / width, first + 1))
}

// Each mark is over the last column of the cell before its boundary, which is where a queue begins.
fn landmarks(street: Street) -> Text {
  var marks: List<Text> = List.filled(width, " ")
  for stop in street.stops { marks[column_before(stop.boundary, street.lanes.size)] = "b" }
  for signal in street.signals {
    marks[column_before(signal.boundary, street.lanes.size)] = "S"
  }

  marks.join("")
}

fn column_before(boundary: Size, cell_count: Size) -> Size {
  if boundary == 0 { 0 } else { (boundary * width - 1) / cell_count }
}

fn edge(left: Str, right: Str, street: Street, layout: Layout) -> Text {
  var text = " ".repeat(margin - 1) + left
  for column in 0..width {
    (start, end) = cells_of(column, street.lanes.size)
    has_bus_lane = layout.stretches.any(stretch => stretch.overlaps(Stretch { start, end }))
    text.add(if has_bus_lane { "=" } else { "─" })
  }

  "{text}{right}\n"
}
