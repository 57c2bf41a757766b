// Distances, speeds and times as people write them, and how they map to cells.

// Distances are in micrometers, so that feet and miles convert exactly.
pub table DistanceUnit | micrometers: Int | is_metric: Bool {
  m                    | 1_000_000        | true
  km                   | 1_000_000_000    | true
  ft                   | 304_800          | false
  mi                   | 1_609_344_000    | false
}

const kilometer = DistanceUnit.km.micrometers

pub type Distance = Int where 0 <= it <= 100 * kilometer

// In micrometers an hour.
pub type SpeedLimit = Int where 5 * kilometer <= it <= 130 * kilometer

// Stopped cars in a kilometer of one lane, which is one for each 6.7 m or 22 ft.
const jam_density = 150

pub data Scale { speed: SpeedLimit, is_metric: Bool }

// Returns the nearest boundary. A cell is a second's travel at the speed limit.
pub fn Scale.boundary_at(self, distance: Distance) -> Size {
  (distance * 3600 + @speed / 2) / @speed
}

// The units of traffic that fill one lane of a cell. A cell is 1/3600 of an hour's travel, and a
// unit is 1/3600 of a car, so those cancel.
pub fn Scale.lane_room(self) -> Int { @speed * jam_density / kilometer }

pub fn Scale.unit(self) -> DistanceUnit {
  if @is_metric { :m } else { :ft }
}

// Returns how far a boundary is from the entrance, to the nearest meter or foot.
pub fn Scale.distance_to(self, boundary: Size) -> Int {
  divisor = 3600 * @unit().micrometers
  (boundary * @speed + divisor / 2) / divisor
}

pub fn Scale.place(self, boundary: Size) -> Text {
  "{@distance_to(boundary).with_commas()} {@unit().name}"
}

test "a place is rounded to the nearest cell" {
  scale = Scale { speed: 36 * kilometer, is_metric: true }
  expect [0, 4, 5, 1004].map(meters => scale.boundary_at(meters * 1_000_000)) == [0, 0, 1, 100]
  expect scale.place(100) == "1,000 m"
  expect scale.lane_room() == 5400  // a car and a half in 10 m
}

test "at 30 mph, a cell is 44 feet" {
  scale = Scale { speed: 30 * DistanceUnit.mi.micrometers, is_metric: false }
  expect scale.distance_to(1) == 44
  expect scale.boundary_at(DistanceUnit.mi.micrometers) == 120
}
