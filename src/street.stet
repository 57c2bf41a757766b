// A street that has been cut into cells, and the ways of laying a bus lane on it.
import ./buses { Stop }
import ./road { Lane, Lanes }
import ./signal { Signal }

// `lanes` has an item for each cell, and counts any lane that a layout gives to buses.
pub data Street { lane: Lane, lanes: List<Lanes>, signals: List<Signal>, stops: List<Stop> }
  where every i in 1..stops.size { stops[i - 1].boundary < stops[i].boundary },
    every stop in stops { stop.boundary <= lanes.size }

// The cells from `start` up to `end`.
pub data Stretch { start: Size, end: Size } where start < end

pub fn Stretch.overlaps(self, other: Stretch) -> Bool { @start < other.end and other.start < @end }

// Along each stretch, one of the street's lanes is for buses only.
pub data Layout { name: Text, stretches: List<Stretch> }

pub fn Layout.without_bus_lane() -> Layout { Layout { name: "No bus lane", stretches: [] } }

pub fn Layout.has_bus_lane(self, cell: Size) -> Bool {
  @stretches.any(stretch => stretch.start <= cell < stretch.end)
}

// The lanes that the layout leaves for cars in each cell.
pub spec fn Street.lanes_left(self, layout: Layout) -> List<Int> {
  range_list(0, @lanes.size).map(cell => {
    is_taken = any stretch in layout.stretches { stretch.start <= cell < stretch.end }
    @lanes[cell] - Int(is_taken)
  })
}

// The layout has to leave at least one lane in each cell.
pub fn Street.general_lanes(self, layout: Layout) -> List<Lanes> {
  claim result == @lanes_left(layout)

  List.filled_by(@lanes.size, cell => @lanes[cell] - Int(layout.has_bus_lane(cell)))
}
