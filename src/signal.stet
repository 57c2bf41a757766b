// A traffic signal with fixed timing. Amber and the time lost in starting up count as red.

pub const max_cycle = 3600

// A green begins `offset` seconds after midnight, and every `cycle` seconds before and after that.
pub data Signal { boundary: Size, cycle: Int, green: Int, offset: Int }
  where 1 <= green <= cycle <= max_cycle and 0 <= offset < cycle

// `now` is in seconds after midnight, as all times are.
pub fn Signal.is_red(self, now: Size) -> Bool {
  claim result == ((now - @offset).floor_mod(@cycle) >= @green)

  @phase(now) >= @green
}

pub spec fn has_red_at(signals: [Signal], boundary: Int, now: Size) -> Bool {
  any signal in signals { signal.boundary == boundary and signal.is_red(now) }
}

// The seconds since the latest green began.
pub fn Signal.phase(self, now: Size) -> Size { (now + @cycle - @offset) % @cycle }

test "green starts at the offset, and comes back each cycle" {
  signal = Signal { boundary: 0, cycle: 5, green: 2, offset: 4 }
  lights = List.filled_by(12, now => if signal.is_red(now) { "r" } else { "G" })
  expect lights.join("") == "GrrrGGrrrGGr"
}
