// What was counted in each second of a run. Only proofs keep this, so it costs nothing. It ties the
// totals that are ranked to the run that they came from, in the same words for both versions.
import ./demand { Demand }
import ./street { Layout, Street }

// What a run is of.
pub spec data Trial { street: Street, layout: Layout, demand: Demand }

// All that has arrived and not left, as a second ends. Cars are in units of traffic. Summed over
// some seconds, it's the time that was spent in them.
pub spec data Census {
  cars_waiting: Int,
  cars_on_street: Int,
  riders_waiting: Int,
  riders_on_street: Int,
  riders_ahead: Int,  // who get on these buses at the stops still to come
  buses: Int,
}

pub spec fn Census.riders(self) -> Int { @riders_waiting + @riders_on_street + @riders_ahead }

// `seconds` has an item for each one since the demand started.
pub spec data History { trial: Trial, seconds: List<Census> }

pub spec fn History.plus(self, census: Census) -> History {
  History { trial: @trial, seconds: @seconds + [census] }
}

// The riders who haven't got off as this second ends, of every bus that has been due at the
// entrance.
pub spec fn History.riders_after(self, second: Int) -> Int {
  census = @seconds.get(second) else return 0
  census.riders()
}

// Summing those gives the riders' time, even if the sum goes on past the run's end.
pub proof fn History.adds_up_riders(self, end: Int) {
  require end >= 0
  decreases end
  claim range_list(0, end).sum(second => @riders_after(second))
    == total_of(@seconds[..min(end, @seconds.size)]).riders()

  if end > 0 { @adds_up_riders(end - 1) }
}

pub spec fn total_of(seconds: [Census]) -> Census {
  Census {
    cars_waiting: seconds.sum(each => each.cars_waiting),
    cars_on_street: seconds.sum(each => each.cars_on_street),
    riders_waiting: seconds.sum(each => each.riders_waiting),
    riders_on_street: seconds.sum(each => each.riders_on_street),
    riders_ahead: seconds.sum(each => each.riders_ahead),
    buses: seconds.sum(each => each.buses),
  }
}

// The traffic that's waiting, that on the street and the buses, after the last of these seconds.
pub spec fn left_after(seconds: [Census]) -> (Int, Int, Int) {
  last = seconds.last() else return (0, 0, 0)
  (last.cars_waiting, last.cars_on_street, last.buses)
}

// The history that an outcome came from. Code can't look at it, so `==` leaves it out.
pub type Source { kept: ProofOnly<History> }

pub Source is Equal {
  fn equals(self, _other: Source) -> Bool { true }
}

pub fn Source.new(history: ProofOnly<History>) -> Source { Source { kept: history } }

pub spec fn Source.history(self) -> History { @kept }
