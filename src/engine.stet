// Runs layouts on packed roads if the street fits in one, and otherwise on the plain road. The two
// give the same answers.
import parallel
import ./demand { Demand }
import ./jam { NeverClears, check_stops_can_clear, max_seconds_to_clear }
import ./packed/lights { are_apart }
import ./packed/motion { max_cells }
import ./packed/road as packed_road { max_room }
import ./packed/run as packed
import ./simulation { Outcome, Queues, Run, simulate_layout }
import ./street { Layout, Street }

// The layouts that one core runs side by side. That takes about half as long as running them
// singly.
const batch_size = 16

// Each layout has an outcome, which is its own.
pub spec fn are_outcomes_of(
  outcomes: [Outcome],
  street: Street,
  demand: Demand,
  layouts: [Layout],
) -> Bool {
  outcomes.size == layouts.size
    and every i, outcome in outcomes { outcome.is_of(street, layouts[i], demand) }
}

// Returns each layout's outcome, or fails with the first that never clears.
pub fn simulate_all(
  street: Street,
  demand: Demand,
  layouts: [Layout],
  max_seconds: Size = max_seconds_to_clear,
) -> List<Outcome> {
  claim if succeeds { are_outcomes_of(result, street, demand, layouts) }

  check_stops_can_clear(street, demand, layouts, max_seconds)
  if can_pack(street) {
    simulate_packed(street, demand, layouts, max_seconds)
  } else {
    simulate_plainly(street, demand, layouts, max_seconds)
  }
}

fn simulate_plainly(
  street: Street,
  demand: Demand,
  layouts: [Layout],
  max_seconds: Size,
) -> List<Outcome> {
  claim if succeeds { are_outcomes_of(result, street, demand, layouts) }

  parallel.map(layouts, layout => simulate_layout(street, layout, demand, max_seconds))
}

// Runs a layout from the start, and passes on its queues for each of these numbers of seconds.
pub fn watch(
  street: Street,
  demand: Demand,
  layout: Layout,
  spans: [Size],
  show: fn(Size, Queues),
) {
  if not can_pack(street) {
    var run = Run.new(street, layout, demand)
    for i, seconds in spans { show(i, run.watch(demand, seconds)) }
    return
  }

  free = street.general_lanes(layout).map(lanes => u16(lanes * street.lane.capacity))
  var run = packed.Run.new<1>(street, demand, [layout])
  for i, seconds in spans { show(i, run.watch(seconds, free)) }
}

fn can_pack(street: Street) -> Bool {
  claim if result { are_apart(street.signals) }

  street.lanes.size <= max_cells
    and street.lanes.all(count => count * street.lane.room <= max_room)
    and Set.of(street.signals.map(signal => signal.boundary)).size == street.signals.size
}

// The batches stop at the first jam that they meet, as running every layout to the limit would be
// slow. But they aren't in the file's order, so it takes a second run to find the one to name.
fn simulate_packed(
  street: Street,
  demand: Demand,
  layouts: [Layout],
  max_seconds: Size,
) -> List<Outcome> {
  proved require are_apart(street.signals)
  claim if succeeds { are_outcomes_of(result, street, demand, layouts) }

  simulate_in_batches(street, demand, layouts, max_seconds) catch NeverClears(_) {
    parallel.map(layouts, layout => simulate_together<1>(street, demand, [layout], max_seconds)[0])
  }
}

// A batch is as slow as its most jammed layout, so those that are alike go together, and the
// slowest go first. The layouts that are left over run singly, which keeps the cores busy at the
// end.
fn simulate_in_batches(
  street: Street,
  demand: Demand,
  layouts: [Layout],
  max_seconds: Size,
) -> List<Outcome> {
  proved require are_apart(street.signals)
  claim if succeeds { are_outcomes_of(result, street, demand, layouts) }

  keys = layouts.map(layout => bottleneck(street, layout))
  order = List.filled_by(layouts.size, i => i).sorted_by(i => keys[i])
  batched = if order.size < 2 * batch_size { 0 } else { order.size - order.size % batch_size }
  jobs = order[..batched].chunks(batch_size).list() + order[batched..].chunks(1).list()
  results = parallel.map(jobs, job => simulate_job(street, demand, layouts, job, max_seconds))
  outcomes = results.flatten()
  prove jobs.flat_map(job => job) == order
  proof line_up(results, jobs, street, demand, layouts)
  places_in(order).map(place => outcomes[place])
}

// There's an outcome for each layout that's `chosen` by its index, in that order.
spec fn are_for(
  outcomes: [Outcome],
  chosen: [Int],
  street: Street,
  demand: Demand,
  layouts: [Layout],
) -> Bool {
  outcomes.size == chosen.size and every at, i in chosen {
    0 <= i < layouts.size and outcomes[at].is_of(street, layouts[i], demand)
  }
}

fn simulate_job(
  street: Street,
  demand: Demand,
  layouts: [Layout],
  job: [Int],
  max_seconds: Size,
) -> List<Outcome> {
  proved require are_apart(street.signals)
  claim if succeeds { are_for(result, job, street, demand, layouts) }

  members = job.map(i => copy layouts[i])
  if job.size == 1 {
    return simulate_together<1>(street, demand, members, max_seconds)
  }

  simulate_together<batch_size>(street, demand, members, max_seconds)
}

// Joining the jobs and joining their results keeps each outcome beside its layout.
proof fn line_up(
  results: [List<Outcome>],
  jobs: [[Int]],
  street: Street,
  demand: Demand,
  layouts: [Layout],
) {
  require results.size == jobs.size
  require every j, job in jobs { are_for(results[j], job, street, demand, layouts) }
  decreases jobs.size
  claim are_for(results.flat_map(each => each), jobs.flat_map(job => job), street, demand, layouts)

  if jobs.size > 0 {
    line_up(results[..jobs.size - 1], jobs[..jobs.size - 1], street, demand, layouts)
  }
}

// Returns where each number is in a reordering of them all.
fn places_in(order: [Int]) -> List<Int> {
  proved require is_permutation(order, range_list(0, order.size))
  claim result.size == order.size
    and every i, place in result { 0 <= place < order.size and order[place] == i }

  var places = List.filled(order.size, 0)
  for place, i in order { places[i] = place }

  places
}

fn simulate_together<n>(
  street: Street,
  demand: Demand,
  layouts: [Layout],
  max_seconds: Size,
) -> List<Outcome> {
  proved require are_apart(street.signals)
  claim if succeeds { are_outcomes_of(result, street, demand, layouts) }

  var run = packed.Run.new<n>(street, demand, layouts)
  outcomes = run.finish(max_seconds)
  List.filled_by(n, k => outcomes[k] else fail NeverClears { layout: layouts[k].name })
}

// Roughly the least traffic that any point of the layout can pass, in seconds of one lane an hour.
fn bottleneck(street: Street, layout: Layout) -> Int {
  lanes = street.general_lanes(layout)
  var least = 3600 * (lanes.min() else panic("a street has a cell"))
  for signal in street.signals {
    width = min(lanes[max(signal.boundary - 1, 0)], lanes[min(signal.boundary, lanes.size - 1)])
    least = min(least, 3600 * width * signal.green / signal.cycle)
  }

  least
}
