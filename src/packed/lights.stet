// Keeps a packed road's boundaries red or green, and does nothing between changes.
import ../signal { Signal, has_red_at }
import ./road { Road, shows_red }

data Light { signal: Signal, is_red: Bool, changes_at: Int }

pub type Lights { lights: List<Light>, next_change: Int }

spec fn phase_of(signal: Signal, now: Int) -> Int {
  (now + signal.cycle - signal.offset) % signal.cycle
}

// The light has its signal's color until it changes, which may be at `now`.
spec fn Light.is_on_time(self, now: Int) -> Bool {
  (phase, left) = (phase_of(@signal, now), @changes_at - now)
  if @signal.green == @signal.cycle { return not @is_red and @changes_at == Int.max_value() }
  if not @is_red { return phase + left == @signal.green }
  if left == 0 { phase == 0 } else { phase >= @signal.green and phase + left == @signal.cycle }
}

// The road's gates have the lights' colors, and `show` may be called next for `now`.
pub spec fn Lights.are_ready(self, signals: [Signal], gates: [u32], now: Int) -> Bool {
  opaque

  are_apart(signals)
    and is_red_only_at(signals, gates)
    and @lights.size == signals.size
    and now <= @next_change
    and every i, light in @lights {
      light.shows(signals[i], gates) and light.is_on_time(now) and @next_change <= light.changes_at
    }
}

pub proof fn Lights.can_restart(self, signals: [Signal], gates: [u32], now: Int) {
  require @are_ready(signals, gates, now)
  claim are_apart(signals) and is_red_only_at(signals, gates)
}

spec fn Light.shows(self, signal: Signal, gates: [u32]) -> Bool {
  @signal == signal and shows_red(gates, signal.boundary) == @is_red
}

// No two of the signals are at one boundary.
pub spec fn are_apart(signals: [Signal]) -> Bool {
  every later in 0..signals.size {
    every earlier in 0..later { signals[earlier].boundary != signals[later].boundary }
  }
}

pub spec fn is_red_only_at(signals: [Signal], gates: [u32]) -> Bool {
  every boundary: Int {
    if shows_red(gates, boundary) {
      any signal in signals { signal.boundary == boundary }
    }
  }
}

pub fn Lights.new<n>(signals: [Signal], edit road: Road<n>, now: Size) -> Lights {
  proved require are_apart(signals) and is_red_only_at(signals, road.gates)
  claim result.signals() == signals and result.are_ready(signals, road.gates, now)

  var lights = List<Light>()
  for done, signal in signals {
    invariant is_red_only_at(signals, road.gates) and lights.size == done

    (phase, is_red) = (signal.phase(now), signal.is_red(now))
    road.set_red(signal.boundary, is_red)
    changes_at = if signal.green == signal.cycle {
      Int.max_value()
    } else {
      now - phase + if is_red { signal.cycle } else { signal.green }
    }

    lights.push(Light { signal, is_red, changes_at })
  }

  Lights { lights, next_change: now }
}

pub spec fn Lights.signals(self) -> List<Signal> { @lights.map(light => light.signal) }

// This has to be called for every second, in order.
pub inline fn Lights.show<n>(edit self, edit road: Road<n>, now: Size) {
  proved require @are_ready(@signals(), road.gates, now)
  claim @signals() == (old self).signals() and @are_ready(@signals(), road.gates, now + 1)

  // The road is red just where a signal is.
  claim every boundary: Int {
    road.is_red(boundary) == has_red_at(@signals(), boundary, now)
  }

  if now == @next_change { @change(edit road, now) }
  proof hold_for_a_second(self, @signals(), road.gates, now)
}

proof fn hold_for_a_second(lights: Lights, signals: [Signal], gates: [u32], now: Size) {
  require lights.are_ready(signals, gates, now), now < lights.next_change
  claim lights.are_ready(signals, gates, now + 1)
  claim every boundary: Int {
    shows_red(gates, boundary) == has_red_at(signals, boundary, now)
  }
}

fn Lights.change<n>(edit self, edit road: Road<n>, now: Size) {
  spec signals = (old self).signals()
  proved require @are_ready(signals, road.gates, now)
  claim @signals() == signals and @are_ready(signals, road.gates, now) and now < @next_change

  var next = Int.max_value()
  for done, edit light in @lights {
    invariant is_red_only_at(signals, road.gates) and now < next
    invariant every i, each in @lights {
      each.shows(signals[i], road.gates)
        and each.is_on_time(now)
        and (if i < done { next } else { now }) <= each.changes_at
    }

    if light.changes_at == now {
      signal = light.signal
      light.is_red = not light.is_red
      light.changes_at += if light.is_red { signal.cycle - signal.green } else { signal.green }
      road.set_red(signal.boundary, light.is_red)
    }

    next = min(next, light.changes_at)
  }

  @next_change = next
}
