// Keeps a packed road's boundaries red or green, and does nothing between changes.
import ../signal { Signal }
import ./road { Road }

data Light { signal: Signal, is_red: Bool, changes_at: Int }

pub type Lights { lights: List<Light>, next_change: Int }

// No two of the signals may be at one boundary.
pub fn Lights.new<n>(signals: [Signal], edit road: Road<n>, now: Size) -> Lights {
  var lights = List<Light>()
  for signal in signals {
    (phase, is_red) = (signal.phase(now), signal.is_red(now))
    road.set_red(signal.boundary, is_red)
    if signal.green < signal.cycle {
      changes_at = now - phase + if is_red { signal.cycle } else { signal.green }
      lights.push(Light { signal, is_red, changes_at })
    }
  }

  Lights { lights, next_change: now }
}

// This has to be called for every second, in order.
pub inline fn Lights.show<n>(edit self, edit road: Road<n>, now: Size) {
  if now == @next_change { @change(edit road, now) }
}

fn Lights.change<n>(edit self, edit road: Road<n>, now: Size) {
  var next = Int.max_value()
  for edit light in @lights {
    if light.changes_at == now {
      signal = light.signal
      light.is_red = not light.is_red
      light.changes_at += if light.is_red { signal.cycle - signal.green } else { signal.green }
      road.set_red(signal.boundary, light.is_red)
    }

    next = min(next, light.changes_at)
  }

  @next_change = next
}
