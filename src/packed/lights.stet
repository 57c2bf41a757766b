// The signals as masks for the vector code. Each second has a mask for each row, in which a
// boundary's bit is set unless it's red.
import ../signal { Signal, common_cycle }
import ./grid { Grid, columns }

// If the signals take more masks than this to repeat, only a short window is kept.
const max_masks = 1 << 16
const short_window = 64

pub type Lights {
  signals: List<Signal>,
  grid: Grid,
  repeats: Bool,  // the window is a whole number of every signal's cycles
  start: Size,
  seconds: Size where it >= 1,
  masks: List<u32>,
}

pub fn Lights.new(take signals: List<Signal>, grid: Grid, now: Size) -> Lights {
  cycle = common_cycle(signals, max(max_masks / grid.rows, short_window))
  seconds = short_window.round_up(cycle else 1)
  masks = List.filled(seconds * grid.rows, u32(0))
  var lights = Lights { signals, grid, repeats: cycle is not none, start: now, seconds, masks }
  lights.fill()
  lights
}

// Moves the window on if it has to, and returns how many seconds it has from `now` on.
pub fn Lights.advance_to(edit self, now: Size) -> Size {
  if now >= @start + @seconds {
    if @repeats {
      @start = now - (now - @start) % @seconds
    } else {
      @start = now
      @fill()
    }
  }

  @start + @seconds - now
}

// The masks for the second that starts at `now`, and then for the rest of the window.
pub fn Lights.masks_from(self, now: Size) -> [u32] { @masks[(now - @start) * @grid.rows..] }

fn Lights.fill(edit self) {
  @masks.fill(u32.max_value())
  for signal in @signals {
    slot = @grid.slot_of(signal.boundary)
    others = ~(u32(1) << (slot % columns))
    var phase = signal.phase(@start)
    for at in slot / columns..@masks.size by @grid.rows {
      if phase >= signal.green { @masks[at] &= others }
      phase = if phase + 1 == signal.cycle { 0 } else { phase + 1 }
    }
  }
}
