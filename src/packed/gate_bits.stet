// A gate is all that a bus needs to know of a boundary, in one number, so that it takes one load.
// It's the offset of the cells behind that boundary in the road's bytes, plus 1 while it's red. A
// cell has two bytes, so an offset never uses that lowest bit.

const red_bit: u32 = 1

pub inline fn is_red(gate: u32) -> Bool { gate & red_bit == red_bit }

pub inline fn with_red(gate: u32, red: Bool) -> u32 { (gate & ~red_bit) | u32(red) }

// Where the first layout's cell is.
pub inline fn offset(gate: u32) -> u32 { gate & ~red_bit }

// Where layout k's is. The first's offset is a multiple of all the layouts' bytes, so `|` adds.
pub inline fn offset_in_layout(gate: u32, k: Size) -> u32 { offset(gate) | u32(2 * k) }
