// The tail drifts back and forth across the room, whatever the manticore would like.
import math { tau }

// The room is 1200 by 720, with y going down. The tail turns about this point.
pub const root_x = 620
pub const root_y = 520

// A bearing is in tenths of a degree. 0 points to the right, and 900 straight up.
pub const lowest = -180
pub const highest = 1320
pub type Bearing = Int where lowest <= it <= highest

// A long swing with a smaller wobble on top. It can be read, but doesn't repeat exactly.
pub type Tail { phase: F64, wobble_offset: F64 }

pub fn Tail.new(seed: Int) -> Tail { Tail { phase: 0.0, wobble_offset: F64(seed % 1000) } }

pub fn Tail.bearing(self) -> Bearing {
  // The arcsine flattens the wave, so that the tail doesn't linger at the ends of its swing.
  swing = (0.96 * @phase.sin()).asin() / 0.96.asin()
  wobble = (2.7 * @phase + @wobble_offset).sin()
  share = 0.5 + 0.46 * swing + 0.04 * wobble
  (F64(lowest) + share * F64(highest - lowest)).to_int_clamped(lowest, highest)
}

// Drifts for one tick. A swing there and back takes 900 ticks at an agitation of 0, and 600 at 1.
pub fn Tail.drift(edit self, agitation: F64) { @phase += tau / 900.0 * (1.0 + 0.5 * agitation) }
