// A flinch sweeps a wedge of the room. This works out how large that is, and what lies in it.
import math { tau }
import ./tail { Bearing }

// At this much discomfort, the flinch comes out whether it's let out or not.
pub const unbearable = 10_000
pub type Discomfort = Int where 0 <= it <= unbearable

type Pixels = Int where 0 <= it <= 2000
type Angle = Int where -1800 <= it <= 1800

// Where something is, seen from the root of the tail. `distance` is to its middle, and `half_width`
// is its radius as an angle, in the same units as a bearing.
pub data Spot { bearing: Angle, distance: Pixels, radius: Pixels, half_width: Angle }

// The spot of a circle in the room.
pub fn Spot.new(x: Int, y: Int, radius: Pixels) -> Spot {
  (across, up) = (F64(x) - F64(tail.root_x), F64(tail.root_y) - F64(y))
  to_center = (across * across + up * up).sqrt()
  Spot {
    bearing: tenths_of_a_degree(up.atan2(across)),
    distance: to_center.round().to_int_clamped(0, 2000),
    radius,
    half_width: tenths_of_a_degree((F64(radius) / to_center).asin()),
  }
}

fn tenths_of_a_degree(radians: F64) -> Angle {
  (radians * 3600.0 / tau).round().to_int_clamped(-1800, 1800)
}

pub data Lash { bearing: Bearing, force: Discomfort }

pub fn Lash.is_outburst(self) -> Bool { @force == unbearable }

pub fn Lash.reach(self) -> Int { 170 + 390 * @force / unbearable }

// How far the lash swings to each side of its bearing.
pub fn Lash.spread(self) -> Int {
  if @is_outburst() { 200 } else { 25 + 45 * @force / unbearable }
}

pub fn Lash.hits(self, spot: Spot) -> Bool {
  // This is how far the wedge falls short of the spot's middle, and how far to one side it passes.
  short = max(spot.distance - @reach(), 0)
  aside = max((@bearing - spot.bearing).abs() - @spread(), 0)
  if short > spot.radius or aside > spot.half_width { return false }

  // The spot is round, so a corner of the wedge can miss it by a little of each.
  (along, across) = (short * spot.half_width, aside * spot.radius)
  limit = spot.radius * spot.half_width
  along * along + across * across <= limit * limit
}

// More discomfort never makes a flinch smaller, and a percent more always makes it longer.
pub proof fn flinches_grow(bearing: Bearing, less: Discomfort, more: Discomfort, spot: Spot) {
  require less <= more

  spec small = Lash { bearing, force: less }
  spec large = Lash { bearing, force: more }
  claim if small.hits(spot) { large.hits(spot) }
  claim if more >= less + 100 { large.reach() > small.reach() }
}
