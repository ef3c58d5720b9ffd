// Points, easing and other small sums for drawing.
import math { tau }
import ../rules/tail

pub data Point { x: F64, y: F64 }

pub fn Point.new(x: Int, y: Int) -> Point { Point { x: F64(x), y: F64(y) } }

pub fn Point.plus(self, x: F64, y: F64) -> Point { Point { x: @x + x, y: @y + y } }

pub fn Point.toward(self, other: Point, share: F64) -> Point {
  Point { x: mix(@x, other.x, share), y: mix(@y, other.y, share) }
}

// The point that's `distance` away at `angle`, which is in radians clockwise, as on a canvas.
pub fn Point.along(self, angle: F64, distance: F64) -> Point {
  @plus(angle.cos() * distance, angle.sin() * distance)
}

pub fn Point.angle_to(self, other: Point) -> F64 { (other.y - @y).atan2(other.x - @x) }

pub fn Point.distance_to(self, other: Point) -> F64 { (other.x - @x).hypot(other.y - @y) }

// The point as it's written in a path.
pub fn Point.xy(self) -> Text { "{@x.to_fixed(1)} {@y.to_fixed(1)}" }

pub const tail_root = Point(tail.root_x, tail.root_y)

pub fn angle_of(bearing: Int) -> F64 { -F64(bearing) * tau / 3600.0 }

pub fn mix(from: F64, to: F64, share: F64) -> F64 { from + (to - from) * share }

// Goes from 0 to 1 over `duration`, slowing as it arrives, and then stays there.
pub fn ease_out(time: F64, duration: F64) -> F64 {
  left = 1.0 - (time / duration).clamp(0.0, 1.0)
  1.0 - left * left * left
}

// A shudder between -1 and 1 that dies away.
pub fn shudder(time: F64, speed: F64, damping: F64) -> F64 {
  (time * speed).sin() * (-time * damping).exp()
}

// A number from 0 to 1 that looks random, and is the same in every frame.
pub fn scatter(index: Int) -> F64 {
  wave = (F64(index) * 12.9898).sin() * 43758.5453
  wave - wave.floor()
}
