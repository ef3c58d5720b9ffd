import ./lash { Spot }

// The dentist's instruments. When one is out of reach, it hangs on the wall at `x` and `y`.
pub table Tool | label: Str | x: Int | y: Int {
  brush        | "brush"    | 885    | 415
  scaler       | "scaler"   | 745    | 290
  drill        | "drill"    | 985    | 372
  filler       | "filler"   | 800    | 190
  pliers       | "pliers"   | 592    | 285
}

pub const radius = 28

pub fn Tool.spot(self) -> Spot { Spot(@x, @y, radius) }
