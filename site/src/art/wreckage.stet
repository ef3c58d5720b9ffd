// The room's objects: standing, falling, or in pieces on the floor.
import math { tau }
import ../rules/objects { Object }
import ../scene { Scene }
import ./motion { Point, ease_out, scatter }
import ./ornaments
import ./pen { Pen }

pub const fall_seconds = 0.6

pub fn draw(pen: Pen, scene: Scene) {
  for object in scene.visit.room.objects {
    if scene.visit.room.is_standing(object) {
      pen.at(F64(object.x), F64(object.y), () => ornaments.draw(pen, object, scene.now()))
    }
  }

  for object in scene.visit.room.broken {
    time = scene.since(:broke(object))
    if time < fall_seconds {
      draw_fall(pen, object, time / fall_seconds)
    } else {
      place = landing_place(object)
      pen.at(place.x, place.y, () => draw_pieces(pen, object, time - fall_seconds))
    }
  }
}

fn landing_place(object: Object) -> Point {
  Point {
    x: F64(object.x) + 50.0 * scatter(Int(object) + 40) - 25.0,
    y: 664.0 + 34.0 * scatter(Int(object) + 1),
  }
}

// It hops up as it's hit, and tumbles on the way down.
fn draw_fall(pen: Pen, object: Object, share: F64) {
  place = Point(object.x, object.y).toward(landing_place(object), share * share)
  hop = 260.0 * share * (1.0 - share)
  spin = if Int(object) % 2 == 0 { 4.0 } else { -3.0 }
  pen.at(place.x, place.y - hop, turn: spin * share, () => ornaments.draw(pen, object, 0))
}

fn draw_pieces(pen: Pen, object: Object, time: F64) {
  spread = ease_out(time, 0.5)
  size = F64(object.radius)
  if ornaments.liquid_in(object) is some(liquid) {
    pen.oval(0, 4, 2.0 * size * spread, 0.45 * size * spread, liquid, outlined: false)
  }

  for piece in 0..object.radius / 4 {
    seed = 100 * Int(object) + 4 * piece
    x = (scatter(seed) - 0.5) * 3.4 * size * spread
    bounce = 220.0 * scatter(seed + 1) * spread * (1.0 - spread)
    y = (scatter(seed + 2) - 0.5) * 22.0 * spread - bounce
    pen.at(
      x,
      y,
      turn: tau * scatter(seed + 3) * spread,
      scale: 0.6 + 0.3 * scatter(seed + 1),
      () => {
        pen.shape("M-13 7 L-3 -11 L6 -3 L14 8 Z", ornaments.color_of(object))
      },
    )
  }

  if object == :fishbowl {
    pen.at(
      0,
      -22.0 * (time * 5.0).sin().abs(),
      turn: 0.6 * (time * 5.0).cos(),
      () => ornaments.draw_fish(pen),
    )
  }
}
