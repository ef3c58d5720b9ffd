// The manticore from the neck down, and the chair that he's gripping.
import math { tau }
import ../scene { Scene }
import ./motion { Point, angle_of, ease_out, mix, shudder, tail_root }
import ./pen { Pen, brass, cream, steel }

pub const fur = "#f0b454"
pub const pale_fur = "#fbe0a6"
pub const dark_fur = "#d9953c"
const leather = "#35688a"

pub fn draw_chair(pen: Pen) {
  pen.oval(460, 690, 290, 16, "rgb(53 33 43 / 0.15)", outlined: false)
  pen.box(432, 600, 76, 70, steel)
  pen.box(422, 636, 96, 12, brass)
  pen.shape("M350 692 q6 -30 60 -30 h120 q54 0 60 30 Z", steel)
  pen.tube("M150 480 L280 612 H650 L772 650", brass, 8)
  pen.tube("M120 460 L276 588 H650 L770 626", leather, 36)
  pen.line("M290 596 H648 L760 631", color: "#284f6b")
}

pub fn draw(pen: Pen, scene: Scene) {
  kick = shudder(scene.since(:flinched), 12, 5)
  breath = (scene.now() * 2.2).sin() * 3.0 * (1.0 - scene.lean)
  pen.at(618, 556, turn: -0.16 - 0.5 * kick, () => draw_leg(pen, dark_fur))
  pen.shape("M280 480 Q470 {462.0 + breath} 610 496 Q676 520 640 582 H290 Z", fur)
  pen.shape("M340 484 Q470 {470.0 + breath} 570 500 Q500 548 340 530 Z", pale_fur, outlined: false)
  pen.at(596, 580, turn: 0.08 - 0.3 * kick, () => draw_leg(pen, fur))
  pen.at(500, 562, turn: 0.25 * scene.visit.strain() + 0.4 * kick, () => draw_wing(pen))
  draw_arm(pen, claws: 5.0 + 17.0 * scene.visit.strain())
}

fn draw_leg(pen: Pen, color: Str) {
  pen.shape(
    "M-34 8 C-44 -52 40 -56 56 -14 L92 -8 C84 -50 132 -56 134 -14 Q136 24 104 24 H-10 Q-30 24 -34 8 Z",
    color,
  )
  pen.line("M104 -38 l3 13 M119 -38 l-1 13", width: 2.5)
  pen.oval(121, 2, 6, 11, "#d9776b", outlined: false)
}

fn draw_wing(pen: Pen) {
  pen.shape("M-20 -12 Q30 -24 70 30 Q46 22 40 46 Q20 30 6 52 Q-6 28 -24 32 Z", "#8a5a9e")
  pen.line("M-18 -10 Q20 0 40 46 M-18 -10 Q2 14 6 52", width: 2)
}

fn draw_arm(pen: Pen, claws: F64) {
  pen.tube("M420 580 V612", brass, 8)
  pen.box(330, 570, 130, 17, leather, corner: 8)
  pen.tube("M320 524 Q352 560 410 550", fur, 36)
  pen.oval(424, 554, 31, 22, fur)
  pen.line("M416 560 v14 M433 560 v14", width: 2.5)
  for x in [403, 420, 437] { pen.shape("M{x} 570 l5 {claws} l5 {-claws} Z", cream) }
}

// The tail coils tighter as discomfort builds. In a flinch it shoots out across the lash's wedge.
pub fn draw_tail(pen: Pen, scene: Scene) {
  strain = scene.visit.strain()
  var angle = angle_of(scene.visit.tail.bearing()), length = 160.0 - 25.0 * strain
  var coil = 20.0 + 24.0 * strain + (scene.now() * 40.0).sin() * 2.5 * strain
  var bristle = strain
  if scene.last_flinch is some(flinch) {
    time = scene.since(:flinched)
    out = ease_out(time, 0.07) - ease_out(time - 0.24, 0.4)
    swipe = angle_of(flinch.lash.spread()) * (time * 26.0).cos()
    angle = mix(angle, angle_of(flinch.lash.bearing) + swipe, out)
    length = mix(length, F64(flinch.lash.reach()) - 24.0, out)
    coil = mix(coil, 34.0 * (time * 26.0).sin(), out)
    bristle = max(bristle, out)
  }

  pen.at(tail_root.x, tail_root.y, turn: angle, () => {
    path = "M0 0 C{length * 0.4} {coil * 2.0} {length * 0.5} {-coil * 2.0} {length} 0"
    pen.tube(path, fur, 17)
    pen.dashes(path, dark_fur, width: 5)
    pen.at(length, 0, () => draw_spikes(pen, 34.0 + 14.0 * bristle))
  })

  pen.circle(tail_root.x, tail_root.y, 12.5, fur, outlined: false)
}

fn draw_spikes(pen: Pen, length: F64) {
  for spike in -3..=3 {
    pen.at(0, 0, turn: F64(spike) * tau / 8.5, () => pen.shape("M12 -8 L{length} 0 L12 8 Z", cream))
  }

  pen.circle(0, 0, 20, "#b5482a")
  pen.circle(5, -6, 6, "#d4693f", outlined: false)
}
