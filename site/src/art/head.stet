// The manticore's face, which shows just how well he's coping.
import math { tau }
import ../scene { Scene }
import ./body { fur, pale_fur }
import ./motion { Point, ease_out, shudder }
import ./mouth
import ./pen { Pen, ink }

pub const center = Point(218, 420)

type Mood = anxious | wincing | startled | beaming

fn mood_of(scene: Scene) -> Mood {
  if scene.visit.phase is :over { return :beaming }
  if scene.visit.phase is :flinching(_) or scene.since(:pinched) < 0.4 { return :startled }
  if scene.visit.strain() > 0.6 { :wincing } else { :anxious }
}

pub fn draw(pen: Pen, scene: Scene) {
  strain = scene.visit.strain()
  smile = if scene.visit.phase is :over { ease_out(scene.since(:ended), 0.6) } else { 0.0 }
  jolt = shudder(scene.since(:flinched), 16, 6) + 0.5 * shudder(scene.since(:pinched), 30, 9)
  tremble = (scene.now() * 55.0).sin() * 2.5 * strain * strain
  sway = smile * 0.06 * (scene.now() * 2.5).sin() - 0.1 * jolt
  pen.at(center.x + tremble, center.y - 16.0 * jolt, turn: sway, scale: 1.0 + 0.1 * smile, () => {
    pen.shape(mane(17, 146, 178.0 + 22.0 * strain), "#8f3524")
    pen.shape(mane(13, 122, 146.0 + 12.0 * strain), "#b5482a", outlined: false)
    draw_face(pen, chin: 146.0 - 32.0 * smile, blush: max(strain, 0.6 * smile))
    mouth.draw(pen, scene, smile)
    draw_muzzle(pen)
    if smile > 0.0 {
      pen.at(36, 146, turn: 0.3, scale: smile, () => draw_sticker(pen))
    }

    for side in [-1.0, 1.0] { pen.at(side * 44.0, -58, () => draw_eye(pen, scene, side)) }
    draw_sweat(pen, scene.now(), strain)
  })
}

fn mane(tufts: Int, inner: F64, outer: F64) -> Text {
  middle = Point(0, 8)
  step = tau / F64(tufts)
  var path = "M{middle.along(0, inner).xy()}"
  for tuft in 0..tufts {
    start = F64(tuft) * step
    path.add(
      "Q{middle.along(start + 0.15 * step, outer - 6.0).xy()} {middle.along(start + 0.75 * step, outer).xy()}"
    )
    path.add(
      "Q{middle.along(start + 0.7 * step, inner + 10.0).xy()} {middle.along(start + step, inner).xy()}"
    )
  }

  path
}

fn draw_face(pen: Pen, chin: F64, blush: F64) {
  pen.shape("M-84 100 L-74 178 Q0 200 74 178 L84 100 Z", "#dff1fa")
  pen.dashes("M-64 168 Q0 187 64 168", "#7fb2d0", width: 2.5)
  for x in [-88.0, 88.0] {
    pen.circle(x, -98, 28, fur)
    pen.circle(x, -98, 15, "#d9776b", outlined: false)
  }

  pen.shape(
    "M0 -116 C70 -116 104 -80 112 -20 C128 70 90 {chin} 0 {chin} C-90 {chin} -128 70 -112 -20 C-104 -80 -70 -116 0 -116 Z",
    fur,
  )
  pen.shape(
    "M-44 -114 Q-10 -146 44 -116 Q30 -100 16 -108 Q4 -84 -12 -106 Q-28 -96 -44 -114 Z",
    "#b5482a",
  )
  for x in [-84.0, 84.0] {
    pen.oval(x, -24, 21, 13, "rgb(226 74 62 / {0.15 + 0.6 * blush})", outlined: false)
  }
}

// However the room looks, he gets a gold star.
fn draw_sticker(pen: Pen) {
  pen.shape("M0 -25 L7 -9 L24 -8 L11 4 L15 21 L0 12 L-15 21 L-11 4 L-24 -8 L-7 -9 Z", "#ffd23f")
}

fn draw_muzzle(pen: Pen) {
  pen.shape(
    "M0 -28 C-40 -40 -86 -20 -82 2 C-76 22 -16 22 0 8 C16 22 76 22 82 2 C86 -20 40 -40 0 -28 Z",
    pale_fur,
  )
  pen.line("M0 -14 V8")
  pen.shape("M-24 -36 Q0 -46 24 -36 Q20 -16 0 -11 Q-20 -16 -24 -36 Z", "#7d3a3a")
  pen.oval(-7, -33, 7, 3, "#b9736c", outlined: false)
  pen.line(
    "M-62 -8 q-36 -12 -70 -4 M-62 2 q-36 -2 -66 14 M62 -8 q36 -12 70 -4 M62 2 q36 -2 66 14",
    width: 1.5,
  )
}

// `side` is -1 for the eye on the left, and 1 for the other.
fn draw_eye(pen: Pen, scene: Scene, side: F64) {
  match mood_of(scene) {
    :beaming => pen.line("M-18 4 Q0 -22 18 4", width: 5)
    :wincing => {
      pen.line("M{side * 18.0} -12 L{side * -15.0} 2 L{side * 18.0} 10", width: 5)
      pen.line("M{side * -20.0} -16 L{side * 16.0} -30", color: "#8f3524", width: 7)
    }
    :startled => {
      pen.oval(0, -6, 23, 26, "white")
      pen.circle(0, -6, 4, ink)
    }
    :anxious => {
      // He can't take his eyes off his own tail.
      pupil = Point(3, 0).along(motion.angle_of(scene.visit.tail.bearing()), 7)
      pen.oval(0, 0, 20, 20.0 - 7.0 * scene.visit.strain(), "white")
      pen.circle(pupil.x, pupil.y, 7, ink)
      pen.circle(pupil.x - 3.0, pupil.y - 3.0, 2.5, "white", outlined: false)
      pen.line("M{side * -16.0} -36 Q0 -26 {side * 24.0} -23", color: "#8f3524", width: 7)
    }
  }
}

fn draw_sweat(pen: Pen, now: F64, strain: F64) {
  for drop, x in [-84.0, 88.0, -100.0, 76.0] {
    if strain < 0.3 + 0.15 * F64(drop) { continue }
    fall = (now * 1.3 + 0.37 * F64(drop)) % 1.0
    pen.at(x, -88.0 + 60.0 * fall, opacity: 2.0 - 2.0 * fall, () => {
      pen.shape("M0 -12 Q14 8 0 9 Q-14 8 0 -12 Z", "#bfe8fb")
    })
  }
}
