// Dr. Plover, who works standing on her patient, and the teacups that she gets through.
import ../scene { Scene }
import ./equipment
import ./head
import ./motion { Point, ease_out, scatter }
import ./mouth
import ./pen { Pen, brass, cream, ink, steel }

const feathers = "#8d9db5"
const breast = "#f6d9ae"
const tallest_stack = 10
const most_cups_drawn = 60

pub fn draw(pen: Pen, scene: Scene) {
  thrown = min(scene.since(:flinched) / 0.55, 1.0)
  force = F64(scene.last_flinch?.lash.force else 0)
  height = (80.0 + force / 50.0) * thrown * (1.0 - thrown)
  feet = Point(490, 478).plus(-48.0 * scene.lean, -height)
  pen.at(feet.x, feet.y, () => draw_body(pen))

  // With no tool, it's her neck that has to stretch to the tooth.
  tool = equipment.tool_in_wing(scene)
  work_site = work_point(scene)
  stretch = if tool is none and work_site is not none { scene.lean } else { 0.0 }
  face = feet.plus(-12, -100).toward((work_site else feet).plus(54, -4), stretch)
  pen.tube(
    "M{feet.plus(-6, -78).xy()} Q{face.plus(60.0 * stretch, -50.0 * stretch).xy()} {face.xy()}",
    breast,
    13,
  )
  pen.at(face.x, face.y, () => draw_head(pen, is_startled: thrown < 1.0))

  wingtip = feet.plus(-40, -46)
  if tool is some(held) {
    tip = wingtip.plus(-46, -26).toward(work_site else wingtip, scene.lean)
    pen.at(
      tip.x,
      tip.y,
      turn: tip.angle_to(wingtip),
      () => equipment.draw_tool(pen, held, tip.distance_to(wingtip)),
    )
  }

  pen.at(
    feet.x,
    feet.y,
    () => pen.shape("M10 -66 Q-8 -70 -16 -56 L-46 -50 Q-16 -22 12 -42 Z", feathers),
  )
  if scene.visit.is_dentist_working() and work_site is some(place) {
    draw_spray(pen, place, scene.now())
  }
}

// The point on the tooth that she's working at, which jiggles as she does.
fn work_point(scene: Scene) -> Point? {
  middle = mouth.middle_of((try scene.visit.procedure()).tooth)
  head.center.plus(middle.x, middle.y).along(scene.now() * 24.0, 3.5)
}

fn draw_body(pen: Pen) {
  pen.line("M-6 -24 V0 h-11 M10 -24 V0 h-10", width: 4)
  pen.shape("M20 -46 L56 -40 L48 -32 L52 -26 L18 -24 Z", feathers)
  pen.shape("M-18 -80 H8 Q32 -62 32 -20 Q0 -12 -28 -20 Q-32 -60 -18 -80 Z", "white")
  pen.box(8, -35, 14, 11, "#dff1fa")
}

fn draw_head(pen: Pen, is_startled: Bool) {
  pen.shape("M-16 -4 L-54 4 L-16 10 Z", "#f58a2e")
  pen.shape("M10 -16 L34 -22 L26 -12 L36 -8 L18 -2 Z", ink)
  pen.circle(0, 0, 21, breast)
  pen.shape("M-20 -7 A21 21 0 0 1 21 2 Q4 -12 -20 -7 Z", ink)
  pen.circle(-5, 1, if is_startled { 11.0 } else { 8.0 }, "white")
  pen.circle(-7, 1, 3, ink, outlined: false)
  pen.oval(-14, -20, 9, 11, steel)
  pen.circle(-14, -20, 2.5, brass, outlined: false)
}

fn draw_spray(pen: Pen, from: Point, now: F64) {
  for speck in 0..7 {
    age = (now * 2.5 + scatter(speck + 1)) % 1.0
    place = from.along(F64(speck) * 0.9, 12.0 + 34.0 * age)
    pen.circle(place.x, place.y, 4.5 * (1.0 - age), "#d8f2ff", outlined: false)
  }
}

pub fn draw_teacups(pen: Pen, cups: Int) {
  for cup in 0..min(cups, most_cups_drawn) {
    x = 300.0 - 50.0 * F64(cup / tallest_stack) + 7.0 * scatter(cup + 1)
    pen.at(x, 700.0 - 8.5 * F64(cup % tallest_stack), turn: 0.2 * scatter(cup + 9) - 0.1, () => {
      pen.line("M13 -13 q14 2 -2 9")
      pen.shape(
        "M-16 -17 H16 Q15 0 6 0 H-6 Q-15 0 -16 -17 Z",
        if cup % 2 == 0 { "#ee9fae" } else { cream },
      )
    })
  }
}
