// Each breakable object, drawn in one piece round the origin.
import ../rules/objects { Object }
import ./pen { Pen, brass, cream, dark_wood, ink, red, wood }

const glass = "#e6f5f7"
const china_blue = "#3d62ad"

// The color that it's mostly made of, and that its pieces will be.
pub table color_of(object: Object) -> Str {
  :spittoon or :bust or :vase => "#f7f4ee"
  :fern                       => "#cf6f45"
  :teapot                     => "#ee9fae"
  :diploma or :clock          => wood
  :crocodile                  => "#6da55b"
  else                        => glass
}

pub table liquid_in(object: Object) -> Str? {
  :fishbowl  => some("#8fd0ee")
  :mouthwash => some("#f277a8")
  :leeches   => some("#b9d67a")
  :teapot    => some("#b5793f")
  else       => none
}

pub fn draw(pen: Pen, object: Object, now: F64) {
  color = color_of(object)
  match object {
    :cotton | :mouthwash | :lollipops | :leeches | :spare_teeth => draw_jar(pen, object, now)
    :spittoon => draw_spittoon(pen, color)
    :fern => draw_fern(pen, color)
    :teapot => draw_teapot(pen, color)
    :fishbowl => draw_fishbowl(pen, now)
    :bust => draw_bust(pen, color)
    :vase => draw_vase(pen, color)
    :diploma => draw_diploma(pen)
    :clock => draw_clock(pen, now)
    :crocodile => draw_crocodile(pen, color)
    :mirror => draw_mirror(pen)
  }
}

fn draw_jar(pen: Pen, jar: Object, now: F64) {
  pen.at(0, 0, scale: F64(jar.radius) / 22.0, () => {
    pen.box(-19, -19, 38, 44, glass, corner: 9)
    if liquid_in(jar) is some(liquid) {
      pen.box(-16, -9, 32, 31, liquid, corner: 6, outlined: false)
    }

    for index, (x, y) in [(-7.0, 13.0), (8.0, 9.0), (-2.0, -3.0)] {
      pen.at(x, y, scale: 0.55, () => draw_jar_item(pen, jar, index, now))
    }

    pen.box(-15, -27, 30, 9, brass)
  })
}

fn draw_jar_item(pen: Pen, jar: Object, index: Int, now: F64) {
  require 0 <= index < 3

  match jar {
    :cotton => pen.circle(0, 0, 14, "white")
    :leeches => pen.line("M-11 0 q6 {(now * 4.0 + F64(index)).sin() * 12.0} 11 0 t11 0", width: 7)
    :spare_teeth => pen.shape("M-11 -10 Q0 -15 11 -10 L8 12 L0 2 L-8 12 Z", "white")
    :lollipops => {
      pen.line("M0 0 V20")
      pen.circle(0, -4, 11, [red, "#f4c542", "#7bc47f"][index])
    }
    else => pen.circle(0, 0, 5, "#fcd3e4", outlined: false)
  }
}

fn draw_spittoon(pen: Pen, color: Str) {
  pen.shape("M-28 -24 H28 L14 -8 C42 4 32 32 14 32 H-14 C-32 32 -42 4 -14 -8 Z", color)
  pen.oval(0, -24, 28, 6, china_blue)
  pen.line("M-24 12 q6 -8 12 0 t12 0 t12 0 t12 0", color: china_blue)
}

fn draw_fern(pen: Pen, color: Str) {
  for frond in [-2.0, 2.0, -1.0, 1.0, 0.0] {
    pen.at(
      0,
      10,
      turn: frond * 0.5,
      () => pen.shape("M0 0 Q-17 -28 0 -46 Q17 -28 0 0 Z", "#5fa860"),
    )
  }

  pen.shape("M-19 12 H19 L14 36 H-14 Z", color)
  pen.box(-23, 5, 46, 10, color)
}

fn draw_teapot(pen: Pen, color: Str) {
  pen.tube("M16 -6 C36 -12 34 16 16 14 M-16 12 Q-26 8 -30 -8", color, 4)
  pen.oval(0, 5, 21, 19, color)
  pen.shape("M-12 -11 Q0 -24 12 -11 Z", cream)
  pen.circle(0, -21, 3.5, brass)
  for x in [-10.0, 0.0, 10.0] { pen.circle(x, 6, 3, cream, outlined: false) }
}

fn draw_fishbowl(pen: Pen, now: F64) {
  pen.circle(0, 0, 31, glass)
  pen.shape("M-26 -11 A28 28 0 1 0 26 -11 Z", "#8fd0ee", outlined: false)
  pen.box(-19, -33, 38, 8, glass)
  pen.at((now * 1.3).sin() * 7.0, 8.0 + (now * 2.1).sin() * 3.0, scale: 0.8, () => draw_fish(pen))
}

pub fn draw_fish(pen: Pen) {
  pen.shape("M-15 0 Q-4 -15 8 -2 L18 -9 V9 L8 2 Q-4 15 -15 0 Z", "#f58a2e")
  pen.circle(-7, -1, 2, ink, outlined: false)
}

fn draw_bust(pen: Pen, color: Str) {
  pen.shape("M0 14 C-50 10 -48 -40 -8 -2 M0 14 C50 10 48 -40 8 -2", "#e4dff2")
  pen.box(-18, 32, 36, 10, color)
  pen.shape("M-26 14 Q-6 8 -6 -4 H6 Q6 8 26 14 Q20 32 0 32 Q-20 32 -26 14 Z", color)
  pen.oval(0, -14, 15, 17, color)
  pen.shape("M-13 -26 l-2 -14 l9 6 l6 -9 l6 9 l9 -6 l-2 14 Z", brass)
  pen.line("M-9 -15 q3 3 6 0 M3 -15 q3 3 6 0 M-4 -6 q4 4 8 0", width: 1.5)
}

fn draw_vase(pen: Pen, color: Str) {
  pen.shape(
    "M-15 -38 H15 Q6 -26 12 -20 C40 -6 22 24 14 38 H-14 C-22 24 -40 -6 -12 -20 Q-6 -26 -15 -38 Z",
    color,
  )
  pen.line(
    "M-18 -10 H18 M-14 27 H14 M-17 10 q8 -20 17 -2 t17 -2 M-6 -30 H6",
    color: china_blue,
    width: 4,
  )
}

fn draw_diploma(pen: Pen) {
  pen.box(-33, -25, 66, 50, wood)
  pen.box(-26, -18, 52, 36, cream, outlined: false)
  pen.line("M-16 -10 H16 M-19 -2 H19 M-19 6 H2", width: 2)
  pen.circle(14, 10, 5.5, red, outlined: false)
}

fn draw_clock(pen: Pen, now: F64) {
  pen.at(0, 16, turn: (now * 4.0).sin() * 0.35, () => {
    pen.line("M0 0 V26")
    pen.circle(0, 28, 6, brass)
  })

  pen.shape("M-25 26 V-16 L0 -36 L25 -16 V26 Z", wood)
  pen.tube("M-33 -11 L0 -38 L33 -11", dark_wood, 5)
  pen.circle(0, -21, 4, ink)
  pen.circle(0, 5, 16, cream)
  pen.line("M0 16 V5 l8 -3", width: 2.5)
}

fn draw_crocodile(pen: Pen, color: Str) {
  pen.tube("M-8 14 l-5 12 M20 14 l5 12", color, 6)
  pen.shape(
    "M-52 -2 L-26 -6 q4 -14 14 -4 l8 -6 l6 6 l8 -6 l6 6 l8 -5 l5 8 Q44 -8 48 -26 Q60 16 20 18 H-20 L-52 10 Z",
    color,
  )
  pen.line("M-50 5 l5 3 l5 -3 l5 3 l5 -3 l5 3", width: 2)
  pen.circle(-19, -6, 2.5, ink, outlined: false)
}

fn draw_mirror(pen: Pen) {
  pen.circle(0, -47, 7, brass)
  pen.oval(0, 0, 39, 46, brass)
  pen.oval(0, 0, 30, 37, glass)
  pen.line("M-16 0 L4 -22 M-10 14 L16 -14", color: "white", width: 5)
}
