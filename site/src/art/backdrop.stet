// The parts of the surgery that no flinch can change.
import browser
import ./pen { Pen, brass, cream, dark_wood, wood }

pub const width = 1200.0
pub const height = 720.0

// It's most of the picture's area, so it's painted once and then copied into each frame.
pub fn paint(canvas: HTMLCanvasElement, pixels_across: Int, pixels_down: Int) {
  canvas.width = pixels_across
  canvas.height = pixels_down
  if canvas.get_context("2d") is some(context) {
    pen = Pen { context }
    pen.at(0, 0, scale: F64(pixels_across) / width, () => draw(pen))
  }
}

fn draw(pen: Pen) {
  draw_wall(pen)
  draw_floor(pen)
  pen.at(140, 130, () => draw_window(pen))
  draw_shelf(pen, 788, 330, 172)
  draw_shelf(pen, 894, 200, 200)
  draw_cabinet(pen)
}

fn draw_wall(pen: Pen) {
  pen.box(0, 0, width, height, "#cfe5d3", corner: 0, outlined: false)
  for stripe in 0..20 {
    pen.box(F64(stripe) * 60.0 + 15.0, 0, 30, 460, "#c6dfcc", outlined: false)
  }

  pen.box(-5, 462, 1210, 130, "#8dbcae")
  for panel in 0..12 {
    pen.box(F64(panel) * 100.0 + 14.0, 484, 72, 78, "#81b2a5", outlined: false)
  }

  pen.box(-5, 456, 1210, 12, cream)
  pen.box(-5, 576, 1210, 16, cream)
}

// Each row of tiles is wider than the one behind it.
fn draw_floor(pen: Pen) {
  pen.box(-5, 592, 1210, 140, "#f0dfbf")
  edges = [(594, 76), (624, 86), (666, 100), (720, 118)]
  for row in 0..3 {
    ((top, back), (bottom, front)) = (edges[row], edges[row + 1])
    for tile in (row % 2 - 8)..8 by 2 {
      path = "M{600 + tile * back} {top} h{back} L{600 + (tile + 1) * front} {bottom} h{-front} Z"
      pen.shape(path, "#dfc39c", outlined: false)
    }
  }
}

fn draw_window(pen: Pen) {
  arch = "M-76 80 V-20 A76 76 0 0 1 76 -20 V80 Z"
  pen.shape(arch, "#a9daf0")
  pen.inside(arch, () => {
    pen.at(-24, -34, () => {
      pen.shape(
        "M-36 10 a13 13 0 0 1 6 -24 a20 20 0 0 1 38 -4 a15 15 0 1 1 14 28 Z",
        "white",
        outlined: false,
      )
    })

    pen.shape("M22 50 V8 l8 -18 l8 18 V22 H48 V14 l6 -14 l6 14 V50 Z", "#8b9cc4", outlined: false)
    pen.oval(50, 90, 90, 50, "#93c783", outlined: false)
    pen.oval(-50, 96, 90, 46, "#74b26f", outlined: false)
  })

  pen.tube("{arch} M0 -96 V80 M-76 -4 H76", cream, 6)
  pen.box(-92, 78, 184, 13, cream)
}

fn draw_shelf(pen: Pen, left: F64, top: F64, length: F64) {
  for x in [left + 22.0, left + length - 34.0] {
    pen.shape("M{x} {top} h12 v22 q-6 16 -12 0 Z", dark_wood)
  }

  pen.box(left, top, length, 11, wood)
}

fn draw_cabinet(pen: Pen) {
  for x in [968.0, 1152.0] { pen.box(x, 600, 16, 20, dark_wood) }
  pen.box(958, 506, 220, 100, wood)
  for x in [970.0, 1073.0] {
    for y in [521.0, 562.0] {
      pen.box(x, y, 93, 33, "#b97a4d")
      pen.circle(x + 46.0, y + 16.0, 5, brass)
    }
  }

  pen.box(948, 500, 240, 12, dark_wood)
}
