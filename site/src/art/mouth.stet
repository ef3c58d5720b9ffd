// The eight teeth, each drawn with whatever is still wrong with it.
import math { pi }
import ../rules/teeth { Tooth }
import ../scene { Scene }
import ./motion { Point, mix }
import ./pen { Pen }

const teeth_in_a_row = 4
const enamel = "#ffffff"

fn is_upper(position: Int) -> Bool { position < teeth_in_a_row }

fn is_fang(position: Int) -> Bool { position % teeth_in_a_row is 0 | 3 }

// Where a tooth meets its gum, from the middle of the head. `smile` closes the jaw, from 0 to 1.
fn root_of(position: Int, smile: F64) -> Point {
  across = F64(position % teeth_in_a_row) - 1.5
  if is_upper(position) { return Point { x: across * 39.0, y: 13 } }
  Point { x: across * 35.0, y: mix(122, 84, smile) - (if is_fang(position) { 9.0 } else { 0.0 }) }
}

// The middle of a tooth in the open mouth, from the middle of the head.
pub fn middle_of(position: Int) -> Point {
  root_of(position, 0).plus(0, if is_upper(position) { 20.0 } else { -20.0 })
}

pub fn draw(pen: Pen, scene: Scene, smile: F64) {
  (corner, bulge, jaw) = (mix(84, 102, smile), mix(112, 92, smile), mix(128, 88, smile))
  lips = "M{-corner} -4 H{corner} C{bulge} {jaw * 0.7} 60 {jaw} 0 {jaw} C-60 {jaw} {-bulge} {jaw * 0.7} {-corner} -4 Z"
  pen.shape(lips, "#5a1d2c")
  pen.inside(lips, () => {
    pen.oval(0, jaw - 14.0, 62, 42, "#d95f6e", outlined: false)
    for position, tooth in reverse scene.visit.teeth {
      root = root_of(position, smile)
      pen.at(root.x, root.y, turn: if is_upper(position) { 0.0 } else { pi }, () => {
        draw_tooth(pen, tooth, is_fang(position))
      })
    }

    pen.line(lips, color: "#ee8f96", width: 13)
  })

  pen.line(lips)
  for position in 0..scene.visit.teeth.size { draw_gleam(pen, scene, position, smile) }
}

// The tooth hangs down from the origin. Its ailment shrinks as the work goes on.
fn draw_tooth(pen: Pen, tooth: Tooth, is_pointed: Bool) {
  outline = if is_pointed {
    "M-17 -6 H17 Q19 28 0 49 Q-19 28 -17 -6 Z"
  } else {
    "M-17 -6 H17 V26 Q17 36 7 36 H-7 Q-17 36 -17 26 Z"
  }

  treatment = tooth.needs else return pen.shape(outline, enamel)
  left = 1.0 - F64(tooth.progress) / F64(treatment.work)
  pen.at(0, 0, turn: if treatment == :straighten { 0.55 * left } else { 0.0 }, () => {
    pen.shape(outline, enamel)
    pen.inside(outline, () => {
      match treatment {
        :polish => draw_stain(pen, left)
        :scale => {
          draw_stain(pen, 1)
          for x in [-13.0, 0.0, 13.0] {
            pen.oval(x, 2, 9, (28.0 - x.abs() * 0.5) * left, "#7f8f3a", outlined: false)
          }
        }
        :drill => {
          for (x, y) in [(-7.0, 14.0), (7.0, 16.0), (1.0, 27.0)] {
            pen.circle(x, y, 8.0 * left, "#6b4226", outlined: false)
          }

          pen.circle(0, 20, 8, "#3b2a26", outlined: false)
        }
        :fill => {
          pen.circle(0, 20, 8, "#3b2a26", outlined: false)
          pen.circle(0, 20, 8.0 * (1.0 - left), enamel, outlined: false)
        }
        :straighten => pen.shape(outline, "rgb(150 165 205 / {0.6 * left})")
      }
    })

    pen.line(outline)
  })
}

fn draw_stain(pen: Pen, depth: F64) {
  pen.box(-20, -8, 40, 60, "rgb(226 190 74 / {depth})", outlined: false)
}

// A tooth gleams once when a treatment ends, and they all take turns in the finished smile.
fn draw_gleam(pen: Pen, scene: Scene, position: Int, smile: F64) {
  time = if smile > 0.0 {
    (scene.since(:ended) + 0.9 * F64(position)) % 2.4
  } else {
    scene.since(:treated(position))
  }

  if time >= 0.7 { return }
  place = root_of(position, smile).plus(9, if is_upper(position) { 18.0 } else { -14.0 })
  pen.at(place.x, place.y, turn: time * 2.0, scale: (time / 0.7 * pi).sin(), () => {
    pen.shape("M0 -22 Q3 -3 22 0 Q3 3 0 22 Q-3 3 -22 0 Q-3 -3 0 -22 Z", "#fff3a8")
  })
}
