// The whole picture, from the back to the front.
import ../scene { Scene }
import ./backdrop
import ./body
import ./head
import ./pen { Pen }
import ./wreckage

pub fn draw(pen: Pen, scene: Scene) {
  backdrop.draw(pen, scene.now())
  wreckage.draw(pen, scene)
  body.draw_chair(pen)
  body.draw(pen, scene)
  head.draw(pen, scene)
  body.draw_tail(pen, scene)
}
