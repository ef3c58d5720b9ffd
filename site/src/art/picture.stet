// The whole picture, from the back to the front.
import browser
import ../rules/outlook { Outlook }
import ../scene { Scene }
import ./aim
import ./backdrop
import ./body
import ./equipment
import ./head
import ./motion { shudder }
import ./pen { Pen }
import ./plover
import ./trail
import ./wreckage

// A flinch shakes the room, unless the person has asked for less motion.
pub fn draw(
  pen: Pen,
  painted_backdrop: HTMLCanvasElement,
  scene: Scene,
  ahead: Outlook?,
  may_shake: Bool,
) {
  force = if may_shake { scene.last_flinch?.lash.force else 0 } else { 0 }
  shake = F64(force) / 1000.0 * shudder(scene.since(:flinched), 50, 8)

  // Nothing may show through from the last frame, even if the backdrop has been lost.
  pen.context.clear_rect(0, 0, backdrop.width, backdrop.height)

  // This fills the strip that a shake uncovers.
  if shake.abs() > 0.1 { draw_backdrop(pen, painted_backdrop) }
  pen.at(shake, 0.4 * shake, () => {
    draw_backdrop(pen, painted_backdrop)
    draw_layers(pen, scene, ahead)
  })
}

fn draw_backdrop(pen: Pen, painted: HTMLCanvasElement) {
  pen.context.draw_image(painted, 0, 0, backdrop.width, backdrop.height)
}

fn draw_layers(pen: Pen, scene: Scene, ahead: Outlook?) {
  aim.draw_wedge(pen, scene)
  wreckage.draw(pen, scene)
  equipment.draw_lamp(pen, scene)
  equipment.draw_tools(pen, scene)
  body.draw_chair(pen)
  plover.draw_teacups(pen, scene.visit.flinches)
  body.draw(pen, scene)
  head.draw(pen, scene)
  plover.draw(pen, scene)
  body.draw_tail(pen, scene)
  equipment.draw_light(pen, scene)
  if ahead is some(outlook) { trail.draw(pen, outlook) }
  aim.draw_targets(pen, scene)
}
