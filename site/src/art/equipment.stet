// The lamp, the tray, and the tools that fly between the tray and the wall.
import math { tau }
import ../rules/room { Fixture }
import ../rules/tools { Tool }
import ../scene { Scene }
import ./backdrop
import ./motion { Point, ease_out, mix, shudder }
import ./pen { Pen, brass, cream, ink, steel }

const lamp = Point(Fixture.lamp.x, Fixture.lamp.y)
const tray = Point(Fixture.tray.x, Fixture.tray.y)

// The lamp's two resting angles.
const at_the_mouth = 2.3
const at_the_ceiling = -0.9

const flight_seconds = 0.6

pub table handle_color(tool: Tool) -> Str {
  :brush  => "#4aa3df"
  :scaler => "#58b368"
  :drill  => "#e2574c"
  :filler => "#f4c542"
  :pliers => "#a678c9"
}

fn lamp_angle(scene: Scene) -> F64 {
  (from, to) = if scene.visit.room.has_light {
    (at_the_ceiling, at_the_mouth)
  } else {
    (at_the_mouth, at_the_ceiling)
  }

  mix(from - tau, to + tau, ease_out(scene.since(:lamp_spun), 1.5))
}

pub fn draw_lamp(pen: Pen, scene: Scene) {
  pen.tube("M{lamp.x} 0 V{lamp.y}", brass, 6)
  pen.box(lamp.x - 24.0, -4, 48, 16, brass)
  pen.at(lamp.x, lamp.y, turn: lamp_angle(scene), () => {
    pen.shape("M22 -40 C-44 -38 -44 38 22 40 Z", "#2f7d6b")
    pen.oval(22, 0, 11, 40, "#fff3a8")
    pen.oval(24, 0, 9, 13, "white")
    pen.circle(-4, 0, 6, brass)
  })
}

// This goes over everything that it lights, or leaves in the gloom.
pub fn draw_light(pen: Pen, scene: Scene) {
  turned = ease_out(scene.since(:lamp_spun), 1)
  gloom = if scene.visit.room.has_light { 1.0 - turned } else { turned }
  if gloom > 0.0 {
    // It goes past the room's edges, which a shake brings into view.
    pen.box(
      -50,
      -50,
      backdrop.width + 100.0,
      backdrop.height + 100.0,
      "rgb(30 24 70 / {0.25 * gloom})",
      outlined: false,
    )
  }

  pen.at(lamp.x, lamp.y, turn: lamp_angle(scene), () => {
    pen.glow("M30 -38 L400 -120 V120 L30 38 Z", "255 246 180", length: 400)
  })
}

pub fn draw_tools(pen: Pen, scene: Scene) {
  swing = 16.0 * shudder(scene.since(:tools_scattered), 9, 2.5)
  pen.at(tray.x + swing, tray.y, () => {
    pen.line("M{-swing} {-tray.y} L0 -96 M-52 18 L0 -96 L52 18", color: "#6b5a55", width: 2)
  })

  for tool in Tool.all {
    if tool_in_wing(scene) != some(tool) { draw_loose_tool(pen, scene, tool, swing) }
  }

  pen.at(tray.x + swing, tray.y, () => pen.shape("M-56 16 H56 L46 36 H-46 Z", steel))
}

// The dentist picks up the tool that she needs next, once it has landed.
pub fn tool_in_wing(scene: Scene) -> Tool? {
  tool = try scene.visit.procedure()?.tool
  if scene.since(:moved(tool)) < flight_seconds { none } else { tool }
}

fn draw_loose_tool(pen: Pen, scene: Scene, tool: Tool, swing: F64) {
  flown = min(scene.since(:moved(tool)) / flight_seconds, 1.0)
  nearness = if scene.visit.room.in_reach.has(tool) { flown } else { 1.0 - flown }
  peg = Point(tool.x, tool.y)
  if nearness == 0.0 { draw_peg(pen, scene, tool) }
  place = peg.toward(tray.plus(swing + 18.0 * F64(Int(tool) - 2), -4), nearness)
  hop = 320.0 * nearness * (1.0 - nearness)
  pen.at(place.x, place.y - hop, turn: mix(1.125 * tau, 0.25 * tau, nearness), () => {
    pen.at(-28, 0, () => draw_tool(pen, tool, length: 56))
  })
}

// A tool that some tooth needs next has a ring that beckons.
fn draw_peg(pen: Pen, scene: Scene, tool: Tool) {
  pen.at(F64(tool.x), F64(tool.y), () => {
    radius = F64(tools.radius)
    if scene.visit.teeth.any(tooth => tooth.needs?.tool == some(tool)) {
      pen.circle(0, 0, radius + 5.0 + 2.0 * (scene.now() * 5.0).sin(), "#6cc797", outlined: false)
    }

    pen.circle(0, 0, radius, cream, outlined: false)
  })
}

// The tool's tip is at the origin, and its handle is to the right. The shaft is telescopic.
pub fn draw_tool(pen: Pen, tool: Tool, length: F64) {
  pen.tube("M16 0 H{length}", steel, 2.5)
  pen.tube("M{length - 20.0} 0 H{length}", handle_color(tool), 8)
  match tool {
    :brush => {
      pen.box(0, -12, 20, 11, "white")
      pen.tube("M0 0 H22", handle_color(tool), 4)
    }
    :scaler => pen.tube("M18 0 C8 0 12 -14 2 -10 Q-3 -6 0 2", steel, 2.5)
    :drill => pen.shape("M-3 0 L24 -8 V8 Z M8 -3 l3 7 M16 -5 l3 11", steel)
    :filler => {
      pen.line("M-2 0 H10")
      pen.box(8, -7, 20, 14, "white")
    }
    :pliers => pen.tube("M0 -5 Q10 -15 20 0 Q10 15 0 5", steel, 3.5)
  }
}
