// What letting go would do, and what the last flinch did.
import math { tau }
import ../rules/headline { Headline }
import ../rules/lash { Lash }
import ../rules/room { Fixture, Outcome }
import ../rules/tools
import ../scene { Scene }
import ../words
import ./labels { Label }
import ./motion { Point, angle_of, ease_out, tail_root }
import ./pen { Pen, cream, green, ink, red }

// One thing in a lash's way, which gets a ring and a label.
data Target { center: Point, radius: Int, label: Text, color: Text }

// This is the middle of Dr. Plover's coat. She leans a little to each side of it.
const dentist = Point(462, 432)
const dentist_radius = 40

const aftermath_rise = 30.0

// Each thing gets the words that it would have if it were all that the lash hit.
fn targets_for(lash: Lash, outcome: Outcome) -> List<Target> {
  var targets = outcome.broken.map(
    object => Target(Point(object.x, object.y), object.radius, :breakage(object.price))
  )
  for tool in outcome.fetched {
    targets.push(Target(Point(tool.x, tool.y), tools.radius, :fetch([tool])))
  }

  if outcome.scattered.first() is some(tool) {
    // If the tray isn't hit, it's an outburst that makes her throw the tool in her wing.
    targets.push(
      if lash.hits(Fixture.tray.spot()) {
        fixture_target(:tray, :scattered)
      } else {
        Target { center: dentist, radius: dentist_radius, label: words.thrown(tool), color: red }
      }
    )
  }

  match outcome.lamp {
    :spun_away => targets.push(fixture_target(:lamp, :lamp_away))
    :spun_back => targets.push(fixture_target(:lamp, :lamp_back))
    :untouched => {}
  }

  targets
}

fn Target.new(center: Point, radius: Int, headline: Headline) -> Target {
  color = if headline.rating() == :harmful { red } else { green }
  Target { center, radius, label: words.in_brief(headline), color }
}

fn fixture_target(fixture: Fixture, headline: Headline) -> Target {
  Target(Point(fixture.x, fixture.y), fixture.radius, headline)
}

fn wedge(lash: Lash) -> Text {
  reach = F64(lash.reach())
  from = tail_root.along(angle_of(lash.bearing + lash.spread()), reach)
  to = tail_root.along(angle_of(lash.bearing - lash.spread()), reach)
  "M{tail_root.xy()} L{from.xy()} A{reach} {reach} 0 0 1 {to.xy()} Z"
}

// This goes behind the objects, so that it doesn't hide what it's pointing at.
pub fn draw_wedge(pen: Pen, scene: Scene) {
  if scene.visit.forecast() is some(outcome) {
    (fill, edge) = if outcome.is_harmful() {
      ("rgb(226 60 50 / 0.35)", red)
    } else {
      ("rgb(255 255 255 / 0.6)", green)
    }

    path = wedge(scene.visit.pent_up())
    pen.shape(path, fill, outlined: false)
    pen.dashes(path, edge)
  } else if scene.last_flinch is some(flinch) {
    fade = max(1.0 - scene.since(:flinched) / 0.5, 0.0)
    pen.shape(wedge(flinch.lash), "rgb(255 250 220 / {0.9 * fade})", outlined: false)
  }
}

pub fn draw_targets(pen: Pen, scene: Scene) {
  if scene.last_flinch is some(flinch) {
    draw_aftermath(pen, targets_for(flinch.lash, flinch.outcome), scene.since(:flinched))
  }

  outcome = scene.visit.forecast() else return
  targets = targets_for(scene.visit.pent_up(), outcome)
  for target in targets {
    radius = F64(target.radius) + 6.0
    pen.line(
      "M{target.center.plus(0, -radius).xy()} a{radius} {radius} 0 1 0 0.1 0",
      color: target.color,
      width: 4,
    )
  }

  for label in labels_for(targets, :over_ring, max(26.0, pen.least_text)) {
    pen.write(
      label.text,
      label.center.x,
      label.center.y,
      label.size,
      color: cream,
      halo: label.color,
    )
  }

  if scene.visit.is_pinch_near() { draw_pinch_warning(pen, scene.now()) }
}

// A label sits over its ring during a hold, and after the flinch it floats up from what was hit.
type Placing = over_ring | floated_up

fn labels_for(targets: [Target], placing: Placing, size: F64) -> List<Label> {
  claim result.size == targets.size  // However crowded they are, none is left out.

  labels.arrange(targets.map(target => Label {
    text: target.label,
    color: target.color,
    subject: target.center,
    center: Point { x: target.center.x, y: target.label_y(placing, size) },
    size,
  }))
}

fn Target.label_y(self, placing: Placing, size: F64) -> F64 {
  match placing {
    :over_ring => max(@center.y - F64(@radius) - 1.0, size) - size / 2.0
    :floated_up => @center.y - aftermath_rise
  }
}

// The labels float up from what was hit, and fade.
fn draw_aftermath(pen: Pen, targets: [Target], time: F64) {
  if time > 1.4 { return }
  still_to_rise = aftermath_rise * (1.0 - ease_out(time, 0.8))
  for label in labels_for(targets, :floated_up, max(36.0, pen.least_text)) {
    pen.at(label.center.x, label.center.y + still_to_rise, opacity: (1.4 - time) / 0.4, () => {
      pen.write(label.text, 0, 0, label.size, color: label.color, halo: cream)
    })
  }
}

// It's by the root of the tail, since that's where the player is looking.
fn draw_pinch_warning(pen: Pen, now: F64) {
  corners = List.filled_by(
    24,
    i => Point(0, 0).along(F64(i) * tau / 24.0, if i % 2 == 0 { 58.0 } else { 44.0 }).xy(),
  )
  zoom = max(1.0, pen.least_text / 25.0)
  pen.at(
    tail_root.x - 72.0 * zoom,
    tail_root.y + 34.0 * zoom,
    turn: -0.15,
    scale: zoom * (1.0 + 0.06 * (now * 16.0).sin()),
    () => {
      pen.shape("M{corners.join(" L")} Z", "#ffe14d")
      pen.write("Pinch!", 0, 1, 25, color: ink)
    },
  )
}
