// The guide's trail: where the middle of the wedge's far edge will go in the next second.
import ../rules/headline { Rating }
import ../rules/outlook { Outlook }
import ../rules/ribbon
import ../rules/visit { ticks_per_second }
import ./motion { Point, angle_of, tail_root }
import ./pen { Pen, color_of }

const trail_width = 8.0

// The part of the trail for one of the ribbon's stretches. It ends where the next one begins.
data Leg { rating: Rating, points: List<Point> }

fn legs(ahead: Outlook) -> List<Leg> {
  stop = ahead.now + ticks_per_second
  var found = List<Leg>()
  for stretch in ribbon.stretches(ahead) {
    if stretch.from >= stop { break }
    points = ahead.glimpses[stretch.from..=min(stretch.to, stop)].map(
      moment => tail_root.along(angle_of(moment.lash.bearing), F64(moment.lash.reach()))
    )
    found.push(Leg { rating: stretch.headline.rating(), points })
  }

  found
}

fn Leg.path(self) -> Text { "M{@points.map(point => point.xy()).join(" L")}" }

// The outline goes under all of the legs, so that it doesn't show at their joints.
pub fn draw(pen: Pen, ahead: Outlook) {
  paths = legs(ahead).map(leg => (leg.path(), leg.rating))
  pen.line(paths.map(((path, _)) => path).join(" "), width: trail_width + 4.0)
  for (path, rating) in reverse paths {
    pen.line(path, color: color_of(rating), width: trail_width)
  }
}
