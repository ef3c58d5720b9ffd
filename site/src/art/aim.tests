// The player aims by the wedge, so these read its path back as a shape, and compare that with what
// the rules hit. They use none of the game's own geometry to do it.
import ../rules/lash { Discomfort, Spot }
import ../rules/objects { Object }
import ../rules/room { Room }
import ../rules/tail { Bearing }
import ../rules/tools { Tool }

// The rules round to whole pixels and tenths of a degree, which is a pixel at the longest reach.
const rounding = 1.5

// A slice of a circle, which goes clockwise round `tip` from `first` to `last`.
data Slice { tip: Place, first: Place, last: Place, radius: F64 }
data Place { x: F64, y: F64 }

fn distance(from: Place, to: Place) -> F64 { (to.x - from.x).hypot(to.y - from.y) }

fn read_slice(path: Str) -> Slice {
  bare = path.replace("M", "").replace("L", "").replace("A", "")
  numbers = bare.words().list().filter_map(word => word.to_float())
  [tip_x, tip_y, first_x, first_y, radius, _, _, _, _, last_x, last_y] =
    numbers[..] else panic("not a slice: {path}")

  // The flags choose the short arc that bulges outward.
  expect path.contains("A{radius} {radius} 0 0 1 ") and path.ends_with(" Z")
  Slice {
    tip: Place { x: tip_x, y: tip_y },
    first: Place { x: first_x, y: first_y },
    last: Place { x: last_x, y: last_y },
    radius,
  }
}

// How far `place` is to the clockwise side of the line from the tip through `corner`.
fn Slice.past(self, corner: Place, place: Place) -> F64 {
  ((corner.x - @tip.x) * (place.y - @tip.y) - (corner.y - @tip.y) * (place.x - @tip.x)) / @radius
}

// How far a place is inside the slice. It's negative for one that's outside.
fn Slice.depth(self, place: Place) -> F64 {
  between = min(@past(@first, place), -@past(@last, place))
  min(between, @radius - distance(@tip, place))
}

// How far a place is from the nearest point of the slice.
fn Slice.gap(self, place: Place) -> F64 {
  if @past(@first, place) >= 0.0 and @past(@last, place) <= 0.0 {
    return max(distance(@tip, place) - @radius, 0.0)
  }

  min(@gap_to_side(@first, place), @gap_to_side(@last, place))
}

fn Slice.gap_to_side(self, corner: Place, place: Place) -> F64 {
  (across, down) = (corner.x - @tip.x, corner.y - @tip.y)
  along = ((place.x - @tip.x) * across + (place.y - @tip.y) * down) / (@radius * @radius)
  share = along.clamp(0.0, 1.0)
  distance(place, Place { x: @tip.x + share * across, y: @tip.y + share * down })
}

test "the wedge covers just the points that the lash hits" (bearing: Bearing, force: Discomfort) {
  lash = Lash { bearing, force }
  drawn = read_slice(wedge(lash))
  expect drawn.tip == Place { x: 620, y: 520 }
  for corner in [drawn.first, drawn.last] {
    expect (distance(drawn.tip, corner) - drawn.radius).abs() < 0.1
  }

  for x in 5..1200 by 13 {
    for y in 5..720 by 13 {
      depth = drawn.depth(Place { x: F64(x), y: F64(y) })
      if depth.abs() > rounding { expect lash.hits(Spot(x, y, 0)) == (depth > 0.0) }
    }
  }
}

// Each thing that can be hit: where it's drawn, how large, and where the rules think that it is.
fn hittable_things() -> List<(Int, Int, Int, Spot)> {
  Object.all.map(object => (object.x, object.y, object.radius, object.spot()))
    + Tool.all.map(tool => (tool.x, tool.y, tools.radius, tool.spot()))
    + Fixture.all.map(fixture => (fixture.x, fixture.y, fixture.radius, fixture.spot()))
}

test "all that the wedge touches is hit, and nothing else" {
  force = each(List.filled_by(41, step => 250 * step) + [9999])
  everything = hittable_things()
  for bearing in -180..=1320 by 3 {
    lash = Lash { bearing, force }
    drawn = read_slice(wedge(lash))
    for (x, y, radius, spot) in everything {
      gap = drawn.gap(Place { x: F64(x), y: F64(y) }) - F64(radius)
      if gap.abs() > rounding { expect lash.hits(spot) == (gap < 0.0) }
    }
  }
}

fn describe(target: Target) -> Text {
  "{target.label} at {target.center.xy()}, {if target.color == red { "bad" } else { "good" }}"
}

test "each thing in the way is ringed where it is, as good or bad" {
  at_the_tray = Lash { bearing: 1290, force: 5000 }
  harm = Outcome { broken: [:vase, :fern], scattered: [:brush], lamp: :spun_away }
  expect targets_for(at_the_tray, harm).map(describe) == [
    "£120 at 1052.0 162.0, bad",
    "£18 at 1010.0 640.0, bad",
    "tools! at 436.0 296.0, bad",
    "lamp! at 520.0 122.0, bad",
  ]
  expect targets_for(at_the_tray, Outcome { fetched: [:drill], lamp: :spun_back }).map(describe)
    == ["drill at 985.0 372.0, good", "lamp at 520.0 122.0, good"]
  expect targets_for(at_the_tray, Outcome {}) == []
}

test "an outburst that only makes her throw her tool rings her, and not the tray" {
  (bearing, expected) =
    each((200, "brush! at 462.0 432.0, bad"), (1290, "tools! at 436.0 296.0, bad"))
  lash = Lash { bearing, force: 10_000 }

  // With just the one tool, she loses the same whether or not the tray is hit.
  var surgery = Room([], [:brush], has_light: true)
  expect targets_for(lash, Outcome { scattered: surgery.strike(lash, in_use: :brush).scattered })
      .map(describe)
    == [expected]
}

test "the vase isn't broken by a wedge whose corner stops short of it" {
  lash = Lash { bearing: 294, force: 9200 }
  expect read_slice(wedge(lash)).gap(Place { x: 1052, y: 162 }) - 36.0 > 11.0
  expect not lash.hits(Object.vase.spot())
}

test "however large the labels, each stays by its thing, in the picture and clear of the others" {
  size = each(26.0, 36.0, 50.0, 56.0)  // The last two are for windows 360 and 320 pixels wide.
  force = each(3000, 6000, 8000, 9999, 10_000)
  for bearing in -180..=1320 by 10 {
    lash = Lash { bearing, force }
    var surgery = Room(Object.all, [:brush], has_light: true)
    targets = targets_for(lash, surgery.strike(lash, in_use: :brush))
    for placed in Placing.all.map(placing => labels_for(targets, placing, size)) {
      for index, label in placed {
        half = 0.3 * size * F64(label.text.char_count())
        expect label.text == targets[index].label and label.color == targets[index].color
        expect label.center.distance_to(targets[index].center)
          <= F64(targets[index].radius) + 2.5 * size
        expect half <= label.center.x <= 1200.0 - half
          and 0.5 * size <= label.center.y <= 720.0 - 0.5 * size
        for other in placed[..index] {
          expect (label.center.y - other.center.y).abs() >= 0.9 * size
            or (label.center.x - other.center.x).abs()
              >= half + 0.3 * size * F64(other.text.char_count())
        }
      }
    }
  }
}
