// Keeps labels apart, and inside the picture. On a phone they're larger than what they label.
import ./backdrop
import ./motion { Point }

// `subject` is the middle of the thing that it's about.
pub data Label { text: Text, color: Text, subject: Point, center: Point, size: F64 }

// The places round a label's subject, in halves of its size, from the nearest to the farthest.
const nudges = List
  .filled_by(13 * 13, i => Point(i % 13 - 6, i / 13 - 6))
  .sorted_by(nudge => (nudge.x * nudge.x + nudge.y * nudge.y).to_int_clamped(0, 99))

pub fn arrange(wanted: [Label]) -> List<Label> {
  var placed = List<Label>()
  for label in wanted { placed.push(label.placed_among(placed)) }
  placed
}

// If there's no room where it's wanted, it goes as near to its subject as it can.
fn Label.placed_among(self, others: [Label]) -> Label {
  if @fits_among(others) { return self }
  nudge = nudges.first_where(way => @nudged(way).fits_among(others)) else return self
  @nudged(nudge)
}

fn Label.nudged(self, nudge: Point) -> Label {
  Label { ..self, center: @subject.plus(nudge.x * @size / 2.0, nudge.y * @size / 2.0) }
}

// This allows for the widest of the fonts that it may be written in.
fn Label.half_width(self) -> F64 { 0.32 * @size * F64(@text.char_count()) }

fn Label.fits_among(self, others: [Label]) -> Bool {
  @half_width() <= @center.x <= backdrop.width - @half_width()
    and @size / 2.0 <= @center.y <= backdrop.height - @size / 2.0
    and others.all(other => {
      (other.center.x - @center.x).abs() >= other.half_width() + @half_width()
        or (other.center.y - @center.y).abs() >= 0.49 * (other.size + @size)
    })
}
