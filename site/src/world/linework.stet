// How a drag becomes relays and lines, and how it cuts them.
import shading { Vec2 }
import ../rules/chart { Chart }
import ./span { Span }

// A place that's this near a relay means that relay, so no two can stand closer.
pub const snap_radius: F32 = 36

// A drag puts up a new relay each time it has gone this far without meeting one.
const longest_span: F32 = 135

pub const shears_radius: F32 = 12

pub fn relay_near(chart: Chart, at: Vec2, radius: F32 = snap_radius) -> Size? {
  nearest = try chart.relays.min_by(place => (place - at).length())
  if (nearest - at).length() > radius { return none }
  try chart.relays.find(nearest)
}

// Where a line that's drawn to this place would end.
pub fn site(chart: Chart, at: Vec2) -> Vec2 { chart.relays[relay_near(chart, at) else return at] }

// Whether a drag from `anchor` has come far enough to string its next line.
pub fn is_due(chart: Chart, anchor: Vec2, at: Vec2) -> Bool {
  relay_near(chart, at) is not none or (at - anchor).length() >= longest_span
}

// Strings a line between two places, and puts up a relay at either if there's none. Returns where
// the line ends, which is `from` if the places are too close to join.
pub fn string(edit chart: Chart, from: Vec2, to: Vec2) -> ignorable Vec2 {
  if (site(chart, to) - site(chart, from)).length() <= snap_radius { return from }
  (start, end) = (relay_near(chart, from), relay_near(chart, to))
  (a, b) = (start else chart.add_relay(from), end else chart.add_relay(to))
  chart.join(a, b)
  chart.relays[b]
}

// Cuts every line that passes under the shears.
pub fn cut(edit chart: Chart, at: Vec2) {
  for line in copy chart.lines {
    (along, aside) = Span.of(line, chart).locate(at)
    if 0 < along < 1 and aside < shears_radius { chart.damage(line.a, line.b, :cut) }
  }
}
