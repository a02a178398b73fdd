// The curve that a wire makes as it sags between two places.
import shading { Quad, Vec2, sign, sqrt }
import ../rules/chart { Chart, Line }

// `bow` is how far its middle is from the straight line, toward that line's perpendicular.
pub data Span { from: Vec2, to: Vec2, bow: F32 }

// It's the same curve from either end. `lane` makes it sag more or less than the wire does.
pub fn Span.new(from: Vec2, to: Vec2, lane: F32 = 0) -> Span {
  across = to.x - from.x
  Span { from, to, bow: across * 0.07 + sign(across) * lane }
}

pub fn Span.of(line: Line, chart: Chart) -> Span {
  Span(chart.relays[line.a], chart.relays[line.b])
}

pub fn Span.length(self) -> F32 { max((@to - @from).length(), 0.001) }

fn Span.forward(self) -> Vec2 { (@to - @from) / @length() }

// The place that's this fraction of the way along.
pub fn Span.point(self, along: F32) -> Vec2 {
  @from.mix(@to, along) + @forward().perpendicular() * (@bow * 4 * along * (1 - along))
}

// What fraction of the way along a place is, and how far it is to either side.
pub fn Span.locate(self, at: Vec2) -> (F32, F32) {
  along = (at - @from).dot(@forward()) / @length()
  (along, (at - @point(along)).dot(@forward().perpendicular()).abs())
}

// How far a place is from the curve, or from its nearer end if it's beyond them.
pub fn Span.distance(self, at: Vec2) -> F32 { (at - @point(@locate(at).0.clamp(0, 1))).length() }

// A quad that holds all that's within `radius` of the curve.
pub fn Span.quad(self, radius: F32) -> Quad {
  side = @forward().perpendicular()
  Quad {
    center: @from.mix(@to, 0.5) + side * (@bow / 2),
    across: @forward() * (@length() / 2 + radius),
    down: side * (@bow.abs() / 2 + radius),
  }
}
