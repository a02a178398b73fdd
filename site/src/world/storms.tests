import shading { vec2 }
import ../rules/samples { diamond }

fn broken_by(take storm: Storm) -> List<(Size, Size)> {
  var chart = diamond(), rng = random.new(1)
  while not storm.is_over() { storm.tick(edit chart, edit rng) }
  chart.lines.filter(line => line.fault?.damage == :struck).map(line => (line.a, line.b))
}

test "a storm brings down the lines under it, and no others" {
  expect broken_by(Storm { at: vec2(480, 0), drift: Vec2.zero() }) == [(3, 4)]
  expect broken_by(Storm { at: vec2(900, 0), drift: Vec2.zero() }).is_empty()
}
