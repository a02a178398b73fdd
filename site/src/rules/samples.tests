// A small chart for the tests to share.
import shading { vec2 }
import ./chart { Chart }

// The Moon's source is relay 0. Relay 3 reaches it by 1, or more slowly by 2, and relay 4 hangs off
// relay 3.
//
//        1
//     0     3 - 4
//
//        2
pub fn diamond() -> Chart {
  var diamond = Chart()
  diamond.add_source(vec2(0, 0), :moon)
  for at in [vec2(160, -40), vec2(160, 120), vec2(320, 0), vec2(480, 0)] { diamond.add_relay(at) }
  for pair in [(0, 1), (0, 2), (1, 3), (2, 3), (3, 4)] { diamond.join(pair.0, pair.1) }
  diamond
}
