import shading { vec2 }
import ../world/trials { quiet_world, stroke }

test "the Storehouse tool's ring goes around the relay that a press there would change" {
  css_pixel = each(F32(0.3), F32(2.6))
  var start = quiet_world()
  middle = start.network.chart.relays[9]

  // The building's right-hand end is nearer to this new relay than to its own.
  stroke(edit start, :line, middle + vec2(38, 0), middle)
  start.network.toggle_storehouse(9)
  for k in 0..21 * 21 {
    at = middle + vec2(F32(k % 21) - 10, F32(k / 21) - 10) * 7
    var world = copy start, hand = Hand(:storehouse)
    ringed = circles(hand, world.network, at, css_pixel).map(circle => circle.at)
    hand.press(edit world, at, css_pixel)

    // It has built a second, or taken down the first, or been refused.
    changed = world.network.relays.storehouses.keys().last() else 9
    expect ringed == [if hand.refusal is none { world.network.chart.relays[changed] } else { at }]
  }
}
