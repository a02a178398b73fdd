import shading { vec2 }
import ./trials { quiet_world, run_for }

fn stroke(edit world: World, tool: Tool, from: Vec2, to: Vec2) {
  var hand = Hand(tool)
  hand.press(edit world, from)
  hand.move(edit world, to)
  hand.lift(edit world)
}

test "one quick stroke of the brush catches every ranch along it, and none far from it" {
  var world = quiet_world()
  stroke(edit world, :brush(:moon), vec2(-900, 100), vec2(900, 100))
  run_for(edit world, 1)
  for k, ranch in world.network.chart.ranches {
    (aside, has_asked) =
      ((ranch.at.y - 100).abs(), world.network.ledger.open.get(k)?.picture == :moon)
    expect if aside < brush_radius - 3 { has_asked } else { aside < brush_radius or not has_asked }
  }
}

test "a hand that isn't pressed does nothing" {
  var world = quiet_world(), hand = Hand(:brush(:moon))
  hand.move(edit world, vec2(0, 0))
  hand.move(edit world, vec2(300, 0))
  expect world.crazes.is_empty()
}
