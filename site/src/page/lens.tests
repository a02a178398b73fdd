import ../world/trials { laptop }

const wide = Lens { window: laptop, country: vec2(1600, 800) }

test "zooming in keeps the same place under the pointer" {
  var lens = wide
  pointer = vec2(900, 250)
  lens.steer(pointer, pointer, 3)
  expect (lens.to_world(pointer) - wide.to_world(pointer)).length() < 0.01
  expect (lens.to_screen(wide.to_world(pointer)) - pointer).length() < 0.01
}

test "zooming all the way out shows the whole country again" {
  var lens = wide
  lens.steer(vec2(900, 250), vec2(-9000, 0), 100)
  expect lens.zoom == 5 and lens.center.x < 800
  lens.steer(vec2(10, 10), vec2(10, 10), 0)
  expect lens.camera() == wide.camera()
}
