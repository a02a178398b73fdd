import shading { vec2 }

const headings = [vec2(-1, 0), vec2(1, 0), vec2(0, -1), vec2(0, 1)]

test "the arrows take the hand to every edge of the country, and it stays in view" {
  var session = Session(1, vec2(1200, 720), :shears)
  session.obey(:zoom(each(1.0, 2.0, 5.0)))
  for heading in headings {
    for _ in 0..400 {
      session.obey(:nudge(heading))
      from_middle = session.lens.to_screen(session.here()) - session.lens.window / 2
      expect (from_middle / room_in(session.lens.window)).max_abs_component() < 0.501
    }

    expect session.here().dot(heading) == (session.world.country.size / 2).dot(heading.abs())
  }

  expect session.world.network.chart.lines.all(line => line.fault is none)
}

test "the keys zoom in on the hand" {
  var session = Session(1, vec2(1200, 720), :shears)
  session.obey(:move(vec2(800, 250)))
  session.obey(:zoom(2))
  expect session.lens.zoom == 2
  expect (session.lens.to_screen(session.here()) - vec2(800, 250)).length() < 0.1
}
