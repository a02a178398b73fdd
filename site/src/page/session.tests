import shading { vec2 }

const headings = [vec2(-1, 0), vec2(1, 0), vec2(0, -1), vec2(0, 1)]

test "the arrows take the hand to every edge of the country, and it stays in view" {
  var session = Session(1, vec2(1200, 720), :shears)
  session.obey(:zoom(each(1.0, 2.0, 5.0)))
  for heading in headings {
    for _ in 0..400 {
      session.obey(:nudge(heading))
      from_middle = session.lens.to_screen(session.here()) - session.lens.window / 2
      expect (from_middle / room_in(session.lens.window)).max_abs_component() < 0.501
    }

    expect session.here().dot(heading) == (session.world.country.size / 2).dot(heading.abs())
  }

  expect session.world.network.chart.lines.all(line => line.fault is none)
}

test "the keys zoom in on the hand" {
  var session = Session(1, vec2(1200, 720), :shears)
  session.obey(:move(vec2(800, 250)))
  session.obey(:zoom(2))
  expect session.lens.zoom == 2
  expect (session.lens.to_screen(session.here()) - vec2(800, 250)).length() < 0.1
}

type Deed = take_up(Tool) | drag(i8, i8) | lift | wait | new_country

fn perform(edit session: Session, deed: Deed) {
  match deed {
    :take_up(tool) => session.obey(:take_up(tool))
    :drag(x, y) => {
      if session.hand.anchor is none { session.obey(:press_here) }
      session.obey(:move(vec2(600 + F32(x) * 4, 360 + F32(y) * 2)))
    }
    :lift => session.obey(:lift)
    :wait => for _ in 0..100 { session.tick() }
    :new_country => session.obey(:new_country)
  }
}

test "whatever the viewer does, New country leaves at once just if they've changed no line" (
  cuts: Bool,
  deeds: [Deed; 12],
) {
  set_time_limit(3m)
  var session = Session(1, vec2(1200, 720), if cuts { :shears } else { :line })
  var has_work = false
  for deed in deeds {
    (country, lines) = (copy session.world.country, copy session.world.network.chart.lines)
    perform(edit session, deed)
    leaves = deed == :new_country and not has_work
    expect (session.world.country != country) == leaves
    has_work =
      not leaves and (has_work or (deed != :wait and session.world.network.chart.lines != lines))
  }
}
