import shading { vec2 }
import ../world/linework { relay_near }
import ../world/trials { broken_lines, desktop, laptop }

const headings = [vec2(-1, 0), vec2(1, 0), vec2(0, -1), vec2(0, 1)]

test "the arrows take the hand to every edge of the country, and it stays in view" {
  var session = Session(1, laptop, :shears)
  session.obey(:zoom(each(1.0, 2.0, 5.0)))
  for heading in headings {
    for _ in 0..400 {
      session.obey(:nudge(heading))
      from_middle = session.lens.to_screen(session.here()) - session.lens.window / 2
      expect (from_middle / room_in(session.lens.window)).max_abs_component() < 0.501
    }

    expect session.here().dot(heading) == (session.world.country.size / 2).dot(heading.abs())
  }

  expect broken_lines(session.world).is_empty()
}

test "the keys zoom in on the hand" {
  var session = Session(1, laptop, :shears)
  session.obey(:move(vec2(800, 250)))
  session.obey(:zoom(2))
  expect session.lens.zoom == 2
  expect (session.lens.to_screen(session.here()) - vec2(800, 250)).length() < 0.1
}

type Deed = take_up(Tool) | drag(i8, i8) | lift | wait | reset_totals | new_country | stay | leave

fn perform(edit session: Session, deed: Deed) {
  match deed {
    :take_up(tool) => session.obey(:take_up(tool))
    :drag(x, y) => {
      if session.hand.drag is none { session.obey(:press_here) }
      session.obey(:move(vec2(600 + F32(x) * 4, 360 + F32(y) * 2)))
    }
    :lift => session.obey(:lift)
    :wait => for _ in 0..100 { session.tick() }
    :reset_totals => session.obey(:reset_totals)
    :new_country => session.obey(:new_country)
    :stay => session.obey(:stay)
    :leave => session.obey(:leave)
  }
}

test "whatever the viewer does, New country leaves just if they've changed nothing or said yes" (
  deeds: [Deed; 12],
) {
  set_time_limit(3m)
  var session = Session(1, laptop, each(Tool.line, Tool.shears, Tool.storehouse))
  var has_work = false, was_asked = false
  for deed in deeds {
    (country, lines) = (copy session.world.country, copy session.world.network.chart.lines)
    perform(edit session, deed)
    leaves = (deed == :new_country and not has_work) or (deed == :leave and was_asked)
    expect (session.world.country != country) == leaves
    was_asked = has_work and (deed == :new_country or (was_asked and deed is not (:stay | :leave)))
    expect session.is_asking == was_asked
    has_changed_line = deed != :wait and session.world.network.chart.lines != lines
    has_storehouse = not session.world.network.relays.storehouses.is_empty()
    has_work = not leaves and (has_work or has_changed_line or has_storehouse)
  }
}

test "a drag that the question interrupts does no more, even after the viewer stays" {
  var session = Session(1, laptop, each(Tool.line, Tool.shears))
  perform(edit session, :drag(60, 0))
  chart = copy session.world.network.chart
  session.obey(:new_country)
  session.obey(:move(vec2(300, 200)))
  session.obey(:stay)
  session.obey(:move(vec2(900, 500)))
  session.obey(:lift)
  expect session.seed == 1 and session.world.network.chart == chart
}

test "a cut still counts once the line has been cleared away" {
  var session = Session(1, laptop, :shears)
  perform(edit session, :drag(60, 0))
  while session.lines().any(line => line.fault?.damage == :cut) { session.tick() }
  session.obey(:new_country)
  expect session.is_asking
}

test "a storehouse still counts once it has been taken down" {
  var session = Session(1, laptop, :storehouse)
  for count in [1, 0] {
    session.obey(:press(session.lens.to_screen(session.world.network.chart.relays[9])))
    session.obey(:lift)
    expect session.storehouse_count() == count
  }

  session.obey(:new_country)
  expect session.is_asking
}

// The line from (894, 671) to (714, 678) on a desktop, in the first country.
fn long_line(session: Session) -> Line {
  chart = session.world.network.chart
  ends = [vec2(894, 671), vec2(714, 678)].map(end => relay_near(chart, session.lens.to_world(end)))
  chart.lines.first_where(line => ends.has(line.a) and ends.has(line.b)) else panic("no line")
}

test "a line that lightning has struck isn't the viewer's work, but mending it is" {
  is_mended = each(false, true)
  var session = Session(1, desktop, :storm)
  for order in [Order.press(vec2(804, 684)), :lift] { session.obey(order) }
  for _ in 0..120 { session.tick() }
  expect broken_lines(session.world) == [long_line(session)]
  expect long_line(session).fault?.damage == :struck

  if is_mended {
    for order in [Order.take_up(:line), :press(vec2(894, 671)), :move(vec2(714, 678)), :lift] {
      session.obey(order)
    }

    expect broken_lines(session.world).is_empty()
  }

  session.obey(:new_country)
  expect (session.is_asking, session.seed) == if is_mended { (true, 1) } else { (false, 2) }
}

test "a reset leaves the view alone, and a drag goes on through it" {
  var session = Session.opening(laptop, each(Tool.line, Tool.shears))
  session.obey(:zoom(2))
  perform(edit session, :drag(60, 0))
  var twin = copy session
  session.obey(:reset_totals)

  // These are given as orders, since `perform` would press again if the drag had ended.
  lines = session.lines()
  for order in [Order.move(vec2(360, 540)), :lift] {
    session.obey(order)
    twin.obey(order)
  }

  expect session.lines() != lines
  expect session.world.network.ledger.asked < twin.world.network.ledger.asked
  expect (session.lines(), session.hand, session.lens) == (twin.lines(), twin.hand, twin.lens)
}

test "shears that are pressed before a reset cut the line that they cross after it" {
  var session = Session.opening(desktop, :shears)
  for order in [Order.press(vec2(804, 655)), :reset_totals] { session.obey(order) }
  expect broken_lines(session.world).is_empty()
  for order in [Order.move(vec2(804, 705)), :lift] { session.obey(order) }
  expect broken_lines(session.world) == [long_line(session)]
  expect long_line(session).fault?.damage == :cut
}

test "a reset does nothing while New country is asking, and doesn't stop it from asking again" {
  var session = Session.opening(laptop, :shears)
  perform(edit session, :drag(60, 0))
  ledger = copy session.world.network.ledger
  for order in [Order.new_country, :reset_totals, :stay] { session.obey(order) }
  expect session.world.network.ledger == ledger

  for order in [Order.reset_totals, :new_country] { session.obey(order) }
  expect session.world.network.ledger != ledger and session.is_asking
}

test "tracing a sound line changes nothing, so New country doesn't ask" {
  var session = Session(1, desktop, :line)
  chart = copy session.world.network.chart
  for order in [Order.press(vec2(330, 501)), :move(vec2(421, 314)), :lift] { session.obey(order) }
  is_unchanged = session.world.network.chart == chart
  session.obey(:new_country)
  expect is_unchanged and not session.is_asking and session.seed == 2
}
