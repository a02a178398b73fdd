// A test's tab can only drag with the main button, so these give the events to a Pointer by hand.
import ../world/hand { Tool }
import ../world/span { Span }
import ../world/trials { broken_lines, laptop }
import ./session { Session }

const main_button = 0
const right_button = 2

const start = vec2(600, 360)
const end = vec2(750, 280)

// The whole country has no room to move, so this zooms in first.
fn zoomed_session() -> Session {
  var session = Session(1, laptop, :brush(:sun))
  session.obey(:steer(start, start, 3))
  session
}

// As in a browser, only a press or a release says which button it is.
fn mouse(at: Vec2, button: Int = -1) -> PointerEvent {
  PointerEvent {
    x: F64(at.x),
    y: F64(at.y),
    client_x: F64(at.x),
    client_y: F64(at.y),
    button,
    pressure: 0.5,
    id: 1,
  }
}

fn obey(edit session: Session, orders: [Order]) {
  for order in orders { session.obey(order) }
}

fn slide(edit pointer: Pointer, edit session: Session, from: Vec2, to: Vec2, buttons: Int) {
  for step in 1..=10 {
    obey(edit session, pointer.move(mouse(from.mix(to, F32(step) / 10)), buttons))
  }
}

fn drag(edit pointer: Pointer, edit session: Session, button: Int) {
  obey(edit session, pointer.press(mouse(start, button: button)))
  slide(edit pointer, edit session, start, end, if button == main_button { 1 } else { 2 })
  obey(edit session, pointer.lift(mouse(end, button: button)))
}

test "the right button drags the country along, and doesn't use the tool" {
  var pointer = Pointer(), session = zoomed_session()
  held = session.lens.to_world(start)
  drag(edit pointer, edit session, right_button)
  expect (session.lens.to_screen(held) - end).length() < 0.1
  expect session.lens.zoom == 3 and session.world.crazes.is_empty()
}

test "once the right button is let go, the view stays put and the main button uses the tool" {
  var pointer = Pointer(), session = zoomed_session()
  drag(edit pointer, edit session, right_button)
  lens = copy session.lens
  slide(edit pointer, edit session, end, start, 0)
  expect session.hand.at == lens.to_world(start) and session.world.crazes.is_empty()

  drag(edit pointer, edit session, main_button)
  expect session.lens == lens and session.world.crazes.size > 1
}

fn finger(id: Int, at: Vec2) -> PointerEvent {
  PointerEvent { ..mouse(at, button: main_button), touch: true, id }
}

// Where the middle of a line is on the screen.
fn on_a_line(session: Session) -> Vec2 {
  chart = session.world.network.chart
  session.lens.to_screen(Span.of(chart.lines[7], chart).point(0.5))
}

test "a pinch that begins on a line doesn't cut it" {
  var pointer = Pointer(), session = Session(1, laptop, :shears)
  at = on_a_line(session)
  obey(edit session, pointer.press(finger(1, at)))
  obey(edit session, pointer.press(finger(2, at + vec2(50, 0))))
  obey(edit session, pointer.move(finger(2, at + vec2(100, 0)), 1))
  expect session.lens.zoom > 1.5
  expect broken_lines(session.world).is_empty()
}

const tools: List<Tool> = [:brush(:sun), :line, :shears, :storm]

// All that a tool can change.
fn has_same_marks(one: Session, other: Session) -> Bool {
  one.world.network.chart == other.world.network.chart
    and one.world.crazes == other.world.crazes
    and one.world.storms == other.world.storms
}

test "two fingers leave the world alone, whatever the tool and wherever they go" (
  moves: [(Bool, i8, i8); 6],
  lifts_first_first: Bool,
) {
  set_time_limit(2m)
  untouched = Session(1, laptop, :line)
  for tool in tools {
    var pointer = Pointer(), session = copy untouched
    session.obey(:take_up(tool))
    at = on_a_line(session)

    // The first finger wobbles as it lands.
    var places = [at + vec2(1, 1), at + vec2(50, 0)]
    obey(edit session, pointer.press(finger(0, at)))
    obey(edit session, pointer.move(finger(0, places[0]), 1))
    obey(edit session, pointer.press(finger(1, places[1])))
    var down: List<Int> = if lifts_first_first { [1, 0] } else { [0, 1] }
    while not down.is_empty() {
      for step in moves {
        id = down[if step.0 { 0 } else { down.size - 1 }]
        places[id] += vec2(F32(step.1), F32(step.2))
        obey(edit session, pointer.move(finger(id, places[id]), 1))
      }

      id = down.pop() else break
      obey(edit session, pointer.lift(finger(id, places[id])))
    }

    expect has_same_marks(session, untouched)
  }
}

test "one finger does what the mouse does, whether it taps or drags" {
  untouched = Session(1, laptop, each(tools))
  from = on_a_line(untouched)
  to = from + each(vec2(0, 0), vec2(200, 60))
  var pointer = Pointer(), clicked = copy untouched, touched = copy untouched
  obey(edit clicked, pointer.press(mouse(from, button: main_button)))
  obey(edit clicked, pointer.move(mouse(to), 1))
  obey(edit clicked, pointer.lift(mouse(to, button: main_button)))
  obey(edit touched, pointer.press(finger(1, from)))
  obey(edit touched, pointer.move(finger(1, to), 1))
  obey(edit touched, pointer.lift(finger(1, to)))
  expect has_same_marks(touched, clicked)
}

table Button | bit: Int {
  main       | 1
  middle     | 4
  right      | 2
}

fn bits(held: Set<Button>) -> Int { Button.all.filter(it => held.has(it)).sum(it => it.bit) }

// What's done with a mouse. `flip` presses a button that's up, or lets go of one that's down.
type Deed = flip(Button) | slide(i8, i8)

test "whichever buttons go down and up, every tool works only while the main one is down" (
  deeds: [Deed; 10],
) {
  set_time_limit(3m)
  var session = Session(1, laptop, :line)
  for tool in tools + [:storehouse] {
    var pointer = Pointer(), held = Set<Button>(), at = start
    session.obey(:take_up(tool))
    for deed in deeds {
      (was_down, before) = (held.has(:main), copy session)

      // A browser reports only the first press and the last release. The rest come as moves.
      orders = match deed {
        :slide(x, y) => {
          at += vec2(F32(x), F32(y))
          pointer.move(mouse(at), bits(held))
        }
        :flip(button) => {
          (was_idle, event) = (held.is_empty(), mouse(at, button: Int(button)))
          if held.has(button) { _ = held.swap_remove(button) } else { _ = held.add(button) }
          match (was_idle, held.is_empty()) {
            (true, _) => pointer.press(event)
            (_, true) => pointer.lift(event)
            else => pointer.move(event, bits(held))
          }
        }
      }

      obey(edit session, orders)
      if held.has(:main) {
        expect before.hand.drag is none or session.hand.drag is not none
      } else {
        expect session.hand.drag is none
        expect was_down or has_same_marks(session, before)
      }
    }
  }
}

test "letting go of the main button under the right one ends a line, and the view then follows" {
  var pointer = Pointer(), session = Session(1, laptop, :line)
  chart = copy session.world.network.chart
  frontier = session.lens.to_screen(session.world.country.frontier)
  session.obey(:steer(frontier, frontier, 3))
  at = session.lens.to_screen(session.world.country.frontier)
  to = at + vec2(0, 150)
  obey(edit session, pointer.press(mouse(at, button: main_button)))
  slide(edit pointer, edit session, at, to, 1)
  obey(edit session, pointer.move(mouse(to, button: right_button), 3))
  obey(edit session, pointer.move(mouse(to, button: main_button), 2))
  expect session.world.network.chart.lines.size == chart.lines.size + 1

  center = session.lens.center
  slide(edit pointer, edit session, to, at, 2)
  obey(edit session, pointer.lift(mouse(at, button: right_button)))
  expect session.lens.center != center
  expect session.world.network.chart.lines.size == chart.lines.size + 1
}
