// A test's tab can only drag with the main button, so these give the events to a Pointer by hand.
import ../world/span { Span }
import ./session { Session }

const main_button = 0
const right_button = 2

const start = vec2(600, 360)
const end = vec2(750, 280)

// The whole country has no room to move, so this zooms in first.
fn zoomed_session() -> Session {
  var session = Session(1, vec2(1200, 720), :brush(:sun))
  session.obey(:steer(start, start, 3))
  session
}

// As in a browser, only a press or a release says which button it is.
fn mouse(at: Vec2, button: Int = -1) -> PointerEvent {
  PointerEvent {
    x: F64(at.x),
    y: F64(at.y),
    client_x: F64(at.x),
    client_y: F64(at.y),
    button,
    pressure: 0.5,
    id: 1,
  }
}

fn slide(edit pointer: Pointer, edit session: Session, from: Vec2, to: Vec2) {
  for step in 1..=10 {
    if pointer.move(mouse(from.mix(to, F32(step) / 10))) is some(order) { session.obey(order) }
  }
}

fn drag(edit pointer: Pointer, edit session: Session, button: Int) {
  session.obey(pointer.press(mouse(start, button: button)))
  slide(edit pointer, edit session, start, end)
  session.obey(pointer.lift(mouse(end, button: button)))
}

test "the right button drags the country along, and doesn't use the tool" {
  var pointer = Pointer(), session = zoomed_session()
  held = session.lens.to_world(start)
  drag(edit pointer, edit session, right_button)
  expect (session.lens.to_screen(held) - end).length() < 0.1
  expect session.lens.zoom == 3 and session.world.crazes.is_empty()
}

test "once the right button is let go, the view stays put and the main button uses the tool" {
  var pointer = Pointer(), session = zoomed_session()
  drag(edit pointer, edit session, right_button)
  lens = copy session.lens
  slide(edit pointer, edit session, end, start)
  expect session.hand.at == lens.to_world(start) and session.world.crazes.is_empty()

  drag(edit pointer, edit session, main_button)
  expect session.lens == lens and session.world.crazes.size > 1
}

fn finger(id: Int, at: Vec2) -> PointerEvent {
  PointerEvent { ..mouse(at, button: main_button), touch: true, id }
}

// Where the middle of a line is on the screen.
fn on_a_line(session: Session) -> Vec2 {
  chart = session.world.network.chart
  line = chart.lines[7]
  session.lens.to_screen(Span(chart.relays[line.a], chart.relays[line.b]).point(0.5))
}

test "a pinch that begins on a line doesn't cut it" {
  var pointer = Pointer(), session = Session(1, vec2(1200, 720), :shears)
  at = on_a_line(session)
  session.obey(pointer.press(finger(1, at)))
  session.obey(pointer.press(finger(2, at + vec2(50, 0))))
  if pointer.move(finger(2, at + vec2(100, 0))) is some(order) { session.obey(order) }
  expect session.lens.zoom > 1.5
  expect session.world.network.chart.lines.all(line => line.fault is none)
}
