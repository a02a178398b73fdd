// Turns the pointer's events into orders. The main button or one finger uses the tool, and the
// wheel, another button or two fingers move the view.
import browser
import shading { Vec2, vec2 }
import extra/gestures { Motion, Pointers }
import ./session { Order }

// What the pointer is doing.
// - `leading`: the hand goes where it goes. It's a mouse that hovers, or a finger that drags.
// - `holding`: the main button of this mouse or pen is using the tool.
// - `landed`: a finger has come down here. It may be the first of two, so it doesn't use the tool
//   until it drags or lifts.
// - `steering`: another button or a second finger is moving the view, until all are let go.
type Grip = leading | holding(id: Int) | landed(at: Vec2) | steering

pub type Pointer { pointers: Pointers, grip: Grip = :leading }

pub fn Pointer.new() -> Pointer { Pointer { pointers: Pointers.new() } }

fn place_of(event: PointerEvent) -> Vec2 { vec2(F32(event.x), F32(event.y)) }

pub fn Pointer.press(edit self, event: PointerEvent) -> List<Order> {
  @pointers.press(PointerEvent { ..event, button: 0 })
  if event.button != 0 or @pointers.count() > 1 {
    @grip = :steering
    [:withdraw]
  } else if event.touch {
    @grip = :landed(place_of(event))
    [:move(place_of(event))]
  } else {
    @grip = :holding(event.id)
    [:press(place_of(event))]
  }
}

// A bit for each button that's down, of which the lowest is the main one's.
pub fn buttons_of(event: PointerEvent) -> Int {
  browser.event_of(event.handle)?.as<MouseEvent>()?.buttons else panic("it isn't a pointer's event")
}

pub fn Pointer.move(edit self, event: PointerEvent, buttons: Int) -> List<Order> {
  motion = @pointers.move(event)
  match @grip {
    // A button that's let go while another is down is reported only as a move.
    :holding(id) if id == event.id and (buttons & 1) == 0 => {
      @grip = if buttons == 0 { :leading } else { :steering }
      [:lift]
    }
    :leading | :holding(_) => [:move(place_of(event))]
    :landed(_) if motion is none => []
    :landed(at) => {
      @grip = :leading
      [:press(at), :move(place_of(event))]
    }
    :steering => [steer(motion else return [])]
  }
}

pub fn Pointer.lift(edit self, event: PointerEvent) -> List<Order> {
  orders: List<Order> = if @grip is :landed(at) { [:press(at), :lift] } else { [:lift] }
  @pointers.lift(event)
  @loosen()
  orders
}

pub fn Pointer.cancel(edit self, event: PointerEvent) -> Order {
  @pointers.cancel(event)
  @loosen()
  :withdraw
}

// Only steering outlasts a release, so that the last finger of a pinch doesn't use the tool.
fn Pointer.loosen(edit self) {
  if @grip != :steering or @pointers.count() == 0 { @grip = :leading }
}

pub fn turn_wheel(event: PointerEvent) -> Order { steer(gestures.wheel(event, always_zooms: true)) }

fn steer(motion: Motion) -> Order {
  to = vec2(F32(motion.x), F32(motion.y))
  :steer(to - vec2(F32(motion.dx), F32(motion.dy)), to, F32(motion.scale))
}
