// Turns the pointer's events into orders. The main button or one finger uses the tool, and the
// wheel, another button or two fingers move the view.
import browser
import shading { Vec2, vec2 }
import extra/gestures { Motion, Pointers }
import ./session { Order }

// A finger may be the first of two, so it doesn't use the tool until it drags or lifts. Till then,
// `landing` is where it came down. `holder` is the mouse or pen whose main button is using the
// tool.
pub type Pointer {
  pointers: Pointers,
  is_steering: Bool = false,
  landing: Vec2? = none,
  holder: Int? = none,
}

pub fn Pointer.new() -> Pointer { Pointer { pointers: Pointers.new() } }

fn place_of(event: PointerEvent) -> Vec2 { vec2(F32(event.x), F32(event.y)) }

pub fn Pointer.press(edit self, event: PointerEvent) -> List<Order> {
  @pointers.press(PointerEvent { ..event, button: 0 })
  @is_steering = event.button != 0 or @pointers.count() > 1
  (@landing, @holder) = (none, none)
  if @is_steering { return [:withdraw] }
  if not event.touch {
    @holder = event.id
    return [:press(place_of(event))]
  }

  @landing = place_of(event)
  [:move(place_of(event))]
}

// A bit for each button that's down, of which the lowest is the main one's.
pub fn buttons_of(event: PointerEvent) -> Int {
  browser.event_of(event.handle)?.as<MouseEvent>()?.buttons else panic("it isn't a pointer's event")
}

pub fn Pointer.move(edit self, event: PointerEvent, buttons: Int) -> List<Order> {
  motion = @pointers.move(event)

  // A button that's let go while another is down is reported only as a move.
  if @holder == event.id and (buttons & 1) == 0 {
    (@holder, @is_steering) = (none, buttons != 0)
    return [:lift]
  }

  if @is_steering { return [steer(motion else return [])] }
  if motion is none and @landing is not none { return [] }
  @late_press() + [:move(place_of(event))]
}

pub fn Pointer.lift(edit self, event: PointerEvent) -> List<Order> {
  @pointers.lift(event)
  @is_steering = @is_steering and @pointers.count() > 0
  @holder = none
  @late_press() + [:lift]
}

pub fn Pointer.cancel(edit self, event: PointerEvent) -> Order {
  @pointers.cancel(event)
  @is_steering = @is_steering and @pointers.count() > 0
  (@landing, @holder) = (none, none)
  :withdraw
}

fn Pointer.late_press(edit self) -> List<Order> { [:press(@landing.take() else return [])] }

pub fn turn_wheel(event: PointerEvent) -> Order { steer(gestures.wheel(event, always_zooms: true)) }

fn steer(motion: Motion) -> Order {
  to = vec2(F32(motion.x), F32(motion.y))
  :steer(to - vec2(F32(motion.dx), F32(motion.dy)), to, F32(motion.scale))
}
